x_um,y_um,z_um
19441,10184,3000
19314,10598,3000
18363,10131,3000
18075,10251,3000
17196,10413,3000
16728,10015,3000
16217,10333,3000
15262,10157,3000
15162,10042,3000
14565,10274,3000
13767,10096,3000
12864,10311,3000
12675,10138,3000
11941,10344,3000
11548,10060,3000
10592,10410,3000
10292,10128,3000
9573,10067,3000
8765,10539,3000
8150,10502,3000
7992,10273,3000
7370,10069,3000
6552,10569,3000
6012,10495,3000
5228,10088,3000
4479,10102,3000
4176,10309,3000
3392,10208,3000
3023,10195,3000
2239,10520,3000
1529,10059,3000
1263,10267,3000
331,10147,3000
-186,10123,3000
-634,10105,3000
-1129,10357,3000
-1854,10017,3000
-2235,10383,3000
-2992,10272,3000
-3442,10426,3000
19976,10676,3000
19013,11097,3000
18412,11076,3000
18022,11198,3000
17208,10610,3000
16898,10727,3000
15994,10664,3000
15702,11125,3000
14645,10813,3000
14001,11060,3000
13610,10759,3000
13157,10611,3000
12659,10887,3000
12183,10820,3000
11527,11134,3000
10880,10876,3000
10185,10917,3000
9387,11118,3000
8858,11153,3000
8113,10625,3000
7514,10756,3000
7258,11022,3000
6382,11192,3000
6040,10907,3000
5558,10728,3000
4846,10625,3000
3861,10745,3000
3216,10799,3000
3106,10909,3000
2002,10647,3000
1659,10693,3000
1198,11010,3000
476,10705,3000
-74,10900,3000
-487,10707,3000
-1146,10861,3000
-1936,11042,3000
-2507,10851,3000
-3298,11038,3000
-3704,11184,3000
19804,11488,3000
19221,11529,3000
18423,11819,3000
17768,11518,3000
17425,11680,3000
16545,11643,3000
16060,11424,3000
15772,11631,3000
14979,11661,3000
14130,11433,3000
13998,11343,3000
13253,11540,3000
12637,11780,3000
11968,11720,3000
11127,11719,3000
10560,11701,3000
9852,11776,3000
9258,11603,3000
9143,11356,3000
8276,11716,3000
7993,11604,3000
6934,11333,3000
6288,11315,3000
5748,11785,3000
5191,11291,3000
4974,11775,3000
4353,11466,3000
3706,11772,3000
2732,11732,3000
2026,11702,3000
1945,11728,3000
1199,11692,3000
598,11807,3000
-107,11383,3000
-783,11467,3000
-1256,11487,3000
-2190,11563,3000
-2682,11487,3000
-2999,11648,3000
-3732,11321,3000
19816,12113,3000
19154,12131,3000
18502,12092,3000
17798,12384,3000
17159,12372,3000
16847,12113,3000
16002,12247,3000
15735,11851,3000
15032,12407,3000
14080,11827,3000
13596,12416,3000
13215,12309,3000
12464,12046,3000
12015,11883,3000
11373,12206,3000
10423,12220,3000
9818,12431,3000
9465,12037,3000
9105,12051,3000
8380,11834,3000
7804,12287,3000
7324,12097,3000
6266,11979,3000
5622,12320,3000
5475,12145,3000
4859,12179,3000
4205,12009,3000
3362,12260,3000
2695,11988,3000
2506,12341,3000
1685,11869,3000
800,11939,3000
406,11941,3000
-170,11879,3000
-549,12013,3000
-1153,12113,3000
-2123,12244,3000
-2427,11992,3000
-3333,12125,3000
-3533,11885,3000
19457,12540,3000
18918,12623,3000
18267,12962,3000
17989,12704,3000
17317,12620,3000
16831,12957,3000
15894,13011,3000
15652,12530,3000
15090,12839,3000
14385,12459,3000
13813,12700,3000
12987,12798,3000
12404,12996,3000
12167,12913,3000
11312,12840,3000
10989,12580,3000
10311,13017,3000
9642,12515,3000
8845,12546,3000
8455,12730,3000
7509,12729,3000
6827,12740,3000
6645,12896,3000
6068,12750,3000
5535,12522,3000
4872,12899,3000
4350,13004,3000
3622,12855,3000
2840,12522,3000
2400,12862,3000
1908,12632,3000
1147,12828,3000
342,13010,3000
-301,12822,3000
-691,13016,3000
-1072,12764,3000
-1797,12735,3000
-2785,12446,3000
-2914,12450,3000
-3922,12595,3000
19426,13204,3000
19156,13425,3000
18498,13269,3000
17773,13492,3000
17321,13125,3000
16948,13077,3000
16286,13440,3000
15232,13214,3000
15005,13096,3000
14256,13246,3000
13811,13500,3000
12894,13214,3000
12442,13403,3000
12058,13631,3000
11250,13309,3000
10987,13229,3000
10193,13219,3000
9243,13453,3000
8972,13281,3000
8074,13362,3000
7943,13496,3000
7110,13509,3000
6661,13116,3000
6025,13073,3000
5203,13239,3000
4633,13160,3000
3842,13401,3000
3594,13410,3000
2830,13373,3000
2352,13061,3000
1992,13440,3000
1342,13124,3000
766,13537,3000
-362,13213,3000
-747,13593,3000
-1131,13343,3000
-1627,13411,3000
-2594,13586,3000
-3375,13416,3000
-3843,13405,3000
19630,13818,3000
18904,14049,3000
18654,14244,3000
17793,13696,3000
17598,14116,3000
16591,13848,3000
16263,14228,3000
15649,13810,3000
14838,13820,3000
14346,14162,3000
13774,13852,3000
13332,13896,3000
12616,13772,3000
12044,14132,3000
11547,14259,3000
10887,13672,3000
10331,14128,3000
9289,13789,3000
8788,13787,3000
8075,13840,3000
7505,13900,3000
7319,13984,3000
6526,13874,3000
5608,13988,3000
5553,13665,3000
4865,13977,3000
4151,13804,3000
3307,13740,3000
2614,14147,3000
2152,14136,3000
1601,13717,3000
1154,13864,3000
568,14109,3000
54,14036,3000
-462,13656,3000
-1222,13774,3000
-1958,13745,3000
-2612,13934,3000
-3014,13801,3000
-3964,13893,3000
19898,14502,3000
19037,14721,3000
18285,14340,3000
17815,14389,3000
17319,14303,3000
16801,14377,3000
16387,14419,3000
15305,14611,3000
14971,14849,3000
14199,14287,3000
13451,14722,3000
13044,14773,3000
12671,14372,3000
12147,14669,3000
11529,14366,3000
10687,14836,3000
9998,14456,3000
9558,14529,3000
8845,14713,3000
8042,14623,3000
7844,14403,3000
7231,14500,3000
6406,14468,3000
5658,14488,3000
5519,14418,3000
4677,14867,3000
4040,14792,3000
3718,14848,3000
2876,14306,3000
2299,14529,3000
1614,14799,3000
1316,14329,3000
558,14639,3000
77,14591,3000
-655,14847,3000
-1238,14504,3000
-2160,14274,3000
-2656,14477,3000
-3089,14613,3000
-3611,14822,3000
19929,15131,3000
18923,15225,3000
18411,15329,3000
17981,15120,3000
17011,15358,3000
16839,15042,3000
16132,14934,3000
15453,15223,3000
15133,15098,3000
14037,15139,3000
13521,15425,3000
12839,15346,3000
12537,15324,3000
11648,15151,3000
11588,15413,3000
10771,15124,3000
10375,15414,3000
9303,15021,3000
8788,15087,3000
8453,15241,3000
7908,15173,3000
6839,15013,3000
6356,15424,3000
5681,15327,3000
5004,15205,3000
4549,15287,3000
3931,15405,3000
3769,14926,3000
2776,14972,3000
2534,15278,3000
1427,14998,3000
1265,15293,3000
740,15400,3000
-126,15301,3000
-540,15068,3000
-1431,15031,3000
-1601,15192,3000
-2621,15047,3000
-3056,14907,3000
-3599,15241,3000
19451,15762,3000
19061,15697,3000
18531,15917,3000
18190,15539,3000
17338,15704,3000
16497,15730,3000
16381,15594,3000
15782,15609,3000
15136,15815,3000
14477,15503,3000
13533,15891,3000
13177,16059,3000
12271,15879,3000
11706,15944,3000
11166,16032,3000
10481,15962,3000
10065,15736,3000
9781,15948,3000
8801,15614,3000
8542,15701,3000
7600,15913,3000
6820,15713,3000
6690,16013,3000
5633,15979,3000
5169,15649,3000
4942,15637,3000
3888,15756,3000
3673,15974,3000
3149,16046,3000
2171,15725,3000
1713,16077,3000
1081,15586,3000
213,16072,3000
101,15857,3000
-455,15755,3000
-1230,15650,3000
-1943,15553,3000
-2572,15879,3000
-3320,16004,3000
-3601,15808,3000
19572,16655,3000
19021,16347,3000
18586,16198,3000
17842,16101,3000
17481,16530,3000
16986,16450,3000
15995,16636,3000
15353,16655,3000
14848,16614,3000
14521,16630,3000
13687,16626,3000
13062,16375,3000
12564,16413,3000
11973,16250,3000
11382,16198,3000
10669,16614,3000
10070,16233,3000
9655,16251,3000
8852,16472,3000
8277,16542,3000
7741,16451,3000
7115,16562,3000
6464,16286,3000
5882,16642,3000
5029,16154,3000
4852,16154,3000
4089,16416,3000
3234,16675,3000
2602,16337,3000
2121,16351,3000
1488,16128,3000
1135,16608,3000
421,16487,3000
-348,16641,3000
-529,16174,3000
-1387,16606,3000
-1926,16159,3000
-2458,16184,3000
-3322,16478,3000
-3979,16690,3000
19822,16888,3000
18837,16699,3000
18301,17134,3000
17817,16833,3000
17243,17066,3000
16704,16848,3000
15973,16814,3000
15322,16958,3000
14786,17090,3000
14005,16738,3000
13414,16872,3000
12891,17017,3000
12241,17177,3000
11738,17219,3000
11100,16861,3000
10995,17085,3000
10312,16907,3000
9479,17042,3000
8704,17196,3000
8376,17034,3000
7721,16920,3000
7162,16731,3000
6429,16770,3000
5631,17145,3000
5324,17164,3000
4630,16745,3000
4134,17233,3000
3459,16834,3000
2702,16884,3000
2117,16938,3000
1582,16809,3000
855,16738,3000
550,16793,3000
-276,17240,3000
-786,16859,3000
-1025,17217,3000
-1844,17121,3000
-2487,17303,3000
-3146,17002,3000
-3885,16969,3000
19437,17423,3000
19287,17561,3000
18708,17851,3000
17776,17342,3000
17187,17725,3000
16713,17572,3000
15853,17567,3000
15250,17638,3000
14854,17806,3000
14516,17525,3000
13918,17606,3000
12889,17325,3000
12217,17731,3000
11748,17368,3000
11266,17705,3000
10628,17529,3000
10053,17372,3000
9252,17768,3000
8746,17727,3000
8555,17726,3000
7707,17749,3000
6887,17389,3000
6392,17809,3000
6088,17606,3000
5558,17621,3000
4977,17407,3000
4055,17556,3000
3520,17612,3000
3057,17311,3000
2098,17350,3000
1578,17319,3000
860,17556,3000
713,17642,3000
-372,17331,3000
-595,17783,3000
-1073,17871,3000
-2092,17487,3000
-2409,17835,3000
-3276,17871,3000
-3484,17887,3000
19971,18262,3000
19254,18052,3000
18625,18429,3000
17794,18001,3000
17449,17929,3000
16676,18185,3000
15810,18184,3000
15773,18313,3000
14966,18041,3000
14079,18092,3000
13438,18218,3000
13105,18310,3000
12543,18234,3000
11648,18084,3000
11117,17965,3000
10506,18267,3000
10340,18104,3000
9765,18064,3000
9006,18312,3000
8430,18115,3000
7539,18509,3000
7110,18320,3000
6765,17937,3000
5675,18226,3000
5110,18513,3000
4783,18504,3000
4296,18162,3000
3384,17931,3000
2765,18196,3000
2276,18104,3000
1700,18230,3000
894,18181,3000
411,18391,3000
53,18390,3000
-780,18181,3000
-1523,18218,3000
-1664,18003,3000
-2246,18164,3000
-3096,18018,3000
-3921,18120,3000
19417,18822,3000
19111,19035,3000
18626,18660,3000
18170,18534,3000
17336,19027,3000
16677,18830,3000
16039,18895,3000
15700,18534,3000
15011,18763,3000
14383,18978,3000
13524,19064,3000
13012,19033,3000
12674,19031,3000
12098,19088,3000
11562,18629,3000
10871,18950,3000
10216,18684,3000
9479,18691,3000
8739,18573,3000
8209,18576,3000
7999,18763,3000
6873,18538,3000
6415,18932,3000
5825,19007,3000
5379,19046,3000
4651,18986,3000
4352,18619,3000
3441,18855,3000
2742,18956,3000
2475,19018,3000
1582,18750,3000
1317,18708,3000
621,18929,3000
-206,18951,3000
-750,18771,3000
-1325,18707,3000
-1608,18533,3000
-2291,19064,3000
-3363,19125,3000
-3568,18752,3000
19506,19229,3000
19132,19734,3000
18603,19537,3000
17807,19378,3000
17392,19320,3000
16887,19407,3000
15916,19500,3000
15405,19634,3000
14618,19701,3000
14255,19183,3000
13776,19196,3000
13224,19462,3000
12503,19452,3000
11871,19712,3000
11286,19252,3000
10776,19658,3000
10230,19684,3000
9387,19638,3000
8999,19634,3000
8454,19400,3000
7439,19697,3000
6945,19278,3000
6315,19686,3000
5745,19662,3000
5206,19188,3000
4454,19368,3000
4180,19321,3000
3450,19470,3000
2731,19427,3000
2208,19154,3000
1819,19206,3000
1370,19390,3000
275,19175,3000
-357,19634,3000
-643,19399,3000
-1128,19591,3000
-1891,19695,3000
-2650,19187,3000
-3079,19264,3000
-3702,19582,3000
19566,20114,3000
18941,19879,3000
18516,19886,3000
17979,20190,3000
17592,20153,3000
16777,20201,3000
16320,20249,3000
15208,20086,3000
14958,20298,3000
14592,20298,3000
13812,20337,3000
13247,20127,3000
12329,20100,3000
11993,19857,3000
11418,20338,3000
10402,19769,3000
10030,20145,3000
9635,20312,3000
9084,20004,3000
8093,19772,3000
7449,19792,3000
7006,19943,3000
6661,19763,3000
5960,20125,3000
5485,19874,3000
4775,19853,3000
4191,20339,3000
3350,20316,3000
2985,19911,3000
2050,20131,3000
1454,20299,3000
1126,20272,3000
517,20088,3000
-104,20207,3000
-656,19968,3000
-1262,19765,3000
-1778,19745,3000
-2512,19785,3000
-3369,19930,3000
-3565,20324,3000
19836,20460,3000
19059,20763,3000
18378,20639,3000
17831,20620,3000
17076,20655,3000
16885,20915,3000
16231,20927,3000
15607,20630,3000
14927,20794,3000
14176,20852,3000
13869,20363,3000
13084,20565,3000
12421,20775,3000
11743,20547,3000
11127,20764,3000
10973,20682,3000
10369,20892,3000
9508,20531,3000
9186,20353,3000
8075,20363,3000
7492,20810,3000
7294,20578,3000
6236,20413,3000
5690,20890,3000
5579,20740,3000
4744,20756,3000
4377,20865,3000
3477,20721,3000
2993,20450,3000
2510,20348,3000
1962,20930,3000
1206,20898,3000
361,20891,3000
-90,20459,3000
-849,20392,3000
-1142,20537,3000
-1667,20827,3000
-2387,20485,3000
-3181,20401,3000
-3475,20638,3000
19518,21208,3000
19216,21399,3000
18534,21266,3000
18180,21515,3000
17482,21381,3000
16626,21315,3000
16330,21081,3000
15611,21382,3000
14687,21020,3000
14271,21349,3000
13480,20998,3000
13075,21444,3000
12296,21080,3000
11861,21199,3000
11013,21088,3000
10928,21533,3000
10272,21062,3000
9387,21189,3000
8964,21087,3000
8043,21417,3000
7701,21329,3000
6982,21310,3000
6540,21285,3000
6195,21537,3000
5415,21230,3000
4578,21496,3000
4083,21418,3000
3653,21213,3000
2735,21417,3000
2353,21428,3000
1766,20973,3000
984,21017,3000
220,21243,3000
71,21177,3000
-952,21239,3000
-1361,21399,3000
-1682,21492,3000
-2586,21432,3000
-3328,21441,3000
-3595,21029,3000
19514,22104,3000
19154,21672,3000
18611,22104,3000
17876,21857,3000
17460,21684,3000
16920,22131,3000
15866,21882,3000
15255,22099,3000
15046,21857,3000
14053,21970,3000
13940,22149,3000
12851,21960,3000
12506,21730,3000
11920,22155,3000
11135,22162,3000
10549,21769,3000
10320,22109,3000
9434,21810,3000
9184,21744,3000
8450,22113,3000
7827,21978,3000
7092,22122,3000
6317,21688,3000
5739,21730,3000
5510,21573,3000
4445,21731,3000
4076,22080,3000
3783,21702,3000
2860,21641,3000
2205,22061,3000
1916,22030,3000
1067,21983,3000
728,22097,3000
-378,21580,3000
-631,21841,3000
-1100,21576,3000
-1977,21941,3000
-2423,21708,3000
-2916,21568,3000
-3991,22122,3000
19654,22758,3000
19377,22638,3000
18218,22460,3000
17893,22742,3000
17066,22380,3000
16834,22700,3000
16299,22589,3000
15532,22304,3000
15077,22254,3000
14278,22528,3000
13485,22760,3000
12826,22265,3000
12389,22227,3000
11743,22742,3000
11314,22780,3000
10431,22506,3000
9987,22705,3000
9470,22309,3000
9145,22561,3000
8463,22589,3000
7673,22459,3000
6865,22525,3000
6447,22592,3000
6123,22731,3000
5467,22343,3000
4717,22408,3000
4314,22746,3000
3255,22293,3000
3027,22221,3000
2431,22336,3000
1688,22467,3000
1127,22660,3000
208,22290,3000
-205,22709,3000
-407,22376,3000
-1473,22321,3000
-2162,22289,3000
-2411,22215,3000
-2966,22688,3000
-3931,22350,3000
19462,22894,3000
19179,23292,3000
18228,23199,3000
17783,22783,3000
17240,23271,3000
16963,23267,3000
15937,22990,3000
15218,23185,3000
15134,23267,3000
14459,23049,3000
13660,23124,3000
13143,22850,3000
12791,23109,3000
12037,23307,3000
11223,23092,3000
10500,22903,3000
10316,23097,3000
9720,22913,3000
8718,22861,3000
8326,23066,3000
7630,23148,3000
6808,23044,3000
6306,23118,3000
5808,23184,3000
5426,23037,3000
4682,22889,3000
3917,23124,3000
3397,22854,3000
3003,23377,3000
2427,23201,3000
1740,23117,3000
1060,23287,3000
459,23126,3000
-94,23163,3000
-789,23239,3000
-1271,22832,3000
-2158,22861,3000
-2227,22913,3000
-3361,22871,3000
-3985,23233,3000
19608,23401,3000
19216,23709,3000
18580,23970,3000
17704,23488,3000
17099,23798,3000
16464,23694,3000
16015,23996,3000
15297,23499,3000
14734,23429,3000
14278,23399,3000
13508,23709,3000
12976,23455,3000
12729,23395,3000
11971,23782,3000
11422,23697,3000
10535,23816,3000
9939,23745,3000
9340,23994,3000
9170,23686,3000
8053,23797,3000
7505,23564,3000
7188,23788,3000
6515,23464,3000
6053,23790,3000
5289,23425,3000
4650,23721,3000
4391,23584,3000
3598,23493,3000
3114,23642,3000
2599,23792,3000
1956,23491,3000
1163,23897,3000
616,23910,3000
48,23678,3000
-414,23549,3000
-1596,23884,3000
-2072,23902,3000
-2568,23646,3000
-3372,23846,3000
-3832,23740,3000
19406,24085,3001
18955,24386,3025
18485,24004,3000
18146,24237,3009
17285,24147,3004
16905,24205,3007
15954,24040,3000
15481,24523,3046
14693,24210,3007
14371,24358,3021
13948,24031,3000
13280,24047,3000
12290,24125,3003
11796,24036,3000
11070,24313,3016
10582,24316,3017
10349,24375,3024
9714,24058,3001
8959,24112,3002
8362,24397,3026
7549,24414,3029
7128,24555,3052
6451,24173,3005
6103,24185,3006
5420,24131,3003
4499,24146,3004
4355,24278,3013
3799,24093,3001
3089,24427,3031
2563,24300,3015
1974,24130,3003
1326,24540,3049
290,24584,3057
185,24421,3030
-825,24550,3051
-1472,24487,3040
-1730,24436,3032
-2348,24332,3018
-2871,24223,3008
-3946,24323,3017
19672,24934,3149
18809,25009,3175
18268,25008,3175
17620,25147,3228
17193,24721,3088
16660,24624,3066
16086,24880,3132
15289,24739,3092
15012,24756,3097
14428,24896,3137
13984,24940,3151
13105,24989,3168
12308,24776,3102
11820,25010,3175
11375,25073,3198
10775,24836,3119
10263,24789,3106
9457,24635,3068
8616,25051,3190
8077,24992,3169
7560,24975,3163
7187,24672,3076
6545,24993,3169
5650,24893,3136
5507,24898,3137
4455,24763,3099
4147,24662,3074
3776,24711,3086
3180,24988,3167
2149,25117,3216
1453,24736,3092
878,24803,3109
394,24897,3137
-81,25006,3174
-996,25141,3226
-1275,25081,3201
-2152,25121,3217
-2683,24606,3062
-3254,24745,3094
-3611,24788,3105
19991,25447,3372
19107,25468,3384
18703,25545,3428
17760,25539,3425
17505,25649,3494
16419,25300,3296
16232,25348,3320
15690,25447,3372
14897,25658,3500
14232,25253,3274
13512,25615,3472
13252,25545,3429
12622,25587,3454
11685,25528,3418
11346,25559,3437
10565,25666,3505
10181,25634,3484
9747,25614,3471
9199,25415,3355
8467,25666,3505
7703,25581,3450
6895,25348,3320
6242,25389,3341
5785,25455,3376
5050,25392,3343
4405,25302,3297
4146,25327,3309
3724,25567,3442
3035,25332,3312
2147,25155,3231
1558,25187,3245
1021,25626,3479
614,25537,3424
-305,25318,3305
-975,25615,3472
-1434,25590,3456
-2194,25515,3411
-2387,25523,3416
-3290,25491,3397
-3901,25372,3332
19450,25756,3567
18811,26035,3795
18371,26026,3788
17906,26062,3821
17425,26079,3837
16414,25764,3573
16331,26070,3829
15693,25851,3639
14862,25842,3632
14321,25981,3747
13461,25845,3634
12978,25878,3661
12502,25939,3711
12146,25736,3553
11184,26035,3796
10662,25682,3516
10221,25940,3711
9392,25818,3614
9038,25921,3696
8529,25715,3538
7681,26109,3866
7289,25965,3733
6584,25872,3655
6142,25787,3590
5018,25961,3729
4507,25668,3507
3917,26018,3780
3217,26042,3802
3134,26070,3828
2095,26080,3839
1426,25967,3735
1085,25769,3577
744,25764,3573
-393,25939,3711
-508,26012,3774
-1128,26010,3773
-1960,26114,3871
-2280,26009,3772
-3369,26053,3812
-3582,25899,3678
19583,26262,4029
19045,26422,4230
18527,26318,4096
18141,26193,3953
17038,26156,3914
16770,26404,4205
15883,26448,4265
15413,26456,4277
14609,26494,4332
14537,26415,4220
13765,26132,3889
13315,26296,4070
12459,26446,4263
12188,26278,4048
11133,26299,4072
10994,26183,3942
9834,26456,4277
9465,26274,4043
8912,26370,4161
8150,26206,3967
7727,26486,4321
7399,26298,4072
6776,26237,4001
6015,26309,4084
5489,26467,4293
4895,26478,4310
4103,26128,3885
3275,26391,4188
2750,26228,3991
2067,26378,4172
1612,26144,3902
1062,26419,4226
795,26240,4005
-382,26138,3895
-549,26122,3879
-1203,26333,4113
-1963,26382,4177
-2619,26283,4054
-3051,26471,4299
-3592,26294,4067
19856,26691,4673
18899,26515,4364
18344,26740,4778
18119,26502,4344
17425,26655,4603
16479,26654,4601
16031,26736,4770
15714,26699,4690
14968,26669,4630
14265,26672,4636
13779,26720,4735
13270,26658,4610
12404,26700,4693
11994,26680,4653
11378,26752,4806
10545,26643,4580
10282,26595,4495
9292,26741,4780
8900,26648,4589
8523,26605,4512
7403,26662,4616
7326,26638,4571
6756,26598,4499
5642,26622,4541
5148,26579,4468
4582,26747,4793
4274,26675,4641
3402,26764,4833
2882,26541,4405
2431,26771,4850
1715,26711,4714
1027,26695,4681
612,26768,4843
99,26668,4629
-755,26527,4383
-1013,26640,4575
-1996,26720,4735
-2491,26655,4602
-3202,26683,4657
-3592,26719,4732
19452,26870,5126
18907,26897,5221
18398,26815,4963
17839,26907,5257
17075,26834,5016
16772,26851,5067
15877,26817,4968
15788,26812,4955
15185,26821,4980
14386,26864,5107
13548,26835,5018
12862,26774,4857
12235,26808,4943
12075,26878,5151
11287,26843,5042
10881,26791,4900
9978,26909,5266
9593,26878,5154
8662,26785,4886
8183,26929,5351
7641,26894,5209
7390,26912,5279
6247,26793,4906
5769,26929,5353
5004,26883,5171
4456,26843,5041
4313,26936,5382
3598,26834,5017
2635,26834,5017
2111,26823,4984
1725,26852,5071
980,26871,5129
236,26915,5291
-127,26913,5282
-855,26933,5369
-1424,26905,5249
-1998,26897,5221
-2294,26885,5176
-3071,26903,5243
-3628,26775,4859
19537,26987,5722
19077,27000,5970
18668,26963,5527
17714,26974,5607
17210,26978,5641
16999,26950,5452
15830,26999,5914
15609,27000,5953
14754,26998,5889
14492,26961,5520
13534,26966,5551
12885,26952,5465
12399,26997,5862
11814,26997,5868
11560,26951,5462
10817,26969,5573
10326,26969,5572
9483,26997,5864
8848,26984,5691
8428,26958,5501
7675,26972,5595
7338,26985,5696
6317,26965,5545
5626,26989,5739
5510,26988,5730
4498,26994,5818
4322,26948,5442
3269,27000,5961
2637,26998,5896
2456,27000,5952
1640,26980,5657
1321,26990,5750
463,26996,5845
-140,26997,5867
-807,26995,5827
-1082,26974,5609
-1786,26982,5669
-2688,26956,5486
-3372,26960,5511
-3515,26960,5514
19754,27000,6351
19234,27000,6517
18517,27000,6184
18137,27000,6066
17573,27000,6236
16415,27000,6466
16295,27000,6338
15747,27000,6456
15057,27000,6488
14543,27000,6549
13979,27000,6505
13195,27000,6347
12496,27000,6052
12198,27000,6584
11286,27000,6449
10744,27000,6090
9824,27000,6047
9786,27000,6077
9096,27000,6045
8368,27000,6317
7451,27000,6081
6919,27000,6478
6642,27000,6106
5909,27000,6394
5429,27000,6360
4807,27000,6415
3976,27000,6527
3213,27000,6064
3156,27000,6237
2595,27000,6400
1949,27000,6354
884,27000,6613
494,27000,6138
92,27000,6010
-410,27000,6238
-1578,27000,6191
-1965,27000,6418
-2236,27000,6058
-2815,27000,6437
-3642,27000,6414
19562,27000,7099
19245,27000,6641
18536,27000,7019
18003,27000,6654
17200,27000,7061
16785,27000,6641
15929,27000,6654
15672,27000,6861
14895,27000,6911
14037,27000,6824
13562,27000,7112
13134,27000,7052
12334,27000,7140
12137,27000,6669
11136,27000,6980
10853,27000,6669
10073,27000,6894
9220,27000,6675
8976,27000,7020
8011,27000,6822
7548,27000,7042
6862,27000,6666
6283,27000,7025
5955,27000,6703
5380,27000,6707
4912,27000,6902
4222,27000,6969
3777,27000,6935
2973,27000,6772
2079,27000,6901
1950,27000,7058
1363,27000,7220
655,27000,6993
-250,27000,6804
-919,27000,7140
-1181,27000,7009
-1604,27000,7173
-2506,27000,7167
-3024,27000,6978
-3787,27000,6876
19945,27000,7343
19360,27000,7765
18420,27000,7779
17976,27000,7403
17414,27000,7503
16912,27000,7246
15853,27000,7288
15800,27000,7754
15166,27000,7738
14211,27000,7722
13453,27000,7255
12972,27000,7326
12589,27000,7516
11947,27000,7660
11093,27000,7570
10728,27000,7423
10125,27000,7355
9765,27000,7338
8967,27000,7473
8452,27000,7520
7533,27000,7345
7399,27000,7421
6754,27000,7480
6025,27000,7730
5166,27000,7259
4614,27000,7588
3842,27000,7662
3437,27000,7340
2754,27000,7673
2578,27000,7365
1826,27000,7599
1142,27000,7532
382,27000,7448
-176,27000,7751
-542,27000,7684
-1122,27000,7764
-1712,27000,7329
-2765,27000,7527
-2829,27000,7482
-3885,27000,7260
19805,27000,8319
19152,27000,7957
18288,27000,8165
17685,27000,8039
17026,27000,8152
16903,27000,8211
16205,27000,8350
15618,27000,8161
15188,27000,8308
14193,27000,8310
13792,27000,8370
13165,27000,8223
12774,27000,7905
11916,27000,8131
11446,27000,8224
10728,27000,8406
9967,27000,8437
9460,27000,8457
8768,27000,7875
8153,27000,8169
7624,27000,8187
7047,27000,7924
6739,27000,7929
5959,27000,8028
5249,27000,8216
4904,27000,8313
3943,27000,7961
3606,27000,8429
2836,27000,7900
2534,27000,8258
1668,27000,8030
1152,27000,7924
378,27000,7996
-55,27000,7905
-799,27000,8312
-1597,27000,8376
-1603,27000,8394
-2422,27000,7861
-3268,27000,8385
-3832,27000,8126
19680,27000,8836
19280,27000,9017
18740,27000,9051
18108,27000,8756
17554,27000,8814
16456,27000,8793
16167,27000,8838
15745,27000,8471
15086,27000,8596
14385,27000,8694
13791,27000,8722
12844,27000,8660
12391,27000,8873
11796,27000,8807
11089,27000,8782
10535,27000,8958
9898,27000,8523
9451,27000,8561
8919,27000,8562
8016,27000,8490
7660,27000,9059
7143,27000,8691
6491,27000,8923
6114,27000,8722
5546,27000,8749
4479,27000,8733
4300,27000,8952
3455,27000,8473
3086,27000,8673
2302,27000,8985
1769,27000,8683
1379,27000,8784
680,27000,8483
-303,27000,8708
-541,27000,9017
-1352,27000,9002
-2068,27000,8827
-2762,27000,9063
-3054,27000,8963
-3520,27000,8964
19788,27000,9169
19310,27000,9187
18673,27000,9371
17895,27000,9150
17000,27000,9377
16591,27000,9439
16273,27000,9423
15236,27000,9098
15025,27000,9604
14065,27000,9211
13702,27000,9089
13192,27000,9592
12547,27000,9489
11726,27000,9317
11212,27000,9476
10635,27000,9380
9809,27000,9379
9351,27000,9481
9021,27000,9390
8491,27000,9259
7967,27000,9389
7202,27000,9501
6550,27000,9475
5660,27000,9617
5196,27000,9448
4895,27000,9253
3877,27000,9451
3746,27000,9618
3158,27000,9108
2240,27000,9547
1479,27000,9466
905,27000,9100
653,27000,9297
84,27000,9163
-489,27000,9184
-1412,27000,9473
-1848,27000,9429
-2372,27000,9432
-2818,27000,9163
-3843,27000,9615
19659,27000,10239
18864,27000,9964
18548,27000,9893
17821,27000,9747
17458,27000,9702
16504,27000,9976
16007,27000,10092
15276,27000,9841
14738,27000,9951
14009,27000,10298
13994,27000,9861
13072,27000,10051
12758,27000,10287
12193,27000,9930
11542,27000,9754
10499,27000,9950
9853,27000,10003
9247,27000,10117
9085,27000,10031
8506,27000,10210
7608,27000,10127
6991,27000,9904
6533,27000,9980
5717,27000,10202
5188,27000,9698
4403,27000,9903
4161,27000,9941
3680,27000,9720
2797,27000,9963
2268,27000,10304
1850,27000,9923
1378,27000,9921
707,27000,9876
-77,27000,10036
-609,27000,9989
-1133,27000,9800
-1936,27000,9749
-2771,27000,10268
-3279,27000,9849
-3559,27000,9951
19947,27000,10416
18884,27000,10617
18635,27000,10614
17680,27000,10699
17184,27000,10552
16404,27000,10772
16249,27000,10788
15382,27000,10705
14831,27000,10681
14086,27000,10666
13668,27000,10575
12855,27000,10919
12645,27000,10647
12060,27000,10758
11031,27000,10338
10947,27000,10680
10340,27000,10896
9530,27000,10909
8780,27000,10717
8596,27000,10893
7751,27000,10527
7140,27000,10688
6437,27000,10352
5957,27000,10540
5055,27000,10679
4669,27000,10556
3974,27000,10460
3486,27000,10391
2964,27000,10598
2584,27000,10780
1689,27000,10372
1275,27000,10350
636,27000,10803
36,27000,10671
-842,27000,10484
-1212,27000,10764
-2130,27000,10678
-2718,27000,10472
-2943,27000,10879
-3692,27000,10747
19606,27000,10934
19064,27000,11507
18793,27000,11205
17914,27000,11048
17379,27000,11217
16868,27000,11449
15909,27000,11464
15282,27000,11382
15108,27000,11444
14150,27000,11230
13987,27000,10940
13006,27000,10982
12384,27000,10924
11869,27000,11099
11238,27000,11372
10410,27000,11253
9830,27000,11470
9218,27000,11347
8996,27000,10996
8029,27000,11001
7533,27000,11513
6963,27000,11174
6556,27000,11240
5853,27000,11299
5180,27000,11328
4732,27000,11495
4149,27000,11283
3226,27000,11294
2910,27000,11253
2387,27000,11124
1559,27000,11424
1365,27000,11037
641,27000,11168
-179,27000,11440
-952,27000,11339
-1105,27000,10939
-2121,27000,11489
-2588,27000,11234
-3388,27000,11188
-3731,27000,11245
19403,27000,11987
19058,27000,11855
18716,27000,11678
17957,27000,11935
17314,27000,11589
16927,27000,11639
15988,27000,11916
15273,27000,11763
15042,27000,11884
14266,27000,12038
13819,27000,12043
13170,27000,12123
12673,27000,11837
12014,27000,12021
11198,27000,11647
10442,27000,11707
10166,27000,11996
9548,27000,11951
9118,27000,12030
8589,27000,11643
7477,27000,11576
7101,27000,11875
6765,27000,11829
5874,27000,11791
5082,27000,11983
4797,27000,12044
4026,27000,12107
3325,27000,11926
2855,27000,11710
2517,27000,11851
1867,27000,11730
1390,27000,11723
746,27000,11836
74,27000,12032
-405,27000,11738
-1439,27000,11756
-1841,27000,12149
-2592,27000,11959
-3002,27000,11576
-3717,27000,11654
19642,27000,12525
19082,27000,12157
18668,27000,12524
17997,27000,12567
17588,27000,12491
16751,27000,12182
15978,27000,12597
15717,27000,12395
14797,27000,12240
14309,27000,12685
13411,27000,12532
13270,27000,12325
12674,27000,12426
11717,27000,12695
11415,27000,12163
10943,27000,12499
10366,27000,12671
9587,27000,12620
8889,27000,12612
8573,27000,12734
7693,27000,12527
7378,27000,12629
6603,27000,12590
5803,27000,12588
5146,27000,12593
4572,27000,12606
4088,27000,12739
3548,27000,12447
2824,27000,12622
2157,27000,12199
1898,27000,12393
1259,27000,12594
339,27000,12757
42,27000,12382
-743,27000,12206
-1155,27000,12767
-1985,27000,12414
-2340,27000,12637
-2852,27000,12369
-3722,27000,12481
19403,27000,13354
19050,27000,13103
18474,27000,13069
17648,27000,12906
17186,27000,13232
16436,27000,13245
16195,27000,13325
15399,27000,13040
15058,27000,13100
14010,27000,13064
13748,27000,13190
13185,27000,13091
12572,27000,13364
11830,27000,13105
11407,27000,13356
10955,27000,13187
10229,27000,12803
9444,27000,13149
8989,27000,13106
8552,27000,12888
7439,27000,12949
7216,27000,13078
6605,27000,13195
5711,27000,13013
5232,27000,13096
4506,27000,13227
3873,27000,13019
3207,27000,13275
2661,27000,13283
2447,27000,13056
1888,27000,13342
1103,27000,13275
637,27000,13159
66,27000,12898
-512,27000,13196
-1067,27000,13253
-2157,27000,13148
-2385,27000,12961
-2863,27000,13371
-3872,27000,12856
19712,27000,13400
18951,27000,13895
18201,27000,13761
17773,27000,13411
17300,27000,13628
16504,27000,13822
16289,27000,13615
15579,27000,13598
15059,27000,13931
14557,27000,13481
13521,27000,13689
12900,27000,13452
12345,27000,13710
12024,27000,13663
11207,27000,13895
10992,27000,13803
10093,27000,13760
9593,27000,13773
8874,27000,13629
8477,27000,13518
7941,27000,13717
6829,27000,13498
6277,27000,13669
5660,27000,13804
5195,27000,13775
4570,27000,13951
4015,27000,13768
3486,27000,13563
2747,27000,13688
2549,27000,13565
1431,27000,13700
1003,27000,13526
529,27000,13961
-315,27000,13983
-463,27000,13668
-1290,27000,13802
-1907,27000,13507
-2624,27000,13713
-2815,27000,13571
-3638,27000,13962
