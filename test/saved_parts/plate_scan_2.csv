x_um,y_um,z_um
60397,14695,36196
61142,14612,36200
61689,15708,36199
62657,16646,36219
62376,17185,36221
63839,17804,36237
64142,18291,36237
64984,19824,36255
65589,20909,36265
66165,20550,36250
66441,22274,36288
67680,22347,36263
67778,23610,36287
68138,24348,36304
69261,25077,36304
69567,25775,36320
70333,26736,36332
70743,27127,36325
72138,27970,36335
72384,28581,36350
61844,13530,36173
61468,14447,36185
62805,15135,36200
63421,15550,36200
64127,16584,36217
64299,17628,36221
65544,18237,36220
65721,19051,36239
65770,19855,36259
67101,20280,36253
67335,21554,36261
68457,22091,36270
68686,22891,36292
69637,23844,36300
70035,24312,36302
70413,24825,36315
71126,26404,36313
72416,26499,36318
72324,27319,36332
73554,28654,36337
62244,12790,36166
62752,13269,36174
63571,14821,36194
63941,15173,36195
64390,16212,36205
65213,16132,36195
66226,17647,36221
66887,18295,36231
67319,18947,36233
67701,19807,36239
68222,21245,36261
68829,21175,36259
69591,22212,36277
70021,22973,36280
70969,23848,36291
71554,24447,36302
71589,25415,36299
72561,26370,36337
73858,26878,36329
74452,27707,36330
62811,12717,36169
63287,12640,36157
63368,13777,36176
64721,14266,36181
65090,15740,36193
65553,15936,36199
66332,17183,36216
66809,17755,36227
67978,18327,36226
68320,19363,36227
68666,20258,36242
69481,20628,36245
70321,22152,36271
70827,22138,36261
71918,23323,36287
71592,23848,36286
72765,25086,36309
73399,25841,36320
74331,26165,36312
74881,27563,36323
63801,11490,36163
64071,12730,36166
64790,13340,36172
65400,14204,36179
65619,14887,36191
67320,15534,36198
67429,16714,36209
68116,17549,36221
68753,17644,36233
68747,18414,36226
69883,18815,36232
71054,20344,36254
70993,20663,36252
72363,21872,36263
72574,22390,36274
72851,23245,36277
73557,24382,36295
74062,24641,36300
74738,25989,36312
75414,26514,36316
64434,11432,36149
64971,11182,36137
65258,12639,36154
66787,13269,36163
66557,14012,36175
67844,15058,36186
68364,15288,36198
69174,16360,36213
69687,17617,36215
69961,18349,36220
70126,18787,36228
71426,19073,36241
72185,20244,36239
72734,20787,36249
72930,21819,36263
74168,22503,36270
75047,23442,36280
74832,24474,36288
75116,24872,36299
76247,26307,36320
65540,10474,36132
65691,11366,36141
66515,11678,36140
66886,12467,36166
67166,13584,36167
68614,14078,36177
69205,14748,36173
69543,16188,36203
70112,16014,36192
70673,16950,36213
71376,18690,36234
71542,19012,36236
73024,19328,36232
72820,20458,36250
73914,21600,36256
74544,22592,36269
75428,23238,36279
76044,23153,36289
76283,24484,36295
76908,25492,36307
65217,9681,36123
66760,10080,36129
67191,11219,36152
67359,11873,36155
69030,12971,36172
69163,13045,36157
69531,14689,36200
71413,16926,36217
71896,17442,36225
72375,18386,36229
73812,18720,36230
74311,19855,36251
75007,20252,36236
75108,21378,36258
76077,22549,36279
76812,22538,36276
77163,23853,36288
78018,24513,36291
66158,8926,36125
66822,9742,36137
67691,10322,36127
68312,11834,36161
69210,12594,36163
73317,17919,36215
74440,18008,36228
74956,18682,36228
75532,19361,36233
76254,21186,36256
77267,21656,36255
77826,22283,36262
77982,22713,36275
78402,23634,36291
67706,8499,36115
67598,9098,36117
69252,10000,36121
69394,10830,36140
75014,17951,36209
75134,18363,36220
76307,19333,36230
76993,19984,36231
77840,20962,36261
77975,21837,36273
78623,22250,36264
79416,23327,36287
68787,7939,36095
68759,8903,36114
68851,9376,36125
70352,10482,36139
75620,17402,36213
76344,17434,36213
77337,18772,36236
77583,19601,36230
78209,20658,36253
78904,21706,36259
79908,21723,36254
80301,23059,36273
69111,6670,36085
70045,8106,36105
70498,8844,36106
71105,9928,36124
75989,16610,36203
76852,16979,36217
78000,18088,36233
78541,18422,36216
78959,19805,36239
79609,20620,36248
80286,21485,36249
81416,22015,36264
70153,6344,36085
70607,7664,36095
71275,8042,36097
71427,8839,36111
77268,15902,36187
77762,16725,36207
78944,17418,36201
79328,18348,36218
79591,18852,36223
79981,19920,36239
81455,20787,36255
82032,21128,36240
70885,5638,36065
71366,6469,36093
72295,7749,36098
72070,8168,36107
73174,9023,36113
77690,14525,36170
78161,15119,36179
78936,16069,36196
79901,16765,36205
80453,17585,36222
80959,18254,36221
81015,19059,36228
82310,20079,36246
82359,20398,36233
71555,5121,36075
71626,5787,36081
72734,7076,36093
73052,7605,36104
73654,7971,36104
74756,9558,36122
75186,9796,36115
77150,11893,36139
77509,13616,36163
78196,13749,36166
79052,14817,36186
79366,15744,36177
80523,16299,36193
80682,17195,36207
81254,17956,36219
81984,18946,36239
82864,18925,36229
83398,20598,36242
72459,4847,36065
72603,6093,36080
73325,6041,36083
74091,7282,36088
74636,7390,36092
75129,8247,36108
76206,9017,36115
76972,10050,36125
77072,10658,36136
77564,11387,36140
78260,12855,36154
79088,13516,36159
79606,14341,36181
80347,14494,36180
80563,15727,36190
81307,16027,36192
81674,16961,36211
83151,18122,36216
82948,18475,36218
84451,19546,36233
73288,3874,36057
73580,5215,36071
73947,6020,36083
74376,6582,36088
75304,7087,36092
75591,7955,36100
76874,8496,36104
77162,9229,36117
77974,10010,36113
78878,11310,36146
79275,11163,36132
80268,12691,36141
80230,13400,36159
81403,14425,36170
81871,15283,36172
82321,15267,36182
82986,15838,36182
83434,17602,36201
83818,18211,36222
84559,19004,36234
74152,3547,36045
73626,4175,36051
74871,4427,36066
75111,5618,36085
75545,6439,36090
77054,7423,36097
77788,8245,36096
78114,8682,36105
79088,9926,36124
79269,10131,36121
79888,11810,36139
80561,11796,36143
81338,12724,36146
81590,13164,36156
82314,14318,36175
83122,15553,36189
83791,16017,36188
84699,16671,36199
85342,17448,36199
85753,18693,36215
74400,3360,36052
75536,3638,36057
75066,4331,36057
76526,4917,36061
77141,6371,36085
77231,7004,36087
77921,7211,36093
78882,8465,36095
79460,8403,36100
79856,9455,36119
80699,10051,36129
80927,11542,36141
82055,11820,36144
82525,13349,36160
83720,13743,36158
83690,14502,36168
84361,15416,36185
84921,15968,36186
86295,16934,36204
86234,17175,36203
75267,2047,36033
76330,2819,36036
76832,3677,36055
77356,4792,36065
77835,4910,36065
77994,6173,36074
78736,6506,36090
79534,7762,36094
80084,8913,36109
80870,8915,36122
81254,9943,36124
82157,11008,36125
82785,11499,36129
83390,12798,36142
83788,13006,36164
84633,14448,36162
85542,14911,36183
86557,15447,36169
87075,16258,36189
87711,16869,36189
75688,1800,36035
76958,2659,36040
77568,3078,36047
77956,3612,36060
78918,4481,36055
79019,5458,36066
80141,5921,36063
79902,6911,36096
81198,7679,36097
81762,8022,36094
82353,9531,36121
82308,10047,36120
83430,10637,36136
83720,11686,36138
84926,12334,36149
84843,13107,36150
86434,13836,36159
86679,15208,36181
86882,15696,36182
88370,16214,36182
76810,1358,36022
77670,1914,36029
78252,2162,36033
78791,3166,36035
79792,3967,36047
80265,4893,36067
80756,5063,36057
81081,6721,36089
82007,6957,36076
82350,7825,36098
83537,8653,36098
83460,9031,36103
84563,9961,36117
84582,11031,36132
85417,11261,36128
85795,12627,36149
87302,13261,36149
87870,13825,36160
88199,14858,36175
88789,15655,36180
78039,436,36009
78149,1220,36016
78496,1804,36027
79461,2673,36036
80374,3723,36045
80492,4479,36057
81831,4805,36068
81899,5566,36069
82763,6884,36089
83609,7140,36080
84405,8111,36089
84654,8499,36104
85252,9835,36123
85783,10631,36129
86239,11018,36120
86712,11638,36139
87455,12708,36145
87673,13507,36162
88926,14660,36164
89453,14784,36179
78513,-848,35988
79074,606,36006
79651,1031,36016
80382,1792,36017
80970,2610,36034
81943,3397,36035
81523,4274,36041
82896,4573,36053
82815,5960,36067
84240,6990,36078
84666,7638,36099
85234,7646,36094
86267,9264,36110
86559,9721,36115
87295,10943,36122
87877,10671,36131
88386,11954,36137
88920,12421,36134
89339,13576,36172
90462,14614,36170
79513,-982,35990
79563,-635,35996
80340,772,36024
80797,1482,36031
81655,1568,36010
82241,2366,36029
83016,4056,36049
83262,4650,36058
84293,5573,36070
84992,5520,36069
85621,7080,36086
85864,7295,36081
86740,8028,36089
86952,8722,36101
88384,9681,36101
89165,10737,36117
89016,11596,36133
89921,12431,36141
90529,12540,36146
91023,14044,36161
79527,-1841,35985
80264,-596,35990
81461,233,36013
81821,778,36010
82032,1644,36018
82944,2554,36035
83262,2964,36035
84134,3874,36037
84829,4772,36057
85513,5858,36076
86324,6041,36071
86332,7056,36083
87655,7679,36089
88538,8567,36091
88534,9348,36106
88946,9830,36106
89513,10824,36124
90283,11851,36131
91407,12255,36138
91812,12781,36142
80414,-2000,35974
81485,-1771,35974
81181,-751,36000
82423,294,36008
82637,906,36006
84212,1893,36018
84339,2585,36027
84743,2800,36036
85302,3784,36039
86272,5097,36056
86777,5035,36061
87374,6721,36072
87768,7163,36075
88360,7626,36090
88864,8621,36092
90284,9778,36113
90664,9866,36108
91348,10639,36128
91884,11555,36140
92871,12079,36140
81704,-2957,35969
82344,-2235,35970
82871,-1633,35992
83491,-570,35988
83970,257,36001
84501,894,35999
85565,1625,36013
85561,2172,36020
86238,3066,36030
86807,4227,36050
87579,4650,36056
88175,5816,36060
88884,6364,36075
89211,7349,36081
90378,7908,36091
91115,8984,36102
91784,9523,36109
91642,10444,36120
92683,10689,36110
93486,11306,36121
82268,-3966,35954
83271,-2678,35968
83537,-1552,35976
84008,-697,35987
84553,-380,35995
85083,687,36001
85874,1416,36015
86877,1807,36015
87117,3352,36048
88260,3311,36038
88422,4365,36057
89379,4742,36047
90019,5690,36052
90587,6950,36073
91001,7479,36088
91273,8374,36091
92040,9340,36096
92225,9624,36112
93005,10405,36126
94082,11097,36115
83057,-3620,35961
83976,-3503,35957
84629,-2533,35973
84823,-1415,35986
85295,-827,35991
85764,-440,35991
87200,657,36005
87450,1696,36012
87967,2278,36028
89175,2731,36020
88866,3839,36040
89657,4302,36034
90723,4912,36045
91387,5911,36058
91514,6351,36065
92794,7676,36082
92881,8574,36099
93566,8916,36098
94772,10041,36098
94822,11191,36121
83824,-4439,35961
84221,-3623,35960
84554,-3096,35964
86063,-2623,35960
86428,-1882,35962
86838,-885,35982
87850,-123,35994
87854,800,36004
88839,1455,36018
89939,2195,36021
89676,3102,36026
90056,3631,36038
90760,4549,36043
92234,5262,36051
92652,5723,36063
93219,7433,36085
94354,7764,36087
94013,8623,36102
95337,9272,36091
96059,9717,36096
84081,-5717,35926
85651,-4447,35942
86161,-3986,35952
86088,-3182,35959
87496,-2141,35975
87791,-2072,35977
88346,-799,35997
89034,294,36012
90016,693,36002
90444,1590,36012
90943,2275,36019
91414,3495,36033
91861,4246,36038
92648,4786,36032
93426,5337,36061
94167,5713,36046
94504,7653,36076
94940,7714,36077
95853,8669,36096
96999,9170,36096
85134,-5894,35925
85846,-5227,35936
86243,-4691,35935
86999,-3731,35945
87750,-2502,35976
88085,-2343,35969
89316,-1162,35985
89973,-695,35989
90386,-111,35997
90511,973,36009
91319,1636,36016
91961,2235,36012
92397,3303,36050
93428,4462,36036
93943,4553,36046
94917,5918,36066
95463,6353,36063
95724,6968,36066
96463,7503,36074
97207,8161,36087
86144,-6914,35912
86859,-5938,35924
87029,-4854,35931
87431,-4275,35950
88330,-3660,35952
89622,-2519,35955
89924,-1667,35973
90373,-909,35986
90990,-346,35990
91606,819,36000
92101,1235,36016
93016,2227,36025
93759,2660,36026
94289,3053,36033
94745,4712,36048
95566,5312,36043
96579,5539,36048
96692,7028,36075
97351,6996,36069
97819,8243,36101
86766,-6746,35908
87798,-6409,35926
88245,-5349,35931
88552,-4577,35949
88828,-4430,35944
89481,-3418,35956
90723,-2913,35960
91286,-1777,35964
91768,-848,35971
92892,-109,35986
93352,721,36010
94290,1135,35996
94184,1870,36006
94919,3282,36031
95405,3826,36047
95963,3998,36036
96901,5526,36058
97849,6175,36063
98242,6073,36058
98664,6953,36076
87481,-7928,35905
88624,-7372,35915
88608,-6179,35910
89299,-5857,35935
90236,-4452,35950
91287,-4148,35947
91290,-2694,35959
92182,-2224,35964
92162,-1803,35977
93447,-1383,35971
93546,105,36005
95124,540,36004
95396,1812,36010
96243,2217,36014
96475,2740,36036
97357,3410,36031
98063,4229,36042
98628,4962,36032
98957,6128,36056
99227,6632,36070
106779,-1048,38975
