x_um,y_um,z_um,nx,ny,nz,region,tolerance_um
793,822,0,-0,0,1,base,50
485,1262,0,-0,0,1,base,50
0,2663,0,-0,0,1,base,50
470,3760,0,-0,0,1,base,50
373,4770,0,-0,0,1,base,50
273,5802,0,-0,0,1,base,50
730,6414,0,-0,0,1,base,50
538,7682,0,-0,0,1,base,50
193,8554,0,-0,0,1,base,50
805,9266,0,-0,0,1,base,50
803,10686,0,-0,0,1,base,50
844,11336,0,-0,0,1,base,50
93,12800,0,-0,0,1,base,50
805,13445,0,-0,0,1,base,50
94,14197,0,-0,0,1,base,50
635,15291,0,-0,0,1,base,50
951,16589,0,-0,0,1,base,50
201,17655,0,-0,0,1,base,50
360,18933,0,-0,0,1,base,50
910,19515,0,-0,0,1,base,50
645,20698,0,-0,0,1,base,50
806,21976,0,-0,0,1,base,50
28,22361,0,-0,0,1,base,50
602,23304,0,-0,0,1,base,50
1589,90,0,-0,0,1,base,50
1880,1525,0,-0,0,1,base,50
1117,2663,0,-0,0,1,base,50
1312,3196,0,-0,0,1,base,50
1484,4138,0,-0,0,1,base,50
1210,5866,0,-0,0,1,base,50
1698,6013,0,-0,0,1,base,50
1778,7017,0,-0,0,1,base,50
1333,8904,0,-0,0,1,base,50
1620,9306,0,-0,0,1,base,50
1377,10389,0,-0,0,1,base,50
1127,12000,0,-0,0,1,base,50
1054,12423,0,-0,0,1,base,50
1746,13398,0,-0,0,1,base,50
1981,14245,0,-0,0,1,base,50
1979,15892,0,-0,0,1,base,50
1670,16890,0,-0,0,1,base,50
1447,17831,0,-0,0,1,base,50
1796,18517,0,-0,0,1,base,50
1471,19706,0,-0,0,1,base,50
1409,20086,0,-0,0,1,base,50
1747,21266,0,-0,0,1,base,50
1488,22784,0,-0,0,1,base,50
1172,23022,0,-0,0,1,base,50
2123,589,0,-0,0,1,base,50
2361,1256,0,-0,0,1,base,50
2452,2928,0,-0,0,1,base,50
2255,3411,0,-0,0,1,base,50
2879,4612,0,-0,0,1,base,50
2268,5475,0,-0,0,1,base,50
2479,6142,0,-0,0,1,base,50
2377,7306,0,-0,0,1,base,50
2805,8323,0,-0,0,1,base,50
2659,9971,0,-0,0,1,base,50
2923,10376,0,-0,0,1,base,50
2603,11320,0,-0,0,1,base,50
2398,12488,0,-0,0,1,base,50
2793,13937,0,-0,0,1,base,50
2291,14006,0,-0,0,1,base,50
2449,15057,0,-0,0,1,base,50
2030,16774,0,-0,0,1,base,50
2112,17719,0,-0,0,1,base,50
2362,18938,0,-0,0,1,base,50
2853,19062,0,-0,0,1,base,50
2193,20947,0,-0,0,1,base,50
2613,21422,0,-0,0,1,base,50
2782,22814,0,-0,0,1,base,50
2492,23469,0,-0,0,1,base,50
3100,362,0,-0,0,1,base,50
3145,1626,0,-0,0,1,base,50
3607,2144,0,-0,0,1,base,50
3628,3097,0,-0,0,1,base,50
3105,4646,0,-0,0,1,base,50
3463,5900,0,-0,0,1,base,50
3629,6701,0,-0,0,1,base,50
3127,7833,0,-0,0,1,base,50
3084,8618,0,-0,0,1,base,50
3911,9908,0,-0,0,1,base,50
3893,10452,0,-0,0,1,base,50
3694,11791,0,-0,0,1,base,50
3137,12943,0,-0,0,1,base,50
3909,13441,0,-0,0,1,base,50
3778,14447,0,-0,0,1,base,50
3276,15712,0,-0,0,1,base,50
3064,16800,0,-0,0,1,base,50
3978,17286,0,-0,0,1,base,50
3940,18084,0,-0,0,1,base,50
3858,19280,0,-0,0,1,base,50
3966,20431,0,-0,0,1,base,50
3922,21032,0,-0,0,1,base,50
3086,22816,0,-0,0,1,base,50
3639,23536,0,-0,0,1,base,50
4033,173,0,-0,0,1,base,50
4370,1052,0,-0,0,1,base,50
4993,2765,0,-0,0,1,base,50
4950,3701,0,-0,0,1,base,50
4343,4078,0,-0,0,1,base,50
4732,5114,0,-0,0,1,base,50
4547,6464,0,-0,0,1,base,50
4495,7075,0,-0,0,1,base,50
4074,8520,0,-0,0,1,base,50
4030,9525,0,-0,0,1,base,50
4150,10282,0,-0,0,1,base,50
4151,11568,0,-0,0,1,base,50
4388,12223,0,-0,0,1,base,50
4222,13564,0,-0,0,1,base,50
4911,14419,0,-0,0,1,base,50
4163,15316,0,-0,0,1,base,50
4240,16572,0,-0,0,1,base,50
4786,17569,0,-0,0,1,base,50
4188,18325,0,-0,0,1,base,50
4381,19441,0,-0,0,1,base,50
4398,20998,0,-0,0,1,base,50
4551,21662,0,-0,0,1,base,50
4716,22645,0,-0,0,1,base,50
4805,23372,0,-0,0,1,base,50
5667,973,0,-0,0,1,base,50
5164,1625,0,-0,0,1,base,50
5385,2061,0,-0,0,1,base,50
5040,3759,0,-0,0,1,base,50
5115,4711,0,-0,0,1,base,50
5100,5368,0,-0,0,1,base,50
5032,6543,0,-0,0,1,base,50
5786,7226,0,-0,0,1,base,50
5565,8922,0,-0,0,1,base,50
5293,9471,0,-0,0,1,base,50
5724,10864,0,-0,0,1,base,50
5169,11661,0,-0,0,1,base,50
5120,12112,0,-0,0,1,base,50
5983,13050,0,-0,0,1,base,50
5920,14750,0,-0,0,1,base,50
5676,15729,0,-0,0,1,base,50
5651,16287,0,-0,0,1,base,50
5443,17202,0,-0,0,1,base,50
5859,18779,0,-0,0,1,base,50
5788,19214,0,-0,0,1,base,50
5592,20255,0,-0,0,1,base,50
5791,21745,0,-0,0,1,base,50
5995,22708,0,-0,0,1,base,50
5684,23777,0,-0,0,1,base,50
6094,595,0,-0,0,1,base,50
6033,1367,0,-0,0,1,base,50
6117,2948,0,-0,0,1,base,50
6028,3921,0,-0,0,1,base,50
6948,4436,0,-0,0,1,base,50
6832,5052,0,-0,0,1,base,50
6139,6010,0,-0,0,1,base,50
6068,7003,0,-0,0,1,base,50
6828,8088,0,-0,0,1,base,50
6591,9273,0,-0,0,1,base,50
6132,10419,0,-0,0,1,base,50
6182,11977,0,-0,0,1,base,50
6384,12594,0,-0,0,1,base,50
6564,13627,0,-0,0,1,base,50
6480,14270,0,-0,0,1,base,50
6137,15888,0,-0,0,1,base,50
6193,16448,0,-0,0,1,base,50
6808,17576,0,-0,0,1,base,50
6948,18810,0,-0,0,1,base,50
6514,19120,0,-0,0,1,base,50
6593,20474,0,-0,0,1,base,50
6862,21531,0,-0,0,1,base,50
6694,22812,0,-0,0,1,base,50
6470,23842,0,-0,0,1,base,50
7899,154,0,-0,0,1,base,50
7919,1870,0,-0,0,1,base,50
7855,2338,0,-0,0,1,base,50
7252,3133,0,-0,0,1,base,50
7371,4855,0,-0,0,1,base,50
7363,5005,0,-0,0,1,base,50
7305,6083,0,-0,0,1,base,50
7623,7768,0,-0,0,1,base,50
7927,8089,0,-0,0,1,base,50
7380,9126,0,-0,0,1,base,50
7910,10837,0,-0,0,1,base,50
7520,11954,0,-0,0,1,base,50
7520,12776,0,-0,0,1,base,50
7488,13364,0,-0,0,1,base,50
7994,14842,0,-0,0,1,base,50
7592,15867,0,-0,0,1,base,50
7649,16798,0,-0,0,1,base,50
7067,17132,0,-0,0,1,base,50
7109,18603,0,-0,0,1,base,50
7720,19155,0,-0,0,1,base,50
7505,20114,0,-0,0,1,base,50
7688,21779,0,-0,0,1,base,50
7087,22980,0,-0,0,1,base,50
7665,23125,0,-0,0,1,base,50
8351,158,0,-0,0,1,base,50
8728,1917,0,-0,0,1,base,50
8175,2184,0,-0,0,1,base,50
8629,3860,0,-0,0,1,base,50
8739,4458,0,-0,0,1,base,50
8111,5614,0,-0,0,1,base,50
8456,6804,0,-0,0,1,base,50
8572,7734,0,-0,0,1,base,50
8971,8626,0,-0,0,1,base,50
8912,9274,0,-0,0,1,base,50
8002,10882,0,-0,0,1,base,50
8030,11994,0,-0,0,1,base,50
8456,12061,0,-0,0,1,base,50
8275,13721,0,-0,0,1,base,50
8384,14624,0,-0,0,1,base,50
8102,15836,0,-0,0,1,base,50
8373,16833,0,-0,0,1,base,50
8147,17667,0,-0,0,1,base,50
8469,18404,0,-0,0,1,base,50
8019,19532,0,-0,0,1,base,50
8838,20104,0,-0,0,1,base,50
8446,21012,0,-0,0,1,base,50
8994,22970,0,-0,0,1,base,50
8678,23480,0,-0,0,1,base,50
9070,121,0,-0,0,1,base,50
9705,1795,0,-0,0,1,base,50
9989,2862,0,-0,0,1,base,50
9438,3255,0,-0,0,1,base,50
9542,4346,0,-0,0,1,base,50
9545,5884,0,-0,0,1,base,50
9453,6981,0,-0,0,1,base,50
9718,7046,0,-0,0,1,base,50
9747,8662,0,-0,0,1,base,50
9622,9003,0,-0,0,1,base,50
9879,10495,0,-0,0,1,base,50
9537,11170,0,-0,0,1,base,50
9035,12014,0,-0,0,1,base,50
9210,13304,0,-0,0,1,base,50
9154,14058,0,-0,0,1,base,50
9727,15702,0,-0,0,1,base,50
9882,16218,0,-0,0,1,base,50
9728,17594,0,-0,0,1,base,50
9090,18875,0,-0,0,1,base,50
9357,19185,0,-0,0,1,base,50
9183,20924,0,-0,0,1,base,50
9221,21384,0,-0,0,1,base,50
9547,22359,0,-0,0,1,base,50
9656,23088,0,-0,0,1,base,50
10430,585,0,-0,0,1,base,50
10619,1609,0,-0,0,1,base,50
10269,2638,0,-0,0,1,base,50
10972,3482,0,-0,0,1,base,50
10644,4837,0,-0,0,1,base,50
10252,5266,0,-0,0,1,base,50
10970,6301,0,-0,0,1,base,50
10426,7371,0,-0,0,1,base,50
10993,8545,0,-0,0,1,base,50
10896,9162,0,-0,0,1,base,50
10278,10650,0,-0,0,1,base,50
10318,11663,0,-0,0,1,base,50
10508,12078,0,-0,0,1,base,50
10112,13439,0,-0,0,1,base,50
10534,14177,0,-0,0,1,base,50
10263,15001,0,-0,0,1,base,50
10266,16309,0,-0,0,1,base,50
10388,17593,0,-0,0,1,base,50
10853,18717,0,-0,0,1,base,50
10741,19283,0,-0,0,1,base,50
10496,20727,0,-0,0,1,base,50
10894,21240,0,-0,0,1,base,50
10015,22051,0,-0,0,1,base,50
10515,23872,0,-0,0,1,base,50
11153,784,0,-0,0,1,base,50
11641,1864,0,-0,0,1,base,50
11901,2107,0,-0,0,1,base,50
11794,3135,0,-0,0,1,base,50
11119,4399,0,-0,0,1,base,50
11489,5070,0,-0,0,1,base,50
11276,6175,0,-0,0,1,base,50
11135,7099,0,-0,0,1,base,50
11024,8218,0,-0,0,1,base,50
11327,9420,0,-0,0,1,base,50
11694,10612,0,-0,0,1,base,50
11488,11323,0,-0,0,1,base,50
11615,12193,0,-0,0,1,base,50
11177,13113,0,-0,0,1,base,50
11669,14139,0,-0,0,1,base,50
11223,15352,0,-0,0,1,base,50
11564,16648,0,-0,0,1,base,50
11592,17596,0,-0,0,1,base,50
11193,18913,0,-0,0,1,base,50
11737,19407,0,-0,0,1,base,50
11397,20577,0,-0,0,1,base,50
11119,21644,0,-0,0,1,base,50
11903,22364,0,-0,0,1,base,50
11499,23253,0,-0,0,1,base,50
12910,377,0,-0,0,1,base,50
12361,1713,0,-0,0,1,base,50
12372,2905,0,-0,0,1,base,50
12411,3589,0,-0,0,1,base,50
12305,4589,0,-0,0,1,base,50
12472,5104,0,-0,0,1,base,50
12889,6160,0,-0,0,1,base,50
12576,7677,0,-0,0,1,base,50
12469,8328,0,-0,0,1,base,50
12454,10000,0,-0,0,1,base,50
12012,10885,0,-0,0,1,base,50
12607,11481,0,-0,0,1,base,50
12638,12640,0,-0,0,1,base,50
12830,13977,0,-0,0,1,base,50
12515,14351,0,-0,0,1,base,50
12362,15911,0,-0,0,1,base,50
12480,16071,0,-0,0,1,base,50
12587,17115,0,-0,0,1,base,50
12347,18651,0,-0,0,1,base,50
12613,19536,0,-0,0,1,base,50
12830,20608,0,-0,0,1,base,50
12970,21811,0,-0,0,1,base,50
12264,22782,0,-0,0,1,base,50
12361,23945,0,-0,0,1,base,50
13619,418,0,-0,0,1,base,50
13175,1848,0,-0,0,1,base,50
13353,2016,0,-0,0,1,base,50
13803,3007,0,-0,0,1,base,50
13045,4030,0,-0,0,1,base,50
13645,5562,0,-0,0,1,base,50
13483,6935,0,-0,0,1,base,50
13470,7206,0,-0,0,1,base,50
13996,8110,0,-0,0,1,base,50
13050,9223,0,-0,0,1,base,50
13977,10418,0,-0,0,1,base,50
13357,11370,0,-0,0,1,base,50
13370,12756,0,-0,0,1,base,50
13638,13279,0,-0,0,1,base,50
13190,14816,0,-0,0,1,base,50
13562,15502,0,-0,0,1,base,50
13201,16977,0,-0,0,1,base,50
13529,17918,0,-0,0,1,base,50
13674,18639,0,-0,0,1,base,50
13024,19914,0,-0,0,1,base,50
13855,20076,0,-0,0,1,base,50
13082,21675,0,-0,0,1,base,50
13668,22193,0,-0,0,1,base,50
13991,23099,0,-0,0,1,base,50
14533,482,48,-0.177777,0,0.984071,bends,300
14311,1669,16,-0.103548,0,0.994625,bends,300
14414,2767,29,-0.138069,0,0.990423,bends,300
14719,3009,88,-0.239769,0,0.97083,bends,300
14307,4542,16,-0.102304,0,0.994753,bends,300
14279,5600,13,-0.092977,0,0.995668,bends,300
14027,6105,0,-0.009153,0,0.999958,bends,300
14480,7215,39,-0.160137,0,0.987095,bends,300
14196,8413,6,-0.065203,0,0.997872,bends,300
14557,9654,52,-0.185624,0,0.982621,bends,300
14561,10498,53,-0.186937,0,0.982372,bends,300
14407,11869,28,-0.135735,0,0.990745,bends,300
14804,12898,110,-0.267954,0,0.963432,bends,300
14876,13672,131,-0.291975,0,0.956426,bends,300
14188,14702,6,-0.062603,0,0.998039,bends,300
14266,15301,12,-0.088727,0,0.996056,bends,300
14377,16033,24,-0.125539,0,0.992089,bends,300
14412,17196,28,-0.137283,0,0.990532,bends,300
14219,18431,8,-0.073082,0,0.997326,bends,300
14705,19652,84,-0.235151,0,0.971959,bends,300
14296,20723,15,-0.098772,0,0.99511,bends,300
14382,21358,24,-0.127255,0,0.99187,bends,300
14384,22286,25,-0.128018,0,0.991772,bends,300
14145,23968,3,-0.048225,0,0.998836,bends,300
15442,656,369,-0.48065,0,0.876913,bends,300
15453,1501,376,-0.484462,0,0.874813,bends,300
15469,2007,385,-0.489831,0,0.871817,bends,300
14985,3535,166,-0.328485,0,0.944509,bends,300
15332,4012,312,-0.444067,0,0.895994,bends,300
15114,5305,215,-0.371364,0,0.928487,bends,300
15739,6837,555,-0.579542,0,0.814942,bends,300
14963,7389,159,-0.320949,0,0.947097,bends,300
15235,8137,266,-0.411541,0,0.911391,bends,300
15183,9990,243,-0.394276,0,0.918992,bends,300
15700,10270,528,-0.566555,0,0.824024,bends,300
15592,11130,457,-0.530698,0,0.847561,bends,300
15472,12086,386,-0.490566,0,0.871404,bends,300
15480,13598,390,-0.493195,0,0.869919,bends,300
15759,14578,570,-0.586235,0,0.810141,bends,300
15695,15242,525,-0.565133,0,0.825,bends,300
15466,16209,382,-0.488502,0,0.872563,bends,300
14989,17983,168,-0.329576,0,0.944129,bends,300
14951,18353,155,-0.317097,0,0.948393,bends,300
15206,19201,253,-0.401861,0,0.915701,bends,300
15652,20754,496,-0.550717,0,0.834692,bends,300
15263,21563,279,-0.42085,0,0.90713,bends,300
15631,22059,482,-0.543705,0,0.839276,bends,300
15491,23853,397,-0.496938,0,0.867786,bends,300
16191,524,950,-0.73018,0,0.683254,bends,300
15947,1168,718,-0.649053,0,0.760743,bends,300
15895,2357,674,-0.63175,0,0.775173,bends,300
15974,3780,741,-0.657914,0,0.753093,bends,300
15883,4126,665,-0.62771,0,0.778447,bends,300
16310,5453,1086,-0.770122,0,0.637897,bends,300
15849,6816,638,-0.616489,0,0.787363,bends,300
15794,7373,595,-0.59784,0,0.801615,bends,300
16057,8518,817,-0.685789,0,0.7278,bends,300
15940,9927,712,-0.646714,0,0.762733,bends,300
16175,10327,933,-0.724844,0,0.688913,bends,300
16211,11381,973,-0.73716,0,0.675718,bends,300
16161,12597,919,-0.720397,0,0.693562,bends,300
15946,13871,717,-0.648694,0,0.76105,bends,300
15834,14933,626,-0.611264,0,0.791427,bends,300
16070,15508,829,-0.689997,0,0.723812,bends,300
15844,16512,634,-0.614649,0,0.788801,bends,300
16007,17612,770,-0.668852,0,0.743396,bends,300
16242,18101,1006,-0.747259,0,0.664533,bends,300
15818,19896,614,-0.606109,0,0.795382,bends,300
15916,20678,692,-0.638737,0,0.769425,bends,300
16269,21782,1038,-0.756396,0,0.654114,bends,300
15768,22638,576,-0.589189,0,0.807995,bends,300
16337,23035,1118,-0.77887,0,0.627185,bends,300
16431,884,1242,-0.810348,0,0.585949,bends,300
16751,1706,1803,-0.917012,0,0.398859,bends,300
16778,2611,1868,-0.926117,0,0.377238,bends,300
16533,3160,1393,-0.844475,0,0.535594,bends,300
16435,4659,1248,-0.811771,0,0.583976,bends,300
16740,5992,1778,-0.913235,0,0.407433,bends,300
16556,6145,1429,-0.851852,0,0.523783,bends,300
16619,7941,1537,-0.873032,0,0.487663,bends,300
16551,8881,1422,-0.850484,0,0.526001,bends,300
16729,9768,1755,-0.909772,0,0.415109,bends,300
16489,10804,1326,-0.829793,0,0.558072,bends,300
16629,11742,1555,-0.876331,0,0.48171,bends,300
16453,12296,1274,-0.817809,0,0.57549,bends,300
16701,13273,1694,-0.900234,0,0.435406,bends,300
16689,14106,1670,-0.896429,0,0.443188,bends,300
16561,15634,1438,-0.853775,0,0.520641,bends,300
16596,16978,1496,-0.865301,0,0.501253,bends,300
16613,17305,1527,-0.871079,0,0.491143,bends,300
16629,18638,1556,-0.876495,0,0.481411,bends,300
16590,19979,1485,-0.863188,0,0.504883,bends,300
16533,20586,1393,-0.844333,0,0.535818,bends,300
16814,21269,1959,-0.937837,0,0.347076,bends,300
16550,22511,1419,-0.849853,0,0.527021,bends,300
16806,23849,1939,-0.935355,0,0.35371,bends,300
16997,713,2865,-0.998984,0,0.045067,bends,300
16875,1919,2143,-0.958339,0,0.285633,bends,300
16895,2015,2215,-0.965154,0,0.261683,bends,300
16964,3018,2536,-0.987967,0,0.154665,bends,300
16866,4193,2112,-0.955179,0,0.296029,bends,300
17000,5275,2984,-0.999986,0,0.005376,bends,300
16997,6942,2860,-0.998916,0,0.046551,bends,300
16911,7105,2274,-0.970308,0,0.241872,bends,300
16910,8639,2269,-0.969842,0,0.243736,bends,300
16986,9324,2709,-0.995277,0,0.09708,bends,300
16993,10071,2793,-0.997611,0,0.069082,bends,300
16860,11363,2095,-0.953393,0,0.301733,bends,300
16983,12846,2679,-0.994271,0,0.106889,bends,300
17000,13908,2950,-0.999862,0,0.016618,bends,300
17000,14612,2972,-0.999955,0,0.009434,bends,300
16953,15052,2470,-0.984249,0,0.176787,bends,300
16973,16916,2595,-0.990845,0,0.135006,bends,300
16993,17469,2800,-0.997771,0,0.066724,bends,300
16981,18771,2663,-0.993664,0,0.112393,bends,300
17000,19718,2995,-0.999998,0,0.001812,bends,300
16975,20959,2615,-0.991731,0,0.128333,bends,300
17000,21000,2971,-0.999952,0,0.009756,bends,300
17000,22293,2966,-0.999937,0,0.011212,bends,300
16854,23297,2074,-0.951176,0,0.308648,bends,300
17000,3,3129,-1,0,0,wall,50
17000,1373,3804,-1,0,0,wall,50
17000,2723,3113,-1,0,0,wall,50
17000,3346,3201,-1,0,0,wall,50
17000,4322,3407,-1,0,0,wall,50
17000,5192,3734,-1,0,0,wall,50
17000,6458,3812,-1,0,0,wall,50
17000,7330,3430,-1,0,0,wall,50
17000,8242,3918,-1,0,0,wall,50
17000,9261,3415,-1,0,0,wall,50
17000,10022,3122,-1,0,0,wall,50
17000,11814,3681,-1,0,0,wall,50
17000,12440,3317,-1,0,0,wall,50
17000,13054,3817,-1,0,0,wall,50
17000,14736,3274,-1,0,0,wall,50
17000,15249,3248,-1,0,0,wall,50
17000,16273,3530,-1,0,0,wall,50
17000,17052,3157,-1,0,0,wall,50
17000,18811,3984,-1,0,0,wall,50
17000,19117,3241,-1,0,0,wall,50
17000,20538,3520,-1,0,0,wall,50
17000,21384,3936,-1,0,0,wall,50
17000,22847,3131,-1,0,0,wall,50
17000,23244,3148,-1,0,0,wall,50
17000,870,4220,-1,0,0,wall,50
17000,1381,4965,-1,0,0,wall,50
17000,2704,4631,-1,0,0,wall,50
17000,3809,4453,-1,0,0,wall,50
17000,4734,4315,-1,0,0,wall,50
17000,5142,4165,-1,0,0,wall,50
17000,6178,4156,-1,0,0,wall,50
17000,7246,4963,-1,0,0,wall,50
17000,8013,4654,-1,0,0,wall,50
17000,9746,4869,-1,0,0,wall,50
17000,10988,4667,-1,0,0,wall,50
17000,11761,4032,-1,0,0,wall,50
17000,12943,4120,-1,0,0,wall,50
17000,13314,4009,-1,0,0,wall,50
17000,14472,4551,-1,0,0,wall,50
17000,15068,4799,-1,0,0,wall,50
17000,16017,4889,-1,0,0,wall,50
17000,17786,4954,-1,0,0,wall,50
17000,18055,4017,-1,0,0,wall,50
17000,19091,4119,-1,0,0,wall,50
17000,20216,4167,-1,0,0,wall,50
17000,21493,4523,-1,0,0,wall,50
17000,22986,4250,-1,0,0,wall,50
17000,23511,4594,-1,0,0,wall,50
17000,617,5830,-1,0,0,wall,50
17000,1830,5874,-1,0,0,wall,50
17000,2875,5358,-1,0,0,wall,50
17000,3022,5622,-1,0,0,wall,50
17000,4685,5332,-1,0,0,wall,50
17000,5701,5698,-1,0,0,wall,50
17000,6726,5773,-1,0,0,wall,50
17000,7257,5907,-1,0,0,wall,50
17000,8889,5906,-1,0,0,wall,50
17000,9229,5811,-1,0,0,wall,50
17000,10860,5602,-1,0,0,wall,50
17000,11214,5848,-1,0,0,wall,50
17000,12549,5041,-1,0,0,wall,50
17000,13523,5082,-1,0,0,wall,50
17000,14124,5120,-1,0,0,wall,50
17000,15621,5878,-1,0,0,wall,50
17000,16536,5063,-1,0,0,wall,50
17000,17451,5292,-1,0,0,wall,50
17000,18895,5755,-1,0,0,wall,50
17000,19011,5026,-1,0,0,wall,50
17000,20139,5918,-1,0,0,wall,50
17000,21634,5831,-1,0,0,wall,50
17000,22633,5582,-1,0,0,wall,50
17000,23843,5406,-1,0,0,wall,50
17000,280,6959,-1,0,0,wall,50
17000,1426,6241,-1,0,0,wall,50
17000,2552,6372,-1,0,0,wall,50
17000,3324,6939,-1,0,0,wall,50
17000,4275,6932,-1,0,0,wall,50
17000,5750,6371,-1,0,0,wall,50
17000,6904,6678,-1,0,0,wall,50
17000,7297,6615,-1,0,0,wall,50
17000,8251,6806,-1,0,0,wall,50
17000,9330,6021,-1,0,0,wall,50
17000,10014,6968,-1,0,0,wall,50
17000,11699,6859,-1,0,0,wall,50
17000,12613,6663,-1,0,0,wall,50
17000,13480,6201,-1,0,0,wall,50
17000,14835,6998,-1,0,0,wall,50
17000,15446,6424,-1,0,0,wall,50
17000,16364,6424,-1,0,0,wall,50
17000,17209,6371,-1,0,0,wall,50
17000,18027,6921,-1,0,0,wall,50
17000,19609,6148,-1,0,0,wall,50
17000,20685,6848,-1,0,0,wall,50
17000,21493,6141,-1,0,0,wall,50
17000,22869,6985,-1,0,0,wall,50
17000,23981,6232,-1,0,0,wall,50
17000,153,7996,-1,0,0,wall,50
17000,1198,7854,-1,0,0,wall,50
17000,2406,7044,-1,0,0,wall,50
17000,3722,7978,-1,0,0,wall,50
17000,4850,7182,-1,0,0,wall,50
17000,5788,7303,-1,0,0,wall,50
17000,6656,7543,-1,0,0,wall,50
17000,7641,7497,-1,0,0,wall,50
17000,8923,7601,-1,0,0,wall,50
17000,9847,7496,-1,0,0,wall,50
17000,10089,7513,-1,0,0,wall,50
17000,11875,7613,-1,0,0,wall,50
17000,12424,7426,-1,0,0,wall,50
17000,13258,7626,-1,0,0,wall,50
17000,14501,7223,-1,0,0,wall,50
17000,15463,7106,-1,0,0,wall,50
17000,16471,7444,-1,0,0,wall,50
17000,17558,7452,-1,0,0,wall,50
17000,18879,7778,-1,0,0,wall,50
17000,19677,7433,-1,0,0,wall,50
17000,20203,7284,-1,0,0,wall,50
17000,21285,7481,-1,0,0,wall,50
17000,22658,7310,-1,0,0,wall,50
17000,23170,7551,-1,0,0,wall,50
17000,993,8588,-1,0,0,wall,50
17000,1721,8248,-1,0,0,wall,50
17000,2713,8334,-1,0,0,wall,50
17000,3980,8923,-1,0,0,wall,50
17000,4282,8848,-1,0,0,wall,50
17000,5119,8848,-1,0,0,wall,50
17000,6669,8815,-1,0,0,wall,50
17000,7389,8973,-1,0,0,wall,50
17000,8481,8892,-1,0,0,wall,50
17000,9928,8085,-1,0,0,wall,50
17000,10644,8159,-1,0,0,wall,50
17000,11670,8687,-1,0,0,wall,50
17000,12947,8653,-1,0,0,wall,50
17000,13054,8682,-1,0,0,wall,50
17000,14947,8565,-1,0,0,wall,50
17000,15442,8804,-1,0,0,wall,50
17000,16752,8538,-1,0,0,wall,50
17000,17045,8788,-1,0,0,wall,50
17000,18393,8281,-1,0,0,wall,50
17000,19649,8014,-1,0,0,wall,50
17000,20276,8613,-1,0,0,wall,50
17000,21974,8594,-1,0,0,wall,50
17000,22193,8463,-1,0,0,wall,50
17000,23676,8456,-1,0,0,wall,50
17000,653,9171,-1,0,0,wall,50
17000,1009,9621,-1,0,0,wall,50
17000,2025,9500,-1,0,0,wall,50
17000,3233,9564,-1,0,0,wall,50
17000,4420,9118,-1,0,0,wall,50
17000,5043,9647,-1,0,0,wall,50
17000,6392,9782,-1,0,0,wall,50
17000,7554,9563,-1,0,0,wall,50
17000,8105,9490,-1,0,0,wall,50
17000,9281,9058,-1,0,0,wall,50
17000,10621,9996,-1,0,0,wall,50
17000,11595,9086,-1,0,0,wall,50
17000,12232,9516,-1,0,0,wall,50
17000,13919,9688,-1,0,0,wall,50
17000,14539,9977,-1,0,0,wall,50
17000,15906,9880,-1,0,0,wall,50
17000,16499,9300,-1,0,0,wall,50
17000,17776,9193,-1,0,0,wall,50
17000,18712,9909,-1,0,0,wall,50
17000,19772,9343,-1,0,0,wall,50
17000,20183,9394,-1,0,0,wall,50
17000,21249,9431,-1,0,0,wall,50
17000,22019,9951,-1,0,0,wall,50
17000,23424,9835,-1,0,0,wall,50
17000,840,10020,-1,0,0,wall,50
17000,1133,10369,-1,0,0,wall,50
17000,2476,10658,-1,0,0,wall,50
17000,3337,10449,-1,0,0,wall,50
17000,4887,10170,-1,0,0,wall,50
17000,5074,10106,-1,0,0,wall,50
17000,6692,10468,-1,0,0,wall,50
17000,7943,10357,-1,0,0,wall,50
17000,8566,10862,-1,0,0,wall,50
17000,9944,10881,-1,0,0,wall,50
17000,10253,10190,-1,0,0,wall,50
17000,11338,10942,-1,0,0,wall,50
17000,12760,10946,-1,0,0,wall,50
17000,13664,10653,-1,0,0,wall,50
17000,14844,10703,-1,0,0,wall,50
17000,15116,10624,-1,0,0,wall,50
17000,16134,10061,-1,0,0,wall,50
17000,17155,10760,-1,0,0,wall,50
17000,18302,10011,-1,0,0,wall,50
17000,19822,10266,-1,0,0,wall,50
17000,20002,10772,-1,0,0,wall,50
17000,21613,10378,-1,0,0,wall,50
17000,22956,10304,-1,0,0,wall,50
17000,23071,10829,-1,0,0,wall,50
