x_um,y_um,z_um
-14048,88669,-30281
-13139,88690,-30298
-13619,86929,-30309
-13357,86394,-30317
-13069,85126,-30329
-12949,84587,-30329
-12586,83397,-30350
-12596,81770,-30367
-12724,81189,-30355
-12101,80564,-30370
-11567,79887,-30397
-11765,78541,-30392
-11408,77007,-30413
-11436,76323,-30411
-11070,75917,-30426
-10965,74805,-30440
-10824,72940,-30453
-10954,72731,-30448
-10890,71102,-30469
-10540,70037,-30481
-14870,88684,-30280
-14261,87582,-30299
-14828,87299,-30294
-14354,85805,-30309
-13924,85053,-30325
-13711,83675,-30349
-13564,82780,-30345
-13237,81770,-30358
-13674,81106,-30349
-13094,79727,-30374
-13149,79142,-30374
-12509,78404,-30393
-12834,77492,-30398
-12848,76371,-30415
-12671,75345,-30424
-12473,73961,-30421
-11886,73241,-30435
-11846,72161,-30460
-11404,71610,-30460
-11301,69875,-30485
-15842,89238,-30271
-15749,87579,-30283
-15755,87105,-30288
-15443,86279,-30280
-15142,85099,-30308
-14445,83596,-30335
-14214,82979,-30341
-14825,82138,-30338
-13907,80639,-30350
-13971,79778,-30363
-13474,79211,-30383
-13385,77896,-30394
-13075,76649,-30391
-12883,75896,-30407
-12788,75379,-30416
-13412,74353,-30422
-12525,72952,-30445
-12663,72570,-30446
-13066,71374,-30454
-11920,70365,-30470
-16703,88409,-30262
-16105,87911,-30273
-15831,86831,-30296
-16331,85431,-30300
-16289,84407,-30303
-16085,83479,-30317
-15611,83035,-30339
-15607,81928,-30346
-14860,80910,-30349
-15503,80107,-30351
-14998,78911,-30367
-14799,78184,-30373
-15044,77008,-30386
-14494,75927,-30402
-13717,74908,-30408
-13751,74395,-30413
-13454,73326,-30436
-13260,71864,-30445
-13432,70465,-30462
-13676,69395,-30476
-17362,88595,-30273
-17181,87463,-30258
-17339,86208,-30292
-17344,85744,-30295
-16842,84543,-30301
-16341,84114,-30307
-16553,82985,-30323
-16667,81817,-30337
-15889,80999,-30337
-15839,79956,-30353
-15908,78678,-30364
-15495,77555,-30372
-15180,76327,-30381
-15777,75387,-30394
-15120,74708,-30409
-15171,74151,-30408
-14755,72728,-30426
-14423,72209,-30437
-14814,70848,-30439
-14265,69365,-30463
-18746,88509,-30262
-18926,87378,-30266
-17748,86252,-30276
-17721,85627,-30290
-18212,84153,-30298
-17265,83529,-30304
-17474,82442,-30316
-17084,81391,-30329
-16830,80729,-30333
-16839,79051,-30350
-16404,78296,-30357
-16377,77471,-30370
-16418,76559,-30373
-16613,75578,-30387
-15865,74972,-30401
-15524,73277,-30416
-15884,72087,-30420
-15923,72014,-30418
-15586,70294,-30439
-15524,69573,-30450
-19453,88214,-30253
-19747,87338,-30251
-19268,86195,-30264
-19460,84814,-30280
-19259,83802,-30288
-18564,83523,-30290
-18575,82478,-30315
-18269,81090,-30324
-18595,80112,-30324
-18407,79627,-30325
-17622,77834,-30359
-17343,77458,-30366
-17149,76813,-30374
-17635,74795,-30388
-17367,74701,-30385
-16829,73675,-30403
-16946,72183,-30415
-16571,71393,-30430
-16073,70448,-30433
-16687,69107,-30438
-20170,88028,-30251
-20651,87191,-30246
-20619,85974,-30252
-20267,85078,-30260
-20315,83670,-30288
-19837,83387,-30281
-19553,82539,-30297
-18967,77659,-30342
-18869,77133,-30355
-18973,76243,-30372
-18529,74973,-30381
-18338,73795,-30388
-17676,73130,-30396
-17669,72070,-30400
-18067,71017,-30425
-16972,70367,-30426
-17415,68849,-30434
-21648,87463,-30245
-20829,86463,-30254
-21416,85686,-30254
-21367,84397,-30275
-20413,83620,-30278
-19275,76559,-30351
-19139,76546,-30362
-19227,74668,-30369
-19238,73735,-30377
-18907,72859,-30387
-18657,72302,-30392
-18690,71524,-30399
-17974,69897,-30424
-17894,68900,-30440
-22837,87671,-30228
-22489,86328,-30247
-22615,85953,-30243
-21708,84847,-30256
-21847,83896,-30279
-20811,75946,-30343
-20377,74508,-30362
-20280,73918,-30375
-20343,73197,-30371
-19914,71954,-30392
-19559,70534,-30408
-19688,69722,-30406
-19101,69212,-30433
-23530,87724,-30214
-23053,86056,-30242
-22740,85237,-30243
-22909,84653,-30245
-21343,75799,-30349
-21606,74862,-30347
-21376,73482,-30359
-20768,72380,-30375
-20528,71351,-30401
-20994,70635,-30387
-20511,69252,-30414
-20423,68453,-30415
-24798,86786,-30209
-24503,85779,-30231
-23936,85225,-30234
-24180,84426,-30244
-22515,75714,-30332
-22601,74528,-30348
-21844,73394,-30368
-21594,72749,-30361
-22223,71848,-30373
-21259,70891,-30380
-21155,69675,-30396
-20994,68767,-30413
-25290,87406,-30218
-25458,86263,-30216
-24976,84894,-30233
-24604,84578,-30256
-25158,83175,-30251
-23347,75972,-30318
-23493,75185,-30328
-23192,73819,-30344
-23487,72898,-30349
-22862,72429,-30366
-22821,71792,-30370
-22073,69945,-30393
-21929,69014,-30398
-22302,67955,-30405
-26097,87197,-30203
-26685,86379,-30215
-25770,85178,-30225
-25698,84382,-30220
-26023,83365,-30244
-24884,76021,-30320
-24511,74713,-30321
-23870,74200,-30334
-23754,73587,-30346
-23541,72512,-30352
-23312,71534,-30363
-23389,70091,-30377
-23639,68746,-30383
-23395,68177,-30390
-27933,87018,-30186
-26847,85529,-30209
-27293,85052,-30213
-26858,84025,-30226
-26715,82903,-30240
-26445,81559,-30254
-26719,80734,-30257
-25897,76720,-30307
-25084,75956,-30311
-25141,75294,-30307
-25262,73800,-30324
-25116,72711,-30329
-25065,71976,-30341
-24195,70812,-30363
-24774,69631,-30366
-24517,69470,-30385
-23936,68486,-30386
-28575,86518,-30183
-27888,85206,-30209
-28503,84139,-30213
-27929,83842,-30221
-27412,82377,-30237
-27818,81845,-30238
-27792,80539,-30252
-27163,79790,-30261
-27286,78712,-30273
-27110,78066,-30278
-26952,76926,-30286
-26994,75962,-30286
-26196,74759,-30315
-26083,73776,-30328
-26489,73019,-30330
-26081,71576,-30351
-25963,70830,-30359
-25481,70003,-30358
-25342,69105,-30374
-24852,67951,-30384
-29136,86495,-30187
-29365,85601,-30183
-28744,84396,-30218
-29316,83668,-30215
-28826,82296,-30216
-28913,81241,-30236
-28254,80824,-30247
-28586,79657,-30247
-27501,78253,-30276
-27607,77785,-30290
-27562,76835,-30268
-27773,75695,-30299
-27307,74684,-30302
-27590,74026,-30309
-27147,72973,-30328
-26468,71595,-30339
-26610,71105,-30334
-26499,69247,-30357
-26454,68665,-30364
-26361,67239,-30375
-30110,86496,-30179
-30629,84753,-30183
-29744,84119,-30203
-30251,83128,-30210
-29919,82240,-30216
-29339,81642,-30217
-28917,80242,-30243
-28827,79288,-30259
-28934,78441,-30263
-29339,77400,-30267
-28679,76513,-30278
-28277,75726,-30291
-28313,74102,-30299
-27682,73068,-30324
-28238,72860,-30310
-28036,71527,-30318
-27726,70872,-30337
-27475,69475,-30352
-27559,68383,-30357
-27282,67260,-30371
-31211,86581,-30173
-31273,85448,-30178
-30734,84332,-30191
-30900,82989,-30198
-30776,81664,-30208
-30134,81152,-30224
-29926,80060,-30238
-30189,79536,-30240
-29801,78061,-30264
-29738,76768,-30270
-29553,76399,-30268
-29892,75054,-30278
-28885,74035,-30297
-28935,72845,-30304
-29055,71953,-30321
-29189,71214,-30312
-29169,70694,-30329
-28237,69018,-30342
-27765,68254,-30351
-28561,67055,-30368
-32818,86244,-30146
-32235,84791,-30160
-31992,84012,-30188
-32212,83218,-30189
-31230,81939,-30205
-31923,80563,-30211
-31553,80154,-30222
-31651,79380,-30239
-30700,77773,-30247
-31232,77055,-30252
-31123,76355,-30264
-30650,75467,-30271
-30097,74425,-30298
-29662,73267,-30297
-29997,72319,-30301
-30012,71533,-30304
-29624,70104,-30326
-29271,68758,-30341
-28910,68301,-30349
-29074,67312,-30358
-33827,85564,-30158
-33226,84788,-30164
-32886,83314,-30186
-33121,82565,-30178
-32330,81743,-30195
-32165,81004,-30204
-31826,79689,-30216
-32604,78605,-30223
-32097,78072,-30239
-31761,76899,-30249
-31602,76110,-30250
-31144,74686,-30272
-31680,73505,-30272
-31319,73359,-30287
-30690,71630,-30315
-31227,70816,-30306
-30632,69765,-30316
-30137,68811,-30328
-30056,67673,-30357
-30010,66852,-30360
-34407,85499,-30162
-34067,84120,-30164
-34275,83608,-30158
-33773,82196,-30178
-33880,81410,-30184
-34008,80917,-30201
-33391,79495,-30214
-33018,78202,-30222
-33449,77692,-30220
-32864,76398,-30243
-32839,75797,-30244
-32769,74808,-30252
-31899,73625,-30268
-32265,72806,-30295
-31842,71276,-30297
-32074,70810,-30303
-31975,69646,-30320
-31289,68674,-30333
-31445,67378,-30330
-31199,66638,-30336
-35325,85840,-30139
-35191,84772,-30137
-35455,83459,-30156
-34885,82168,-30183
-34274,81158,-30191
-34376,80889,-30197
-34416,79540,-30201
-34550,78458,-30216
-33638,78036,-30229
-33319,76595,-30247
-33896,75927,-30239
-33270,74588,-30271
-33570,73020,-30258
-33432,72366,-30271
-33035,71843,-30287
-32908,70908,-30290
-32315,69322,-30311
-32420,68394,-30325
-32223,67867,-30333
-32036,66586,-30342
-36013,84901,-30145
-36683,84442,-30136
-35672,82965,-30149
-36073,82474,-30164
-35763,81500,-30173
-35802,80123,-30188
-35356,79619,-30198
-35024,78346,-30203
-34858,77657,-30213
-34434,76188,-30233
-34951,74936,-30243
-34481,74057,-30248
-33934,73728,-30260
-34359,72850,-30263
-33440,71207,-30294
-33481,70788,-30304
-33389,69126,-30307
-32830,68168,-30326
-32999,67434,-30325
-33069,66863,-30315
-37820,85262,-30118
-37373,83612,-30134
-36840,82608,-30154
-36422,82491,-30163
-36676,81505,-30174
-36743,80019,-30173
-36602,79272,-30179
-35564,77827,-30210
-35651,77277,-30216
-35367,76139,-30222
-35594,75478,-30225
-34978,74430,-30245
-35569,73497,-30242
-34768,72151,-30265
-34963,70912,-30266
-34791,69881,-30282
-34123,68910,-30292
-33964,68738,-30310
-33750,67094,-30321
-33946,65896,-30332
-38686,84321,-30124
-38262,83991,-30134
-38360,82571,-30154
-37468,81895,-30150
-37214,81468,-30152
-37528,79685,-30180
-37567,78628,-30186
-36683,77784,-30199
-37352,76713,-30214
-36752,76191,-30210
-36110,74953,-30227
-36910,74315,-30232
-36461,72584,-30242
-35835,71732,-30255
-35563,71318,-30265
-35694,69692,-30285
-35627,69491,-30285
-35758,67963,-30305
-35495,67341,-30305
-34908,66570,-30327
-38984,84792,-30121
-38993,83552,-30133
-39292,82811,-30126
-39154,81496,-30150
-38489,81073,-30147
-38836,79518,-30163
-37758,78664,-30193
-37961,77881,-30195
-38203,77024,-30191
-37485,75813,-30200
-38017,75165,-30224
-37664,73568,-30227
-36853,72755,-30247
-37109,71646,-30237
-36921,71065,-30252
-36727,70161,-30265
-36477,69019,-30280
-35991,68266,-30286
-36023,67081,-30300
-36004,65711,-30314
-40020,84490,-30115
-39981,83814,-30115
-39485,82142,-30148
-40114,81146,-30138
-39309,80963,-30151
-39044,79843,-30163
-39238,79091,-30179
-38942,77436,-30195
-39261,76871,-30187
-38163,75435,-30208
-38445,74858,-30213
-38058,73957,-30222
-37996,72964,-30228
-37744,71729,-30246
-38179,70848,-30244
-37584,69761,-30259
-37781,68423,-30263
-37851,67998,-30277
-37479,66925,-30288
-37040,65751,-30311
-41356,84491,-30099
-40742,83902,-30108
-41258,81904,-30133
-40763,81785,-30137
-40890,80329,-30147
-40330,79273,-30160
-39922,78756,-30167
-40306,77149,-30187
-40351,76432,-30184
-40087,75000,-30196
-39455,74093,-30214
-39085,73977,-30219
-39540,72809,-30215
-38969,71290,-30244
-39047,70786,-30235
-39010,69957,-30258
-38467,68169,-30273
-38381,67773,-30278
-38578,66292,-30285
-38173,65177,-30303
-42652,84006,-30101
-42382,83112,-30108
-41686,82446,-30128
-41563,81709,-30125
-41677,80293,-30132
-41850,79601,-30142
-41527,78497,-30151
-40884,77496,-30172
-41273,76053,-30183
-40697,75608,-30196
-40078,74516,-30199
-40804,73295,-30222
-40260,71932,-30221
-39566,71607,-30236
-39773,70652,-30233
-39486,69224,-30260
-39066,68270,-30259
-39059,67294,-30282
-38741,66200,-30279
-38802,65130,-30290
-43667,83820,-30104
-42599,83211,-30094
-43316,81779,-30111
-42959,81005,-30121
-42890,79564,-30126
-42449,78949,-30141
-41874,78626,-30154
-41678,76921,-30171
-42128,75777,-30162
-42122,75513,-30178
-41064,74456,-30197
-40822,73147,-30196
-41492,71696,-30218
-40549,71085,-30224
-40933,70009,-30239
-40577,69484,-30236
-40755,67760,-30262
-40476,67159,-30269
-39676,66556,-30287
-39712,65569,-30284
-43897,83691,-30093
-44266,83110,-30097
-44341,82260,-30102
-44119,80692,-30124
-43693,80058,-30129
-43461,78480,-30144
-42938,78312,-30140
-43318,77111,-30148
-42430,76006,-30175
-42385,75281,-30177
-42329,74406,-30190
-42600,72855,-30190
-42310,72168,-30207
-42141,70503,-30226
-42348,70384,-30221
-41487,69473,-30234
-41377,67900,-30255
-41387,67191,-30254
-41517,65879,-30269
-41411,65084,-30271
-45403,84003,-30071
-45027,82499,-30094
-44559,81588,-30099
-44314,80781,-30120
-44605,79696,-30117
-44033,79075,-30129
-44000,77597,-30139
-43962,77047,-30151
-43676,75972,-30163
-43256,74746,-30189
-43457,73963,-30190
-42719,72480,-30189
-42727,72274,-30203
-42681,70582,-30214
-43146,69516,-30220
-42239,68579,-30237
-42021,68340,-30249
-41847,66898,-30257
-42137,65767,-30257
-42291,64597,-30280
-46472,83740,-30064
-46333,81991,-30078
-46224,81846,-30093
-45862,80449,-30100
-45558,79743,-30108
-45523,78187,-30125
-45434,77700,-30125
-45265,76933,-30135
-45046,76013,-30151
-44196,75072,-30156
-44507,73109,-30185
-44209,72491,-30193
-44119,71292,-30195
-44327,70263,-30203
-43654,70124,-30212
-43998,68838,-30221
-43590,67299,-30238
-42951,67078,-30247
-42916,65409,-30266
-43139,64203,-30275
-46915,83205,-30070
-47375,82358,-30073
-46946,81573,-30074
-47001,80327,-30097
-46425,79196,-30114
-46060,78086,-30117
-46091,77454,-30131
-46139,76190,-30139
-45913,75003,-30145
-45919,74461,-30155
-45503,73055,-30158
-44786,72374,-30181
-45122,71560,-30190
-44566,70759,-30200
-44910,69078,-30218
-44992,68180,-30219
-44701,67143,-30233
-43847,66416,-30242
-44356,65248,-30242
-43608,64418,-30271
-48048,83198,-30060
-48168,81915,-30068
-47415,81068,-30081
-47242,80524,-30093
-47699,78711,-30106
-46989,77971,-30111
-46791,77261,-30119
-46853,76655,-30133
-46682,75195,-30145
-46998,74580,-30145
-46286,73790,-30163
-45989,72561,-30162
-46301,70808,-30177
-45611,70378,-30189
-45740,69331,-30190
-45916,67818,-30210
-44930,67527,-30223
-45197,66219,-30237
-44996,65066,-30252
-44459,64510,-30259
-57680,76832,-27039
