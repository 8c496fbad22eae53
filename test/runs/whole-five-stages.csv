time,4K plate,magnet,still,cold plate,mixing chamber
0:00:00,295.000000,295.000000,295.000000,295.000000,295.000000
0:10:00,273.433607,294.481515,294.996288,295.004228,295.006608
0:20:00,254.145338,293.098437,294.930646,295.007640,295.013171
0:30:00,236.860846,291.037816,294.759723,295.008270,295.019663
0:40:00,221.343481,288.451422,294.454042,295.003375,295.026015
0:50:00,207.388745,285.462395,293.994906,294.989748,295.032113
1:00:00,194.819580,282.170593,293.371926,294.963946,295.037788
1:10:00,183.482358,278.656906,292.581051,294.922467,295.042817
1:20:00,173.243450,274.986759,291.623010,294.861880,295.046924
1:30:00,163.986294,271.212956,290.502069,294.778916,295.049782
1:40:00,155.608877,267.377995,289.225055,294.670532,295.051017
1:50:00,148.021561,263.515958,287.800590,294.533959,295.050216
2:00:00,141.145234,259.654048,286.238484,294.366720,295.046926
2:10:00,134.909712,255.813839,284.549275,294.166646,295.040667
2:20:00,129.252387,252.012295,282.743859,293.931880,295.030930
2:30:00,124.117087,248.262601,280.833216,293.660872,295.017189
2:40:00,119.453120,244.574837,278.828201,293.352364,294.998905
2:50:00,115.214498,240.956525,276.739383,293.005384,294.975525
3:00:00,111.359314,237.413084,274.576931,292.619223,294.946496
3:10:00,107.849248,233.948192,272.350531,292.193419,294.911261
3:20:00,104.649190,230.564095,270.069329,291.727738,294.869269
3:30:00,101.726954,227.261862,267.741897,291.222152,294.819973
3:40:00,99.053063,224.041595,265.376208,290.676824,294.762839
3:50:00,96.600583,220.902616,262.979637,290.092083,294.697344
4:00:00,94.344988,217.843616,260.558957,289.468407,294.622979
4:10:00,92.264039,214.862796,258.120356,288.806409,294.539255
4:20:00,90.337674,211.957980,255.669451,288.106812,294.445698
4:30:00,88.547887,209.126714,253.211314,287.370439,294.341857
4:40:00,86.878609,206.366352,250.750499,286.598198,294.227301
4:50:00,85.315574,203.674133,248.291066,285.791062,294.101622
5:00:00,83.846185,201.047234,245.836620,284.950064,293.964434
5:10:00,82.459368,198.482828,243.390335,284.076279,293.815374
5:20:00,81.145437,195.978122,240.954993,283.170817,293.654103
5:30:00,79.895947,193.530387,238.533013,282.234812,293.480305
5:40:00,78.703563,191.136984,236.126481,281.269414,293.293688
5:50:00,77.561933,188.795384,233.737183,280.275779,293.093983
6:00:00,76.465564,186.503175,231.366634,279.255069,292.880944
6:10:00,75.409718,184.258073,229.016104,278.208437,292.654346
6:20:00,74.390307,182.057922,226.686644,277.137030,292.413987
6:30:00,73.403810,179.900701,224.379111,276.041979,292.159687
6:40:00,72.447191,177.784511,222.094188,274.924400,291.891287
6:50:00,71.517831,175.707582,219.832407,273.785386,291.608645
7:00:00,70.613464,173.668259,217.594167,272.626009,291.311644
7:10:00,69.732133,171.665003,215.379747,271.447315,291.000179
7:20:00,68.872134,169.696376,213.189327,270.250325,290.674169
7:30:00,68.031987,167.761043,211.022998,269.036029,290.333546
7:40:00,67.210398,165.857757,208.880775,267.805392,289.978262
7:50:00,66.406232,163.985357,206.762607,266.559346,289.608281
8:00:00,65.618486,162.142759,204.668388,265.298796,289.223584
8:10:00,64.846278,160.328950,202.597965,264.024615,288.824167
8:20:00,64.088817,158.542982,200.551146,262.737648,288.410039
8:30:00,63.345402,156.783968,198.527704,261.438707,287.981221
8:40:00,62.615398,155.051073,196.527386,260.128577,287.537746
8:50:00,61.898233,153.343513,194.549917,258.808013,287.079660
9:00:00,61.193389,151.660546,192.595001,257.477742,286.607019
9:10:00,60.500391,150.001476,190.662333,256.138460,286.119889
9:20:00,59.818804,148.365639,188.751592,254.790840,285.618346
9:30:00,59.148227,146.752409,186.862450,253.435525,285.102475
9:40:00,58.488289,145.161190,184.994576,252.073132,284.572369
9:50:00,57.838643,143.591413,183.147631,250.704253,284.028129
10:00:00,57.198966,142.042537,181.321276,249.329455,283.469864
10:10:00,56.568955,140.514045,179.515173,247.949283,282.897689
10:20:00,55.948326,139.005441,177.728980,246.564255,282.311725
10:30:00,55.336809,137.516250,175.962362,245.174870,281.712101
10:40:00,54.734148,136.046016,174.214982,243.781603,281.098950
10:50:00,54.140101,134.594301,172.486510,242.384910,280.472408
11:00:00,53.554439,133.160682,170.776617,240.985226,279.832621
11:10:00,52.976940,131.744753,169.084980,239.582965,279.179733
11:20:00,52.407394,130.346122,167.411280,238.178524,278.513896
11:30:00,51.845600,128.964408,165.755202,236.772282,277.835265
11:40:00,51.291364,127.599246,164.116439,235.364599,277.143997
11:50:00,50.744500,126.250281,162.494688,233.955821,276.440251
12:00:00,50.204830,124.917170,160.889650,232.546274,275.724192
12:10:00,49.672182,123.599581,159.301033,231.136272,274.995984
12:20:00,49.146389,122.297190,157.728552,229.726112,274.255795
12:30:00,48.627291,121.009686,156.171926,228.316079,273.503793
12:40:00,48.114734,119.736765,154.630879,226.906440,272.740149
12:50:00,47.608568,118.478131,153.105144,225.497454,271.965034
13:00:00,47.108648,117.233501,151.594455,224.089364,271.178621
13:10:00,46.614835,116.002594,150.098556,222.682400,270.381083
13:20:00,46.126994,114.785141,148.617195,221.276785,269.572595
13:30:00,45.644992,113.580880,147.150123,219.872725,268.753331
13:40:00,45.168704,112.389556,145.697100,218.470420,267.923465
13:50:00,44.698006,111.210919,144.257890,217.070056,267.083172
14:00:00,44.232779,110.044729,142.832261,215.671812,266.232627
14:10:00,43.772907,108.890751,141.419989,214.275857,265.372005
14:20:00,43.318277,107.748756,140.020852,212.882348,264.501479
14:30:00,42.868781,106.618521,138.634634,211.491438,263.621222
14:40:00,42.424314,105.499830,137.261126,210.103267,262.731409
14:50:00,41.984772,104.392473,135.900121,208.717972,261.832209
15:00:00,41.550056,103.296245,134.551418,207.335677,260.923796
15:10:00,41.120070,102.210946,133.214821,205.956502,260.006339
15:20:00,40.694720,101.136382,131.890136,204.580560,259.080007
15:30:00,40.273915,100.072364,130.577178,203.207955,258.144969
15:40:00,39.857567,99.018709,129.275763,201.838788,257.201390
15:50:00,39.445589,97.975238,127.985713,200.473151,256.249436
16:00:00,39.037899,96.941777,126.706852,199.111131,255.289271
16:10:00,38.634416,95.918156,125.439011,197.752810,254.321057
16:20:00,38.235062,94.904211,124.182025,196.398264,253.344956
16:30:00,37.839760,93.899783,122.935730,195.047563,252.361126
16:40:00,37.448437,92.904715,121.699970,193.700773,251.369725
16:50:00,37.061022,91.918857,120.474590,192.357957,250.370908
17:00:00,36.677444,90.942062,119.259441,191.019171,249.364831
17:10:00,36.297637,89.974187,118.054377,189.684467,248.351644
17:20:00,35.921535,89.015095,116.859255,188.353895,247.331498
17:30:00,35.549075,88.064649,115.673938,187.027498,246.304541
17:40:00,35.180196,87.122721,114.498291,185.705318,245.270921
17:50:00,34.814839,86.189184,113.332184,184.387393,244.230781
18:00:00,34.452945,85.263916,112.175490,183.073756,243.184264
18:10:00,34.094460,84.346798,111.028085,181.764439,242.131510
18:20:00,33.739331,83.437715,109.889851,180.459469,241.072658
18:30:00,33.387504,82.536557,108.760671,179.158872,240.007843
18:40:00,33.038930,81.643216,107.640433,177.862670,238.937201
18:50:00,32.693560,80.757589,106.529030,176.570883,237.860863
19:00:00,32.351348,79.879577,105.426356,175.283528,236.778959
19:10:00,32.012249,79.009083,104.332311,174.000622,235.691617
19:20:00,31.676220,78.146015,103.246797,172.722176,234.598962
19:30:00,31.343218,77.290284,102.169720,171.448202,233.501119
19:40:00,31.013205,76.441806,101.100991,170.178709,232.398208
19:50:00,30.686141,75.600498,100.040523,168.913704,231.290349
20:00:00,30.361991,74.766282,98.988234,167.653193,230.177658
20:10:00,30.040718,73.939085,97.944045,166.397181,229.060251
20:20:00,29.722290,73.118835,96.907880,165.145670,227.938240
20:30:00,29.406674,72.305465,95.879668,163.898662,226.811736
20:40:00,29.093841,71.498911,94.859342,162.656157,225.680846
20:50:00,28.783761,70.699114,93.846838,161.418154,224.545678
21:00:00,28.476408,69.906017,92.842095,160.184652,223.406336
21:10:00,28.171755,69.119567,91.845058,158.955648,222.262920
21:20:00,27.869778,68.339714,90.855674,157.731138,221.115531
21:30:00,27.570456,67.566413,89.873895,156.511119,219.964267
21:40:00,27.273767,66.799621,88.899676,155.295586,218.809223
21:50:00,26.979691,66.039299,87.932976,154.084532,217.650492
22:00:00,26.688211,65.285413,86.973758,152.877954,216.488165
22:10:00,26.399309,64.537931,86.021991,151.675845,215.322333
22:20:00,26.112972,63.796825,85.077644,150.478199,214.153081
22:30:00,25.829185,63.062069,84.140694,149.285009,212.980496
22:40:00,25.547937,62.333645,83.211119,148.096269,211.804659
22:50:00,25.269217,61.611532,82.288902,146.911974,210.625653
23:00:00,24.993016,60.895719,81.374030,145.732116,209.443555
23:10:00,24.719326,60.186193,80.466495,144.556689,208.258444
23:20:00,24.448141,59.482949,79.566291,143.385689,207.070394
23:30:00,24.179464,58.785998,78.673437,142.219115,205.879478
23:40:00,23.913282,58.095322,77.787912,141.056957,204.685768
23:50:00,23.649595,57.410924,76.909727,139.899210,203.489333
24:00:00,23.388401,56.732810,76.038889,138.745870,202.290240
24:10:00,23.129701,56.060989,75.175412,137.596934,201.088555
24:20:00,22.873496,55.395472,74.319314,136.452399,199.884341
24:30:00,22.619792,54.736278,73.470621,135.312266,198.677661
24:40:00,22.368593,54.083430,72.629361,134.176534,197.468575
24:50:00,22.119901,53.436936,71.795549,133.045201,196.257140
25:00:00,21.873721,52.796817,70.969214,131.918266,195.043413
25:10:00,21.630059,52.163097,70.150386,130.795731,193.827449
25:20:00,21.388922,51.535800,69.339100,129.677598,192.609301
25:30:00,21.150320,50.914954,68.535392,128.563871,191.389019
25:40:00,20.914265,50.300598,67.739312,127.454558,190.166655
25:50:00,20.680762,49.692754,66.950891,126.349663,188.942257
26:00:00,20.449819,49.091446,66.170162,125.249189,187.715869
26:10:00,20.221445,48.496704,65.397166,124.153144,186.487538
26:20:00,19.995650,47.908558,64.631944,123.061537,185.257304
26:30:00,19.772443,47.327037,63.874535,121.974376,184.025211
26:40:00,19.551832,46.752168,63.124978,120.891671,182.791299
26:50:00,19.333833,46.183994,62.383330,119.813441,181.555607
27:00:00,19.118446,45.622524,61.649607,118.739689,180.318171
27:10:00,18.905679,45.067780,60.923842,117.670429,179.079025
27:20:00,18.695536,44.519781,60.206065,116.605674,177.838204
27:30:00,18.488024,43.978543,59.496303,115.545436,176.595739
27:40:00,18.283144,43.444080,58.794579,114.489731,175.351662
27:50:00,18.080901,42.916405,58.100916,113.438572,174.106002
28:00:00,17.881297,42.395527,57.415334,112.391980,172.858787
28:10:00,17.684324,41.881434,56.737826,111.349962,171.610043
28:20:00,17.489980,41.374117,56.068390,110.312532,170.359792
28:30:00,17.298257,40.873563,55.407021,109.279705,169.108059
28:40:00,17.109146,40.379753,54.753704,108.251492,167.854864
28:50:00,16.922636,39.892660,54.108416,107.227907,166.600226
29:00:00,16.738718,39.412263,53.471141,106.208966,165.344166
29:10:00,16.557371,38.938512,52.841829,105.194676,164.086699
29:20:00,16.378574,38.471354,52.220427,104.185043,162.827838
29:30:00,16.202304,38.010734,51.606878,103.180074,161.567595
29:40:00,16.028535,37.556587,51.001115,102.179774,160.305981
29:50:00,15.857240,37.108842,50.403063,101.184146,159.043004
30:00:00,15.688386,36.667420,49.812636,100.193191,157.778670
30:10:00,15.521945,36.232249,49.229758,99.206913,156.512989
30:20:00,15.357875,35.803221,48.654310,98.225303,155.245957
30:30:00,15.196135,35.380232,48.086176,97.248350,153.977575
30:40:00,15.036683,34.963176,47.525238,96.276043,152.707840
30:50:00,14.879475,34.551939,46.971368,95.308367,151.436746
31:00:00,14.724464,34.146402,46.424434,94.345305,150.164285
31:10:00,14.571603,33.746445,45.884297,93.386836,148.890449
31:20:00,14.420844,33.351942,45.350817,92.432939,147.615224
31:30:00,14.272130,32.962747,44.823824,91.483575,146.338591
31:40:00,14.125408,32.578727,44.303167,90.538712,145.060529
31:50:00,13.980624,32.199738,43.788679,89.598309,143.781014
32:00:00,13.837722,31.825640,43.280198,88.662324,142.500018
32:10:00,13.696647,31.456287,42.777555,87.730708,141.217510
32:20:00,13.557346,31.091543,42.280591,86.803413,139.933458
32:30:00,13.419759,30.731256,41.789127,85.880381,138.647822
32:40:00,13.283828,30.375275,41.302986,84.961543,137.360555
32:50:00,13.149498,30.023458,40.822000,84.046837,136.071606
33:00:00,13.016713,29.675656,40.345995,83.136187,134.780922
33:10:00,12.885417,29.331728,39.874800,82.229517,133.488445
33:20:00,12.755557,28.991534,39.408249,81.326746,132.194107
33:30:00,12.627081,28.654943,38.946187,80.427796,130.897848
33:40:00,12.499933,28.321806,38.488434,79.532566,129.599581
33:50:00,12.374060,27.991990,38.034827,78.640960,128.299225
34:00:00,12.249412,27.665362,37.585206,77.752877,126.996687
34:10:00,12.125940,27.341792,37.139415,76.868209,125.691871
34:20:00,12.003593,27.021154,36.697298,75.986846,124.384670
34:30:00,11.882326,26.703327,36.258707,75.108674,123.074975
34:40:00,11.762093,26.388193,35.823495,74.233573,121.762669
34:50:00,11.642846,26.075626,35.391506,73.361413,120.447612
35:00:00,11.524539,25.765507,34.962594,72.492059,119.129665
35:10:00,11.407129,25.457724,34.536616,71.625372,117.808677
35:20:00,11.290573,25.152166,34.113433,70.761212,116.484486
35:30:00,11.174828,24.848719,33.692902,69.899425,115.156919
35:40:00,11.059854,24.547282,33.274894,69.039864,113.825800
35:50:00,10.945609,24.247742,32.859264,68.182363,112.490926
36:00:00,10.832051,23.949990,32.445872,67.326748,111.152083
36:10:00,10.719138,23.653918,32.034580,66.472845,109.809044
36:20:00,10.606830,23.359423,31.625253,65.620468,108.461563
36:30:00,10.495086,23.066397,31.217750,64.769426,107.109384
36:40:00,10.383867,22.774734,30.811933,63.919516,105.752230
36:50:00,10.273133,22.484336,30.407673,63.070539,104.389813
37:00:00,10.162841,22.195085,30.004814,62.222266,103.021805
37:10:00,10.052947,21.906871,29.603210,61.374463,101.647863
37:20:00,9.943411,21.619584,29.202714,60.526889,100.267623
37:30:00,9.834188,21.333110,28.803175,59.679287,98.880686
37:40:00,9.725233,21.047334,28.404435,58.831388,97.486633
37:50:00,9.616504,20.762138,28.006337,57.982910,96.085015
38:00:00,9.507952,20.477401,27.608717,57.133556,94.675353
38:10:00,9.399527,20.192990,27.211393,56.282998,93.257098
38:20:00,9.291178,19.908770,26.814184,55.430896,91.829689
38:30:00,9.182853,19.624606,26.416902,54.576888,90.392510
38:40:00,9.074495,19.340350,26.019347,53.720585,88.944886
38:50:00,8.966048,19.055851,25.621309,52.861574,87.486102
39:00:00,8.857451,18.770953,25.222573,51.999415,86.015378
39:10:00,8.748637,18.485480,24.822897,51.133626,84.531859
39:20:00,8.639536,18.199247,24.422024,50.263684,83.034597
39:30:00,8.530074,17.912060,24.019685,49.389026,81.522569
39:40:00,8.420169,17.623708,23.615586,48.509037,79.994644
39:50:00,8.309737,17.333965,23.209412,47.623049,78.449588
40:00:00,8.198683,17.042584,22.800821,46.730331,76.886036
40:10:00,8.086909,16.749307,22.389448,45.830090,75.302508
40:20:00,7.974296,16.453826,21.974865,44.921415,73.697278
40:30:00,7.860723,16.155818,21.556620,44.003318,72.068475
40:40:00,7.746053,15.854925,21.134209,43.074694,70.413999
40:50:00,7.630130,15.550742,20.707063,42.134290,68.731451
41:00:00,7.512784,15.242817,20.274550,41.180707,67.018155
41:10:00,7.393821,14.930645,19.835956,40.212358,65.271076
41:20:00,7.273018,14.613637,19.390455,39.227407,63.486686
41:30:00,7.150117,14.291119,18.937097,38.223736,61.660917
41:40:00,7.024823,13.962314,18.474787,37.198890,59.789063
41:50:00,6.896787,13.626308,18.002238,36.149982,57.865595
42:00:00,6.765596,13.282018,17.517923,35.073577,55.883960
42:10:00,6.630754,12.928138,17.019999,33.965523,53.836267
42:20:00,6.491664,12.563103,16.506257,32.820833,51.713125
42:30:00,6.347577,12.184947,15.973927,31.633261,49.502823
42:40:00,6.197548,11.791187,15.419500,30.394876,47.190634
42:50:00,6.040366,11.378647,14.838494,29.095538,44.758011
43:00:00,5.874424,10.943106,14.224951,27.721765,42.180703
43:10:00,5.697522,10.478787,13.570714,26.255087,39.426253
43:20:00,5.506516,9.977433,12.864121,24.669104,36.449698
43:30:00,5.296681,9.426642,12.087662,22.924165,33.186671
43:40:00,5.060384,8.806366,11.213027,20.956204,29.539407
43:50:00,4.783968,8.080746,10.189589,18.650733,25.350931
44:00:00,4.438812,7.174615,8.911261,15.768333,20.347561
44:10:00,3.947315,5.884191,7.090716,11.663470,13.984508
44:20:00,3.082850,3.615981,3.899353,4.537588,5.036130
44:30:00,3.000002,3.400004,3.600006,3.900011,4.300013
44:40:00,3.000000,3.400000,3.600000,3.900000,4.300000
44:50:00,3.000000,3.400000,3.600000,3.900000,4.300000
45:00:00,3.000000,3.400000,3.600000,3.900000,4.300000
45:10:00,3.000000,3.400000,3.600000,3.900000,4.300000
45:20:00,3.000000,3.400000,3.600000,3.900000,4.300000
45:30:00,3.000000,3.400000,3.600000,3.900000,4.300000
45:40:00,3.000000,3.400000,3.600000,3.900000,4.300000
45:50:00,3.000000,3.400000,3.600000,3.900000,4.300000
46:00:00,3.000000,3.400000,3.600000,3.900000,4.300000
46:10:00,3.000000,3.400000,3.600000,3.900000,4.300000
46:20:00,3.000000,3.400000,3.600000,3.900000,4.300000
46:30:00,3.000000,3.400000,3.600000,3.900000,4.300000
46:40:00,3.000000,3.400000,3.600000,3.900000,4.300000
46:50:00,3.000000,3.400000,3.600000,3.900000,4.300000
47:00:00,3.000000,3.400000,3.600000,3.900000,4.300000
47:10:00,3.000000,3.400000,3.600000,3.900000,4.300000
47:20:00,3.000000,3.400000,3.600000,3.900000,4.300000
47:30:00,3.000000,3.400000,3.600000,3.900000,4.300000
47:40:00,3.000000,3.400000,3.600000,3.900000,4.300000
47:50:00,3.000000,3.400000,3.600000,3.900000,4.300000
48:00:00,3.000000,3.400000,3.600000,3.900000,4.300000
48:10:00,3.000000,3.400000,3.600000,3.900000,4.300000
48:20:00,3.000000,3.400000,3.600000,3.900000,4.300000
48:30:00,3.000000,3.400000,3.600000,3.900000,4.300000
48:40:00,3.000000,3.400000,3.600000,3.900000,4.300000
48:50:00,3.000000,3.400000,3.600000,3.900000,4.300000
49:00:00,3.000000,3.400000,3.600000,3.900000,4.300000
49:10:00,3.000000,3.400000,3.600000,3.900000,4.300000
49:20:00,3.000000,3.400000,3.600000,3.900000,4.300000
49:30:00,3.000000,3.400000,3.600000,3.900000,4.300000
49:40:00,3.000000,3.400000,3.600000,3.900000,4.300000
49:50:00,3.000000,3.400000,3.600000,3.900000,4.300000
50:00:00,3.000000,3.400000,3.600000,3.900000,4.300000
50:10:00,3.000000,3.400000,3.600000,3.900000,4.300000
50:20:00,3.000000,3.400000,3.600000,3.900000,4.300000
50:30:00,3.000000,3.400000,3.600000,3.900000,4.300000
50:40:00,3.000000,3.400000,3.600000,3.900000,4.300000
50:50:00,3.000000,3.400000,3.600000,3.900000,4.300000
51:00:00,3.000000,3.400000,3.600000,3.900000,4.300000
51:10:00,3.000000,3.400000,3.600000,3.900000,4.300000
51:20:00,3.000000,3.400000,3.600000,3.900000,4.300000
51:30:00,3.000000,3.400000,3.600000,3.900000,4.300000
51:40:00,3.000000,3.400000,3.600000,3.900000,4.300000
51:50:00,3.000000,3.400000,3.600000,3.900000,4.300000
52:00:00,3.000000,3.400000,3.600000,3.900000,4.300000
52:10:00,3.000000,3.400000,3.600000,3.900000,4.300000
52:20:00,3.000000,3.400000,3.600000,3.900000,4.300000
52:30:00,3.000000,3.400000,3.600000,3.900000,4.300000
52:40:00,3.000000,3.400000,3.600000,3.900000,4.300000
52:50:00,3.000000,3.400000,3.600000,3.900000,4.300000
53:00:00,3.000000,3.400000,3.600000,3.900000,4.300000
53:10:00,3.000000,3.400000,3.600000,3.900000,4.300000
53:20:00,3.000000,3.400000,3.600000,3.900000,4.300000
53:30:00,3.000000,3.400000,3.600000,3.900000,4.300000
53:40:00,3.000000,3.400000,3.600000,3.900000,4.300000
53:50:00,3.000000,3.400000,3.600000,3.900000,4.300000
54:00:00,3.000000,3.400000,3.600000,3.900000,4.300000
54:10:00,3.000000,3.400000,3.600000,3.900000,4.300000
54:20:00,3.000000,3.400000,3.600000,3.900000,4.300000
54:30:00,3.000000,3.400000,3.600000,3.900000,4.300000
54:40:00,3.000000,3.400000,3.600000,3.900000,4.300000
54:50:00,3.000000,3.400000,3.600000,3.900000,4.300000
55:00:00,3.000000,3.400000,3.600000,3.900000,4.300000
55:10:00,3.000000,3.400000,3.600000,3.900000,4.300000
55:20:00,3.000000,3.400000,3.600000,3.900000,4.300000
55:30:00,3.000000,3.400000,3.600000,3.900000,4.300000
55:40:00,3.000000,3.400000,3.600000,3.900000,4.300000
55:50:00,3.000000,3.400000,3.600000,3.900000,4.300000
56:00:00,3.000000,3.400000,3.600000,3.900000,4.300000
