time,plate,still,mixing
0:00:00,295.000000,295.000000,295.000000
0:10:00,283.150205,290.893178,294.983250
0:20:00,272.313865,282.592451,294.888851
0:30:00,262.078415,273.163562,294.690592
0:40:00,252.294893,263.612673,294.383645
0:50:00,242.902815,254.262586,293.970094
1:00:00,233.871615,245.209434,293.454130
1:10:00,225.181082,236.474705,292.840471
1:20:00,216.814839,228.055717,292.133845
1:30:00,208.758173,219.942275,291.338831
1:40:00,200.997304,212.122131,290.459811
1:50:00,193.519134,204.582751,289.500964
2:00:00,186.311143,197.311865,288.466271
2:10:00,179.361349,190.297640,287.359521
2:20:00,172.658276,183.528712,286.184320
2:30:00,166.190936,176.994188,284.944101
2:40:00,159.948806,170.683637,283.642130
2:50:00,153.921817,164.587068,282.281514
3:00:00,148.100330,158.694925,280.865209
3:10:00,142.475133,152.998064,279.396028
3:20:00,137.037420,147.487748,277.876645
3:30:00,131.778790,142.155637,276.309604
3:40:00,126.691231,136.993778,274.697324
3:50:00,121.767125,131.994601,273.042106
4:00:00,116.999239,127.150921,271.346136
4:10:00,112.380734,122.455936,269.611496
4:20:00,107.905170,117.903238,267.840164
4:30:00,103.566520,113.486827,266.034024
4:40:00,99.359192,109.201127,264.194871
4:50:00,95.278059,105.041020,262.324415
5:00:00,91.318498,101.001883,260.424289
5:10:00,87.476448,97.079645,258.496059
5:20:00,83.748476,93.270853,256.541225
5:30:00,80.131871,89.572761,254.561236
5:40:00,76.624753,85.983446,252.557496
5:50:00,73.226212,82.501941,250.531376
6:00:00,69.936476,79.128406,248.484229
6:10:00,66.757097,75.864315,246.417401
6:20:00,63.691164,72.712677,244.332254
6:30:00,60.743512,69.678245,242.230181
6:40:00,57.920900,66.767711,240.112635
6:50:00,55.232107,63.989813,237.981149
7:00:00,52.687849,61.355274,235.837362
7:10:00,50.300430,58.876475,233.683047
7:20:00,48.082995,56.566728,231.520121
7:30:00,46.048318,54.439078,229.350658
7:40:00,44.207140,52.504644,227.176871
7:50:00,42.566279,50.770698,225.001081
8:00:00,41.126893,49.238880,222.825656
8:10:00,39.883410,47.904067,220.652937
8:20:00,38.823515,46.754302,218.485149
8:30:00,37.929285,45.771882,216.324328
8:40:00,37.179149,44.935323,214.172256
8:50:00,36.550147,44.221631,212.030430
9:00:00,36.019940,43.608352,209.900057
9:10:00,35.568245,43.075047,207.782072
9:20:00,35.177619,42.604106,205.677167
9:30:00,34.833689,42.180998,203.585831
9:40:00,34.525003,41.794133,201.508386
9:50:00,34.242681,41.434516,199.445024
10:00:00,33.979976,41.095308,197.395836
10:10:00,33.731851,40.771401,195.360838
10:20:00,33.494598,40.459030,193.339990
10:30:00,33.265515,40.155453,191.333209
10:40:00,33.042655,39.858686,189.340386
10:50:00,32.824621,39.567311,187.361386
11:00:00,32.610422,39.280315,185.396063
11:10:00,32.399354,38.996979,183.444258
11:20:00,32.190922,38.716793,181.505806
11:30:00,31.984775,38.439396,179.580534
11:40:00,31.780665,38.164530,177.668269
11:50:00,31.578415,37.892009,175.768832
12:00:00,31.377899,37.621697,173.882045
12:10:00,31.179022,37.353494,172.007728
12:20:00,30.981715,37.087321,170.145698
12:30:00,30.785921,36.823116,168.295773
12:40:00,30.591598,36.560829,166.457770
12:50:00,30.398708,36.300413,164.631506
13:00:00,30.207218,36.041831,162.816795
13:10:00,30.017099,35.785045,161.013453
13:20:00,29.828324,35.530020,159.221293
13:30:00,29.640865,35.276724,157.440129
13:40:00,29.454698,35.025124,155.669772
13:50:00,29.269798,34.775187,153.910034
14:00:00,29.086140,34.526883,152.160724
14:10:00,28.903700,34.280180,150.421652
14:20:00,28.722454,34.035046,148.692623
14:30:00,28.542378,33.791451,146.973445
14:40:00,28.363447,33.549362,145.263920
14:50:00,28.185638,33.308747,143.563852
15:00:00,28.008926,33.069576,141.873041
15:10:00,27.833287,32.831817,140.191284
15:20:00,27.658696,32.595436,138.518377
15:30:00,27.485129,32.360402,136.854115
15:40:00,27.312561,32.126683,135.198286
15:50:00,27.140967,31.894245,133.550680
16:00:00,26.970321,31.663055,131.911081
16:10:00,26.800599,31.433080,130.279271
16:20:00,26.631775,31.204285,128.655025
16:30:00,26.463822,30.976636,127.038119
16:40:00,26.296715,30.750099,125.428322
16:50:00,26.130426,30.524637,123.825399
17:00:00,25.964929,30.300215,122.229110
17:10:00,25.800196,30.076796,120.639209
17:20:00,25.636199,29.854343,119.055446
17:30:00,25.472910,29.632818,117.477564
17:40:00,25.310298,29.412181,115.905298
17:50:00,25.148335,29.192393,114.338380
18:00:00,24.986991,28.973413,112.776530
18:10:00,24.826233,28.755200,111.219462
18:20:00,24.666030,28.537710,109.666880
18:30:00,24.506349,28.320899,108.118480
18:40:00,24.347156,28.104721,106.573947
18:50:00,24.188416,27.889130,105.032954
19:00:00,24.030094,27.674077,103.495162
19:10:00,23.872151,27.459512,101.960219
19:20:00,23.714550,27.245382,100.427761
19:30:00,23.557249,27.031633,98.897404
19:40:00,23.400208,26.818209,97.368751
19:50:00,23.243383,26.605051,95.841386
20:00:00,23.086728,26.392097,94.314871
20:10:00,22.930196,26.179283,92.788748
20:20:00,22.773738,25.966542,91.262534
20:30:00,22.617299,25.753801,89.735722
20:40:00,22.460827,25.540986,88.207774
20:50:00,22.304261,25.328018,86.678120
21:00:00,22.147541,25.114813,85.146158
21:10:00,21.990602,24.901281,83.611244
21:20:00,21.833373,24.687328,82.072695
21:30:00,21.675780,24.472853,80.529778
21:40:00,21.517745,24.257748,78.981709
21:50:00,21.359182,24.041896,77.427646
22:00:00,21.199999,23.825172,75.866679
22:10:00,21.040099,23.607443,74.297827
22:20:00,20.879374,23.388561,72.720025
22:30:00,20.717709,23.168368,71.132117
22:40:00,20.554977,22.946692,69.532838
22:50:00,20.391041,22.723343,67.920807
23:00:00,20.225749,22.498115,66.294503
23:10:00,20.058934,22.270779,64.652249
23:20:00,19.890412,22.041082,62.992188
23:30:00,19.719981,21.808747,61.312302
23:40:00,19.547412,21.573460,59.610246
23:50:00,19.372447,21.334865,57.883421
24:00:00,19.194797,21.092569,56.128915
24:10:00,19.014136,20.846122,54.343419
24:20:00,18.830092,20.595013,52.523161
24:30:00,18.642239,20.338660,50.663863
24:40:00,18.450096,20.076398,48.760607
24:50:00,18.253091,19.807445,46.807609
25:00:00,18.050568,19.530900,44.798239
25:10:00,17.841766,19.245717,42.724817
25:20:00,17.625797,18.950683,40.578457
25:30:00,17.401638,18.644397,38.348969
25:40:00,17.168138,18.325299,36.025218
25:50:00,16.924064,17.991720,33.595472
26:00:00,16.668230,17.642102,31.049672
26:10:00,16.399969,17.275674,28.385208
26:20:00,16.120256,16.894090,25.620848
26:30:00,15.834403,16.505295,22.828738
26:40:00,15.557354,16.130922,20.191290
26:50:00,15.318814,15.812585,18.031842
27:00:00,15.151927,15.593956,16.633949
27:10:00,15.061909,15.478267,15.941224
27:20:00,15.022940,15.428855,15.659514
27:30:00,15.008132,15.410207,15.555955
27:40:00,15.002833,15.403552,15.519412
27:50:00,15.000980,15.401229,15.506709
28:00:00,15.000339,15.400425,15.502318
28:10:00,15.000117,15.400147,15.500800
