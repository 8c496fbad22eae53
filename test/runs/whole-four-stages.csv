time,4K plate,still,cold plate,mixing chamber
0:00:00,295.000000,295.000000,295.000000,295.000000
0:10:00,266.550296,293.187712,294.985137,295.007853
0:20:00,241.321724,288.508100,294.889628,295.014141
0:30:00,218.839458,281.798037,294.658372,295.015959
0:40:00,198.709071,273.695160,294.255729,295.009296
0:50:00,180.601352,264.683125,293.660580,294.989514
1:00:00,164.240271,255.126341,292.862533,294.951691
1:10:00,149.393457,245.296878,291.859006,294.890870
1:20:00,135.864722,235.395414,290.653006,294.802238
1:30:00,123.488295,225.567611,289.251427,294.681242
1:40:00,112.124585,215.916988,287.663767,294.523665
1:50:00,101.657392,206.515097,285.901169,294.325674
2:00:00,91.992689,197.409702,283.975710,294.083840
2:10:00,83.059221,188.631522,281.899896,293.795144
2:20:00,74.811358,180.200066,279.686325,293.456971
2:30:00,67.234408,172.129071,277.347491,293.067100
2:40:00,60.351387,164.431898,274.895732,292.623688
2:50:00,54.226378,157.126905,272.343306,292.125254
3:00:00,48.952426,150.241659,269.702581,291.570674
3:10:00,44.608609,143.813024,266.986290,290.959173
3:20:00,41.193321,137.879576,264.207676,290.290335
3:30:00,38.587555,132.467383,261.380359,289.564096
3:40:00,36.595774,127.577986,258.517868,288.780751
3:50:00,35.026104,123.187135,255.633008,287.940927
4:00:00,33.738312,119.252894,252.737352,287.045552
4:10:00,32.645574,115.725726,249.840984,286.095807
4:20:00,31.696934,112.555703,246.952458,285.093087
4:30:00,30.861131,109.696232,244.078893,284.038950
4:40:00,30.117012,107.105457,241.226123,282.935082
4:50:00,29.448867,104.746493,238.398858,281.783261
5:00:00,28.844319,102.587192,235.600840,280.585325
5:10:00,28.293317,100.599722,232.834982,279.343153
5:20:00,27.787584,98.760114,230.103497,278.058641
5:30:00,27.320256,97.047813,227.408006,276.733685
5:40:00,26.885618,95.445247,224.749636,275.370166
5:50:00,26.478902,93.937444,222.129104,273.969942
6:00:00,26.096125,92.511676,219.546787,272.534838
6:10:00,25.733958,91.157142,217.002786,271.066638
6:20:00,25.389613,89.864695,214.496973,269.567079
6:30:00,25.060756,88.626590,212.029040,268.037850
6:40:00,24.745433,87.436279,209.598534,266.480585
6:50:00,24.442002,86.288224,207.204888,264.896866
7:00:00,24.149084,85.177738,204.847448,263.288217
7:10:00,23.865521,84.100854,202.525491,261.656107
7:20:00,23.590335,83.054208,200.238248,260.001950
7:30:00,23.322698,82.034940,197.984913,258.327100
7:40:00,23.061912,81.040615,195.764659,256.632860
7:50:00,22.807381,80.069153,193.576647,254.920477
8:00:00,22.558595,79.118768,191.420032,253.191144
8:10:00,22.315120,78.187923,189.293970,251.446004
8:20:00,22.076578,77.275287,187.197623,249.686147
8:30:00,21.842643,76.379702,185.130165,247.912618
8:40:00,21.613031,75.500152,183.090782,246.126411
8:50:00,21.387493,74.635746,181.078674,244.328475
9:00:00,21.165807,73.785690,179.093061,242.519715
9:10:00,20.947777,72.949276,177.133178,240.700993
9:20:00,20.733227,72.125869,175.198282,238.873131
9:30:00,20.521998,71.314892,173.287648,237.036907
9:40:00,20.313945,70.515820,171.400571,235.193066
9:50:00,20.108937,69.728173,169.536366,233.342311
10:00:00,19.906851,68.951506,167.694368,231.485314
10:10:00,19.707576,68.185406,165.873930,229.622707
10:20:00,19.511005,67.429488,164.074426,227.755095
10:30:00,19.317041,66.683392,162.295247,225.883047
10:40:00,19.125593,65.946778,160.535805,224.007103
10:50:00,18.936571,65.219325,158.795525,222.127773
11:00:00,18.749895,64.500727,157.073853,220.245540
11:10:00,18.565486,63.790695,155.370250,218.360856
11:20:00,18.383269,63.088951,153.684192,216.474151
11:30:00,18.203172,62.395230,152.015173,214.585826
11:40:00,18.025128,61.709279,150.362699,212.696261
11:50:00,17.849071,61.030853,148.726292,210.805809
12:00:00,17.674937,60.359718,147.105485,208.914802
12:10:00,17.502667,59.695647,145.499828,207.023549
12:20:00,17.332202,59.038422,143.908878,205.132339
12:30:00,17.163485,58.387831,142.332210,203.241440
12:40:00,16.996461,57.743672,140.769404,201.351099
12:50:00,16.831079,57.105745,139.220056,199.461545
13:00:00,16.667287,56.473860,137.683769,197.572987
13:10:00,16.505036,55.847832,136.160156,195.685617
13:20:00,16.344278,55.227478,134.648841,193.799610
13:30:00,16.184965,54.612626,133.149454,191.915120
13:40:00,16.027054,54.003102,131.661636,190.032290
13:50:00,15.870499,53.398743,130.185033,188.151242
14:00:00,15.715258,52.799385,128.719300,186.272085
14:10:00,15.561289,52.204871,127.264098,184.394911
14:20:00,15.408552,51.615047,125.819093,182.519796
14:30:00,15.257005,51.029762,124.383961,180.646804
14:40:00,15.106612,50.448868,122.958378,178.775981
14:50:00,14.957332,49.872221,121.542028,176.907360
15:00:00,14.809130,49.299679,120.134599,175.040960
15:10:00,14.661967,48.731103,118.735782,173.176786
15:20:00,14.515809,48.166356,117.345274,171.314827
15:30:00,14.370619,47.605303,115.962771,169.455060
15:40:00,14.226363,47.047811,114.587975,167.597447
15:50:00,14.083006,46.493749,113.220588,165.741936
16:00:00,13.940514,45.942986,111.860316,163.888462
16:10:00,13.798854,45.395395,110.506864,162.036945
16:20:00,13.657991,44.850847,109.159938,160.187289
16:30:00,13.517892,44.309215,107.819244,158.339388
16:40:00,13.378525,43.770372,106.484488,156.493117
16:50:00,13.239856,43.234193,105.155376,154.648337
17:00:00,13.101852,42.700550,103.831609,152.804895
17:10:00,12.964480,42.169318,102.512890,150.962620
17:20:00,12.827707,41.640369,101.198917,149.121327
17:30:00,12.691499,41.113574,99.889383,147.280813
17:40:00,12.555823,40.588806,98.583980,145.440857
17:50:00,12.420644,40.065932,97.282393,143.601219
18:00:00,12.285929,39.544821,95.984301,141.761642
18:10:00,12.151642,39.025338,94.689377,139.921847
18:20:00,12.017747,38.507345,93.397285,138.081535
18:30:00,11.884208,37.990703,92.107682,136.240383
18:40:00,11.750987,37.475268,90.820214,134.398047
18:50:00,11.618047,36.960892,89.534517,132.554153
19:00:00,11.485347,36.447423,88.250212,130.708305
19:10:00,11.352848,35.934704,86.966910,128.860073
19:20:00,11.220506,35.422573,85.684202,127.009001
19:30:00,11.088277,34.910860,84.401666,125.154594
19:40:00,10.956117,34.399389,83.118858,123.296323
19:50:00,10.823978,33.887975,81.835312,121.433619
20:00:00,10.691808,33.376426,80.550541,119.565869
20:10:00,10.559556,32.864538,79.264027,117.692414
20:20:00,10.427166,32.352096,77.975227,115.812541
20:30:00,10.294580,31.838872,76.683559,113.925479
20:40:00,10.161733,31.324625,75.388407,112.030395
20:50:00,10.028561,30.809097,74.089112,110.126385
21:00:00,9.894991,30.292012,72.784967,108.212465
21:10:00,9.760947,29.773074,71.475211,106.287565
21:20:00,9.626346,29.251963,70.159024,104.350512
21:30:00,9.491099,28.728332,68.835514,102.400026
21:40:00,9.355109,28.201805,67.503712,100.434696
21:50:00,9.218268,27.671972,66.162559,98.452969
22:00:00,9.080462,27.138382,64.810892,96.453126
22:10:00,8.941561,26.600538,63.447427,94.433255
22:20:00,8.801424,26.057890,62.070744,92.391226
22:30:00,8.659892,25.509825,60.679255,90.324650
22:40:00,8.516789,24.955658,59.271187,88.230835
22:50:00,8.371914,24.394616,57.844536,86.106733
23:00:00,8.225042,23.825821,56.397030,83.948867
23:10:00,8.075913,23.248272,54.926071,81.753250
23:20:00,7.924230,22.660816,53.428666,79.515267
23:30:00,7.769652,22.062127,51.901370,77.229591
23:40:00,7.611768,21.450619,50.340077,74.889857
23:50:00,7.450096,20.824424,48.739932,72.488517
24:00:00,7.284060,20.181304,47.095122,70.016509
24:10:00,7.112954,19.518532,45.398562,67.462763
24:20:00,6.935908,18.832727,43.641467,64.813517
24:30:00,6.751824,18.119642,41.812794,62.051440
24:40:00,6.559287,17.373791,39.898288,59.154108
24:50:00,6.356408,16.587848,37.878907,56.091522
25:00:00,6.140599,15.751786,35.728572,52.822514
25:10:00,5.908150,14.851226,33.409896,49.287955
25:20:00,5.653419,13.864297,30.865990,45.397737
25:30:00,5.367091,12.754890,28.002927,41.002889
25:40:00,5.031888,11.456013,24.646404,35.826848
25:50:00,4.608263,9.814313,20.397296,29.237260
26:00:00,3.952763,7.273260,13.807102,18.965545
26:10:00,2.900000,3.200001,3.400001,3.700002
26:20:00,2.900000,3.200000,3.400000,3.700000
26:30:00,2.900000,3.200000,3.400000,3.700000
26:40:00,2.900000,3.200000,3.400000,3.700000
26:50:00,2.900000,3.200000,3.400000,3.700000
27:00:00,2.900000,3.200000,3.400000,3.700000
27:10:00,2.900000,3.200000,3.400000,3.700000
27:20:00,2.900000,3.200000,3.400000,3.700000
27:30:00,2.900000,3.200000,3.400000,3.700000
27:40:00,2.900000,3.200000,3.400000,3.700000
27:50:00,2.900000,3.200000,3.400000,3.700000
28:00:00,2.900000,3.200000,3.400000,3.700000
28:10:00,2.900000,3.200000,3.400000,3.700000
28:20:00,2.900000,3.200000,3.400000,3.700000
28:30:00,2.900000,3.200000,3.400000,3.700000
28:40:00,2.900000,3.200000,3.400000,3.700000
28:50:00,2.900000,3.200000,3.400000,3.700000
29:00:00,2.900000,3.200000,3.400000,3.700000
29:10:00,2.900000,3.200000,3.400000,3.700000
29:20:00,2.900000,3.200000,3.400000,3.700000
29:30:00,2.900000,3.200000,3.400000,3.700000
29:40:00,2.900000,3.200000,3.400000,3.700000
29:50:00,2.900000,3.200000,3.400000,3.700000
30:00:00,2.900000,3.200000,3.400000,3.700000
30:10:00,2.900000,3.200000,3.400000,3.700000
30:20:00,2.900000,3.200000,3.400000,3.700000
30:30:00,2.900000,3.200000,3.400000,3.700000
30:40:00,2.900000,3.200000,3.400000,3.700000
30:50:00,2.900000,3.200000,3.400000,3.700000
31:00:00,2.900000,3.200000,3.400000,3.700000
31:10:00,2.900000,3.200000,3.400000,3.700000
31:20:00,2.900000,3.200000,3.400000,3.700000
31:30:00,2.900000,3.200000,3.400000,3.700000
31:40:00,2.900000,3.200000,3.400000,3.700000
31:50:00,2.900000,3.200000,3.400000,3.700000
32:00:00,2.900000,3.200000,3.400000,3.700000
32:10:00,2.900000,3.200000,3.400000,3.700000
32:20:00,2.900000,3.200000,3.400000,3.700000
32:30:00,2.900000,3.200000,3.400000,3.700000
32:40:00,2.900000,3.200000,3.400000,3.700000
32:50:00,2.900000,3.200000,3.400000,3.700000
33:00:00,2.900000,3.200000,3.400000,3.700000
