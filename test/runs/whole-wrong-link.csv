time,4K plate,still,cold plate,mixing chamber
0:00:00,295.000000,295.000000,295.000000,295.000000
0:10:00,281.232494,294.448873,295.007465,295.014577
0:20:00,268.771692,292.959548,294.977548,295.027451
0:30:00,257.444523,290.735982,294.882982,295.035032
0:40:00,247.104639,287.943838,294.704261,295.032349
0:50:00,237.627973,284.717594,294.428007,295.013637
1:00:00,228.909072,281.166281,294.045651,294.972775
1:10:00,220.858069,277.378121,293.552381,294.903613
1:20:00,213.398164,273.424317,292.946281,294.800201
1:30:00,206.463536,269.362137,292.227659,294.656962
1:40:00,199.997605,265.237448,291.398491,294.468792
1:50:00,193.951580,261.086787,290.461994,294.231130
2:00:00,188.283249,256.939066,289.422273,293.939996
2:10:00,182.955969,252.816971,288.284052,293.591995
2:20:00,177.937815,248.738107,287.052454,293.184314
2:30:00,173.200872,244.715950,285.732837,292.714704
2:40:00,168.720640,240.760619,284.330657,292.181444
2:50:00,164.475530,236.879512,282.851375,291.583315
3:00:00,160.446448,233.077835,281.300375,290.919556
3:10:00,156.616432,229.359031,279.682910,290.189826
3:20:00,152.970361,225.725127,278.004062,289.394164
3:30:00,149.494698,222.177028,276.268713,288.532949
3:40:00,146.177275,218.714754,274.481525,287.606862
3:50:00,143.007114,215.337624,272.646928,286.616849
4:00:00,139.974275,212.044426,270.769119,285.564086
4:10:00,137.069719,208.833531,268.852057,284.449947
4:20:00,134.285203,205.703006,266.899465,283.275976
4:30:00,131.613183,202.650696,264.914841,282.043856
4:40:00,129.046732,199.674285,262.901456,280.755387
4:50:00,126.579470,196.771359,260.862372,279.412462
5:00:00,124.205507,193.939443,258.800444,278.017044
5:10:00,121.919387,191.176037,256.718333,276.571154
5:20:00,119.716049,188.478641,254.618514,275.076846
5:30:00,117.590782,185.844781,252.503288,273.536200
5:40:00,115.539198,183.272019,250.374792,271.951302
5:50:00,113.557199,180.757967,248.235006,270.324239
6:00:00,111.640952,178.300300,246.085765,268.657084
6:10:00,109.786867,175.896756,243.928766,266.951890
6:20:00,107.991575,173.545145,241.765581,265.210682
6:30:00,106.251916,171.243352,239.597657,263.435449
6:40:00,104.564917,168.989334,237.426334,261.628141
6:50:00,102.927782,166.781126,235.252843,259.790663
7:00:00,101.337878,164.616838,233.078319,257.924869
7:10:00,99.792725,162.494654,230.903806,256.032565
7:20:00,98.289984,160.412832,228.730260,254.115498
7:30:00,96.827450,158.369701,226.558561,252.175364
7:40:00,95.403041,156.363661,224.389513,250.213796
7:50:00,94.014793,154.393179,222.223849,248.232372
8:00:00,92.660851,152.456786,220.062240,246.232609
8:10:00,91.339462,150.553077,217.905296,244.215964
8:20:00,90.048972,148.680711,215.753571,242.183836
8:30:00,88.787817,146.838400,213.607564,240.137563
8:40:00,87.554519,145.024917,211.467729,238.078425
8:50:00,86.347682,143.239086,209.334472,236.007643
9:00:00,85.165987,141.479784,207.208156,233.926382
9:10:00,84.008185,139.745937,205.089106,231.835749
9:20:00,82.873098,138.036518,202.977609,229.736796
9:30:00,81.759610,136.350547,200.873915,227.630521
9:40:00,80.666669,134.687084,198.778246,225.517871
9:50:00,79.593278,133.045232,196.690789,223.399737
10:00:00,78.538494,131.424135,194.611706,221.276963
10:10:00,77.501427,129.822971,192.541130,219.150343
10:20:00,76.481235,128.240956,190.479171,217.020624
10:30:00,75.477120,126.677339,188.425914,214.888507
10:40:00,74.488329,125.131402,186.381423,212.754645
10:50:00,73.514149,123.602456,184.345740,210.619653
11:00:00,72.553904,122.089843,182.318890,208.484099
11:10:00,71.606956,120.592931,180.300876,206.348512
11:20:00,70.672699,119.111116,178.291688,204.213384
11:30:00,69.750562,117.643817,176.291296,202.079164
11:40:00,68.840000,116.190477,174.299656,199.946268
11:50:00,67.940499,114.750562,172.316708,197.815075
12:00:00,67.051571,113.323556,170.342381,195.685928
12:10:00,66.172753,111.908966,168.376587,193.559139
12:20:00,65.303605,110.506316,166.419227,191.434987
12:30:00,64.443708,109.115146,164.470190,189.313717
12:40:00,63.592665,107.735015,162.529350,187.195546
12:50:00,62.750097,106.365494,160.596573,185.080662
13:00:00,61.915644,105.006171,158.671712,182.969222
13:10:00,61.088962,103.656643,156.754609,180.861356
13:20:00,60.269721,102.316524,154.845095,178.757167
13:30:00,59.457608,100.985436,152.942991,176.656731
13:40:00,58.652320,99.663010,151.048106,174.560097
13:50:00,57.853568,98.348890,149.160240,172.467291
14:00:00,57.061075,97.042724,147.279181,170.378310
14:10:00,56.274572,95.744170,145.404706,168.293130
14:20:00,55.493802,94.452891,143.536581,166.211699
14:30:00,54.718512,93.168557,141.674563,164.133943
14:40:00,53.948461,91.890841,139.818394,162.059763
14:50:00,53.183411,90.619420,137.967806,159.989035
15:00:00,52.423133,89.353975,136.122519,157.921610
15:10:00,51.667400,88.094186,134.282238,155.857317
15:20:00,50.915990,86.839737,132.446656,153.795958
15:30:00,50.168685,85.590309,130.615451,151.737308
15:40:00,49.425268,84.345585,128.788288,149.681120
15:50:00,48.685525,83.105242,126.964812,147.627117
16:00:00,47.949242,81.868956,125.144654,145.574995
16:10:00,47.216205,80.636399,123.327427,143.524422
16:20:00,46.486197,79.407236,121.512721,141.475035
16:30:00,45.759003,78.181124,119.700108,139.426440
16:40:00,45.034402,76.957714,117.889137,137.378211
16:50:00,44.312170,75.736646,116.079329,135.329884
17:00:00,43.592077,74.517548,114.270183,133.280959
17:10:00,42.873890,73.300035,112.461165,131.230898
17:20:00,42.157364,72.083706,110.651709,129.179116
17:30:00,41.442250,70.868144,108.841216,127.124983
17:40:00,40.728285,69.652910,107.029046,125.067819
17:50:00,40.015198,68.437545,105.214517,123.006888
18:00:00,39.302700,67.221562,103.396900,120.941394
18:10:00,38.590491,66.004447,101.575412,118.870473
18:20:00,37.878251,64.785653,99.749214,116.793190
18:30:00,37.165640,63.564593,97.917397,114.708524
18:40:00,36.452295,62.340642,96.078983,112.615366
18:50:00,35.737827,61.113125,94.232909,110.512504
19:00:00,35.021816,59.881312,92.378017,108.398609
19:10:00,34.303811,58.644412,90.513044,106.272223
19:20:00,33.583316,57.401560,88.636606,104.131739
19:30:00,32.859793,56.151812,86.747178,101.975378
19:40:00,32.132650,54.894126,84.843076,99.801166
19:50:00,31.401233,53.627350,82.922428,97.606902
20:00:00,30.664817,52.350202,80.983146,95.390120
20:10:00,29.922592,51.061248,79.022888,93.148043
20:20:00,29.173645,49.758873,77.039010,90.877525
20:30:00,28.416947,48.441247,75.028508,88.574985
20:40:00,27.651323,47.106281,72.987949,86.236309
20:50:00,26.875421,45.751571,70.913372,83.856746
21:00:00,26.087676,44.374326,68.800179,81.430752
21:10:00,25.286255,42.971274,66.642968,78.951805
21:20:00,24.468986,41.538540,64.435337,76.412145
21:30:00,23.633269,40.071472,62.169597,73.802426
21:40:00,22.775940,38.564414,59.836391,71.111237
21:50:00,21.893093,37.010372,57.424143,68.324411
22:00:00,20.979805,35.400531,54.918260,65.424032
22:10:00,20.029736,33.723530,52.299934,62.386915
22:20:00,19.034492,31.964323,49.544245,59.182224
22:30:00,17.982574,30.102292,46.617053,55.767531
22:40:00,16.857538,28.107946,43.469526,52.081859
22:50:00,15.634490,25.936633,40.027736,48.032425
23:00:00,14.272646,23.515189,36.170581,43.466368
23:10:00,12.696833,20.708751,31.674907,38.100254
23:20:00,10.738082,17.214192,26.039450,31.293221
23:30:00,7.811243,11.982099,17.533256,20.822983
23:40:00,3.100006,3.600010,4.100014,4.300016
23:50:00,3.100000,3.600000,4.100000,4.300000
24:00:00,3.100000,3.600000,4.100000,4.300000
24:10:00,3.100000,3.600000,4.100000,4.300000
24:20:00,3.100000,3.600000,4.100000,4.300000
24:30:00,3.100000,3.600000,4.100000,4.300000
24:40:00,3.100000,3.600000,4.100000,4.300000
24:50:00,3.100000,3.600000,4.100000,4.300000
25:00:00,3.100000,3.600000,4.100000,4.300000
25:10:00,3.100000,3.600000,4.100000,4.300000
25:20:00,3.100000,3.600000,4.100000,4.300000
25:30:00,3.100000,3.600000,4.100000,4.300000
25:40:00,3.100000,3.600000,4.100000,4.300000
25:50:00,3.100000,3.600000,4.100000,4.300000
26:00:00,3.100000,3.600000,4.100000,4.300000
26:10:00,3.100000,3.600000,4.100000,4.300000
26:20:00,3.100000,3.600000,4.100000,4.300000
26:30:00,3.100000,3.600000,4.100000,4.300000
26:40:00,3.100000,3.600000,4.100000,4.300000
26:50:00,3.100000,3.600000,4.100000,4.300000
27:00:00,3.100000,3.600000,4.100000,4.300000
27:10:00,3.100000,3.600000,4.100000,4.300000
27:20:00,3.100000,3.600000,4.100000,4.300000
27:30:00,3.100000,3.600000,4.100000,4.300000
27:40:00,3.100000,3.600000,4.100000,4.300000
27:50:00,3.100000,3.600000,4.100000,4.300000
28:00:00,3.100000,3.600000,4.100000,4.300000
28:10:00,3.100000,3.600000,4.100000,4.300000
28:20:00,3.100000,3.600000,4.100000,4.300000
28:30:00,3.100000,3.600000,4.100000,4.300000
28:40:00,3.100000,3.600000,4.100000,4.300000
28:50:00,3.100000,3.600000,4.100000,4.300000
29:00:00,3.100000,3.600000,4.100000,4.300000
29:10:00,3.100000,3.600000,4.100000,4.300000
29:20:00,3.100000,3.600000,4.100000,4.300000
29:30:00,3.100000,3.600000,4.100000,4.300000
29:40:00,3.100000,3.600000,4.100000,4.300000
29:50:00,3.100000,3.600000,4.100000,4.300000
30:00:00,3.100000,3.600000,4.100000,4.300000
