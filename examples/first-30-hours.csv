time,4K plate,still,cold plate,mixing chamber
0:00:00,295.190,295.214,295.010,294.887
0:15:00,282.257,294.342,294.843,294.795
0:30:00,270.930,292.558,294.935,294.879
0:45:00,260.329,289.874,294.276,295.095
1:00:00,250.603,286.926,293.902,294.990
1:15:00,241.654,282.835,293.089,294.942
1:30:00,233.096,278.822,291.845,294.985
1:45:00,225.064,274.361,290.252,295.023
2:00:00,217.814,269.893,288.457,294.874
2:15:00,210.903,264.932,286.377,294.672
2:30:00,204.470,260.326,284.265,294.709
2:45:00,198.028,255.367,281.839,294.398
3:00:00,192.233,250.624,278.989,294.449
3:15:00,186.697,245.866,276.053,294.027
3:30:00,181.295,241.317,273.328,293.619
3:45:00,176.189,236.747,270.160,293.246
4:00:00,171.204,232.076,266.822,293.094
4:15:00,166.524,227.408,263.776,292.721
4:30:00,162.255,222.973,260.672,292.267
4:45:00,157.799,218.544,256.774,291.809
5:00:00,153.716,214.022,253.802,291.219
5:15:00,149.539,209.861,250.199,290.668
5:30:00,145.873,205.820,246.897,290.142
5:45:00,142.207,201.395,243.593,289.352
6:00:00,138.629,197.433,239.884,288.772
6:15:00,135.264,193.658,236.498,288.069
6:30:00,131.707,189.711,233.086,287.456
6:45:00,128.448,185.886,229.658,286.453
7:00:00,125.432,182.208,226.448,285.892
7:15:00,122.403,178.429,223.097,284.601
7:30:00,119.363,175.149,219.702,283.893
7:45:00,116.496,171.487,216.447,282.898
8:00:00,113.747,168.135,213.178,282.074
8:15:00,111.000,164.792,210.036,281.120
8:30:00,108.301,161.337,206.777,280.126
8:45:00,105.789,158.218,203.646,278.955
9:00:00,103.314,155.162,200.551,277.806
9:15:00,100.711,151.886,197.596,276.687
9:30:00,98.451,149.046,194.660,275.708
9:45:00,96.057,145.910,191.671,274.709
10:00:00,93.840,143.013,188.733,273.326
10:15:00,91.572,140.313,185.783,272.070
10:30:00,89.506,137.498,183.196,270.582
10:45:00,87.346,134.880,180.149,269.651
11:00:00,85.332,132.019,177.486,268.067
11:15:00,83.351,129.463,174.881,266.414
11:30:00,81.378,126.901,172.285,265.112
11:45:00,79.494,124.340,169.454,264.094
12:00:00,77.677,122.044,166.884,262.659
12:15:00,75.906,119.606,164.371,261.367
12:30:00,74.072,117.303,161.915,259.784
12:45:00,72.406,114.940,159.584,258.343
13:00:00,70.717,112.666,156.958,256.690
13:15:00,69.136,110.400,154.734,255.308
13:30:00,67.428,108.271,152.316,254.159
13:45:00,66.004,106.152,150.044,252.413
14:00:00,64.490,103.990,147.770,250.849
14:15:00,63.015,102.066,145.567,249.302
14:30:00,61.672,100.013,143.364,248.012
14:45:00,60.237,98.107,141.271,246.459
15:00:00,58.901,96.108,138.968,244.937
15:15:00,57.590,94.291,136.886,243.193
15:30:00,56.337,92.536,134.942,241.557
15:45:00,55.115,90.717,132.834,240.281
16:00:00,53.896,88.997,130.853,238.437
16:15:00,52.776,87.366,128.960,236.906
16:30:00,51.637,85.646,127.022,235.326
16:45:00,50.522,84.100,125.217,233.822
17:00:00,49.416,82.528,123.297,231.998
17:15:00,48.438,80.957,121.505,230.526
17:30:00,47.449,79.410,119.696,228.789
17:45:00,46.463,77.919,117.882,227.205
18:00:00,45.604,76.462,116.195,225.521
18:15:00,44.657,75.174,114.548,223.875
18:30:00,43.765,73.717,112.814,222.388
18:45:00,42.926,72.472,111.230,220.649
19:00:00,42.137,71.157,109.549,218.830
19:15:00,41.341,69.897,108.013,217.401
19:30:00,40.540,68.753,106.532,215.604
19:45:00,39.802,67.545,104.931,213.942
20:00:00,39.098,66.363,103.521,212.401
20:15:00,38.397,65.233,102.143,210.777
20:30:00,37.724,64.203,100.565,209.068
20:45:00,37.096,63.121,99.288,207.370
21:00:00,36.466,62.056,97.951,205.469
21:15:00,35.854,61.039,96.648,204.192
21:30:00,35.272,60.081,95.325,202.437
21:45:00,34.694,59.146,93.994,201.029
22:00:00,34.152,58.174,92.834,199.052
22:15:00,33.603,57.328,91.552,197.578
22:30:00,33.085,56.439,90.386,195.957
22:45:00,32.620,55.629,89.170,194.255
23:00:00,32.117,54.801,88.052,192.719
23:15:00,31.638,54.038,86.942,190.966
23:30:00,31.179,53.258,85.864,189.468
23:45:00,30.752,52.527,84.831,187.732
24:00:00,30.300,51.806,83.766,186.219
24:15:00,29.885,51.071,82.716,184.525
24:30:00,29.491,50.350,81.744,183.114
24:45:00,29.100,49.720,80.715,181.476
25:00:00,28.757,49.035,79.789,179.957
25:15:00,28.367,48.432,78.775,178.236
25:30:00,28.017,47.844,77.957,176.624
25:45:00,27.646,47.163,76.985,175.205
26:00:00,27.314,46.586,76.188,173.400
26:15:00,27.002,46.035,75.279,172.048
26:30:00,26.666,45.510,74.411,170.413
26:45:00,26.339,44.900,73.544,168.982
27:00:00,26.052,44.427,72.843,167.423
27:15:00,25.747,43.843,71.923,166.017
27:30:00,25.454,43.355,71.144,164.157
27:45:00,25.150,42.827,70.272,162.861
28:00:00,24.892,42.359,69.586,161.209
28:15:00,24.611,41.895,68.865,159.914
28:30:00,24.342,41.402,68.034,158.248
28:45:00,24.079,40.951,67.323,156.940
29:00:00,23.819,40.482,66.587,155.336
29:15:00,23.546,40.012,65.886,153.813
29:30:00,23.303,39.613,65.158,152.492
29:45:00,23.060,39.183,64.478,150.802
30:00:00,22.831,38.720,63.708,149.492
