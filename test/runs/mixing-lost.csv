time,plate,still,mixing
0:00:00,295.000000,295.000000,295.000000
0:30:00,266.091932,291.684683,294.900059
1:00:00,241.643731,283.957065,294.307392
1:30:00,220.629029,273.994121,292.988068
2:00:00,202.333254,263.057914,290.871199
2:30:00,186.243710,251.868805,287.973891
3:00:00,171.981260,240.826075,284.357743
3:30:00,159.257282,230.139614,280.103896
4:00:00,147.846158,219.908792,275.299041
4:30:00,137.567389,210.169664,270.027847
5:00:00,128.273730,200.923099,264.369145
5:30:00,119.843118,192.151408,258.394260
6:00:00,112.173039,183.828047,252.166560
6:30:00,105.176463,175.923147,245.741651
7:00:00,98.778816,168.406566,239.167901
7:30:00,92.915658,161.249456,232.487097
8:00:00,87.530848,154.424973,225.735136
8:30:00,82.575063,147.908481,218.942690
9:00:00,78.004588,141.677492,212.135813
9:30:00,73.780331,135.711450,205.336487
10:00:00,69.867026,129.991465,198.563085
10:30:00,66.232611,124.500021,191.830782
11:00:00,62.847761,119.220722,185.151891
11:30:00,59.685559,114.138060,178.536149
12:00:00,56.721291,109.237243,171.990952
12:30:00,53.932315,104.504076,165.521548
13:00:00,51.297996,99.924880,159.131194
13:30:00,48.799651,95.486463,152.821278
14:00:00,46.420491,91.176097,146.591416
14:30:00,44.145527,86.981510,140.439513
15:00:00,41.961435,82.890855,134.361785
15:30:00,39.856373,78.892656,128.352744
16:00:00,37.819761,74.975693,122.405115
16:30:00,35.842020,71.128843,116.509680
17:00:00,33.914292,67.340831,110.655002
17:30:00,32.028123,63.599887,104.826993
18:00:00,30.175107,59.893276,99.008241
18:30:00,28.346465,56.206618,93.176973
19:00:00,26.532496,52.522899,87.305422
19:30:00,24.721788,48.820930,81.357200
20:00:00,22.899995,45.072831,75.282872
20:30:00,21.047714,41.239574,69.012037
21:00:00,19.136439,37.262410,62.437980
21:30:00,17.119844,33.044284,55.384326
22:00:00,14.911446,28.402171,47.519371
22:30:00,12.308806,22.905180,38.065017
23:00:00,8.509647,14.840676,
23:30:00,2.900000,2.950000,
24:00:00,2.900000,2.950000,
24:30:00,2.900000,2.950000,
25:00:00,2.900000,2.950000,
25:30:00,2.900000,2.950000,
26:00:00,2.900000,2.950000,
26:30:00,2.900000,2.950000,
27:00:00,2.900000,2.950000,
27:30:00,2.900000,2.950000,
28:00:00,2.900000,2.950000,
28:30:00,2.900000,2.950000,
29:00:00,2.900000,2.950000,
29:30:00,2.900000,2.950000,
30:00:00,2.900000,2.950000,
30:30:00,2.900000,2.950000,
31:00:00,2.900000,2.950000,
31:30:00,2.900000,2.950000,
32:00:00,2.900000,2.950000,
32:30:00,2.900000,2.950000,
33:00:00,2.900000,2.950000,
33:30:00,2.900000,2.950000,
34:00:00,2.900000,2.950000,
34:30:00,2.900000,2.950000,
35:00:00,2.900000,2.950000,
35:30:00,2.900000,2.950000,
36:00:00,2.900000,2.950000,
