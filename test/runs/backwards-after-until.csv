time,plate,still,mixing
0:00:00,295.000000,295.000000,295.000000
0:30:00,266.054022,291.734544,294.915396
1:00:00,241.577173,284.035656,294.340037
1:30:00,220.540165,274.089077,293.038440
2:00:00,202.226549,263.162041,290.938884
2:30:00,186.122400,251.977972,288.058059
3:00:00,171.847758,240.937964,284.457381
3:30:00,159.113446,230.252973,280.217944
4:00:00,147.693464,220.022992,275.426463
4:30:00,137.407052,210.284435,270.167670
5:00:00,128.106782,201.038377,264.520473
5:30:00,119.670472,192.267250,258.556285
6:00:00,111.995531,183.944582,252.338558
6:30:00,104.994886,176.040552,245.922986
7:00:00,98.593945,168.525058,239.358015
7:30:00,92.728267,161.369289,232.685515
8:00:00,87.341720,154.546438,225.941461
8:30:00,82.384990,148.031912,219.156602
9:00:00,77.814371,141.803266,212.357070
9:30:00,73.590769,135.839986,205.564921
10:00:00,69.678901,130.123222,198.798609
10:30:00,66.046668,124.635494,192.073389
11:00:00,62.664691,119.360431,185.401653
11:30:00,59.505985,114.282543,178.793223
12:00:00,56.545754,109.387048,172.255577
12:30:00,53.761270,104.659750,165.794051
13:00:00,51.131816,100.086968,159.411989
13:30:00,48.638637,95.655505,153.110877
14:00:00,46.264888,91.352635,146.890432
14:30:00,43.995542,87.166096,140.748671
15:00:00,41.817261,83.084072,134.681944
15:30:00,39.718208,79.095133,128.684915
16:00:00,37.687832,75.188139,122.750501
16:30:00,35.716605,71.352074,116.869720
17:00:00,33.795741,67.575815,111.031438
17:30:00,31.916889,63.847805,105.221967
18:00:00,30.071782,60.155592,99.424433
18:30:00,28.251833,56.485198,93.617805
19:00:00,26.447611,52.820177,87.775374
19:30:00,24.648107,49.140188,81.862318
20:00:00,22.839594,45.418670,75.831632
20:30:00,21.003694,41.618780,69.616924
21:00:00,19.113743,37.685699,63.118645
21:30:00,17.127122,33.530293,56.174786
22:00:00,14.966221,28.988491,48.487885
22:30:00,12.457319,23.690791,39.390435
23:00:00,8.995981,16.347609,26.560877
23:30:00,2.800000,3.200000,3.400000
24:00:00,2.800000,3.200000,3.400000
24:30:00,2.800000,3.200000,3.400000
25:00:00,2.800000,3.200000,3.400000
25:30:00,2.800000,3.200000,3.400000
26:00:00,2.800000,3.200000,3.400000
26:30:00,2.800000,3.200000,3.400000
27:00:00,2.800000,3.200000,3.400000
27:30:00,2.800000,3.200000,3.400000
28:00:00,2.800000,3.200000,3.400000
28:30:00,2.800000,3.200000,3.400000
29:00:00,2.800000,3.200000,3.400000
29:30:00,2.800000,3.200000,3.400000
30:00:00,2.800000,3.200000,3.400000
30:30:00,2.800000,3.200000,3.400000
31:00:00,2.800000,3.200000,3.400000
31:30:00,2.800000,3.200000,3.400000
32:00:00,2.800000,3.200000,3.400000
32:30:00,2.800000,3.200000,3.400000
33:00:00,2.800000,3.200000,3.400000
33:30:00,2.800000,3.200000,3.400000
34:00:00,2.800000,3.200000,3.400000
34:30:00,2.800000,3.200000,3.400000
35:00:00,2.800000,3.200000,3.400000
35:30:00,2.800000,3.200000,3.400000
36:00:00,2.800000,3.200000,3.400000
37:00:00,3.05,0.85,0.012
38:00:00,3.05,0.85,0.012
37:59:59,3.05,0.85,0.012
39:00:00,3.05,0.85,0.012
