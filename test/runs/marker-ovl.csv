time,plate,mixing
0:00:00,295.000000,295.000000
0:30:00,269.096318,293.236646
1:00:00,247.251732,288.319455
1:30:00,228.615361,281.197955
2:00:00,212.530857,272.577737
2:30:00,198.490312,262.982938
3:00:00,186.099520,252.801709
3:30:00,175.051623,242.319903
4:00:00,165.107043,231.746295
4:30:00,156.078131,221.231598
5:00:00,147.817390,210.882851
5:30:00,140.208424,200.774336
6:00:00,133.158966,190.955867
6:30:00,126.595517,181.459103
7:00:00,120.459197,172.302344
7:30:00,114.702565,163.494187
8:00:00,109.287162,155.036316
8:30:00,104.181619,146.925637
9:00:00,99.360214,139.155926
9:30:00,94.801754,131.719115
10:00:00,90.488735,124.606306
10:30:00,86.406698,117.808609
11:00:00,82.543754,111.317848
11:30:00,78.890239,105.127181
12:00:00,75.438472,99.231681
12:30:00,72.182610,93.628877
13:00:00,69.118570,88.319256
13:30:00,66.244002,83.306684
14:00:00,63.558292,78.598671
14:30:00,61.062530,74.206326
15:00:00,58.759370,70.143822
15:30:00,56.652675,66.427129
16:00:00,54.746827,63.071875
16:30:00,53.045625,60.090362
17:00:00,51.550815,57.488168
17:30:00,50.260514,55.261124
18:00:00,49.167937,53.393624
18:30:00,48.260901,51.858974
19:00:00,47.522349,50.621740
19:30:00,46.931775,49.641397
20:00:00,46.467112,48.876209
20:30:00,46.106567,48.286461
21:00:00,45.830031,47.836600
21:30:00,45.619905,47.496260
22:00:00,45.461420,47.240433
22:30:00,45.342572,47.049088
23:00:00,45.253840,46.906515
23:30:00,45.187818,46.800589
24:00:00,45.138818,46.722060
24:30:00,45.102518,46.663934
25:00:00,45.075666,46.620964
25:30:00,45.055822,46.589223
26:00:00,45.041170,46.565793
26:30:00,45.030356,46.548506
27:00:00,45.022379,46.535757
27:30:00,45.016496,46.526356
28:00:00,45.012158,46.519425
28:30:00,45.008961,46.514316
29:00:00,45.006604,46.510550
29:30:00,45.004867,46.507775
30:00:00,45.003587,46.505730
30:30:00,45.002643,46.504222
31:00:00,45.001948,46.503112
31:30:00,45.001435,46.502293
32:00:00,45.001058,46.501690
32:30:00,45.000780,46.501245
33:00:00,45.000574,46.500918
33:30:00,45.000423,46.500676
34:00:00,45.000312,46.500498
34:30:00,45.000230,46.500367
35:00:00,45.000169,46.500271
35:30:00,45.000125,46.500200
36:00:00,45.000092,46.500147
36:30:00,45.000068,46.500108
37:00:00,45.000050,46.500080
37:30:00,45.000037,46.500059
38:00:00,45.000027,46.500043
38:30:00,45.000020,46.500032
39:00:00,45.000015,46.500024
39:30:00,45.000011,46.500017
40:00:00,45.000008,46.500013
40:30:00,45.000006,46.500009
41:00:00,45.000004,46.500007
41:30:00,45.000003,46.500005
42:00:00,45.000002,46.500004
42:30:00,OVL,46.500003
43:00:00,OVL,46.500002
43:30:00,OVL,46.500002
44:00:00,OVL,46.500001
44:30:00,OVL,46.500001
45:00:00,OVL,46.500001
45:30:00,OVL,46.500000
46:00:00,OVL,46.500000
46:30:00,OVL,46.500000
47:00:00,OVL,46.500000
47:30:00,OVL,46.500000
48:00:00,OVL,46.500000
