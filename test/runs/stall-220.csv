time,plate
0:00:00,295.000000
0:20:00,272.223207
0:40:00,256.215197
1:00:00,245.027499
1:20:00,237.248116
1:40:00,231.861586
2:00:00,228.144377
2:20:00,225.585672
2:40:00,223.827704
3:00:00,222.621511
3:20:00,221.794696
3:40:00,221.228314
4:00:00,220.840513
4:20:00,220.575072
4:40:00,220.393423
5:00:00,220.269136
5:20:00,220.184104
5:40:00,220.125934
6:00:00,220.086142
6:20:00,220.058922
6:40:00,220.040303
7:00:00,220.027568
7:20:00,220.018856
7:40:00,220.012898
8:00:00,220.008822
8:20:00,220.006034
8:40:00,220.004127
9:00:00,220.002823
9:20:00,220.001931
9:40:00,220.001321
10:00:00,220.000903
10:20:00,220.000618
10:40:00,220.000423
11:00:00,220.000289
11:20:00,220.000198
11:40:00,220.000135
12:00:00,220.000093
