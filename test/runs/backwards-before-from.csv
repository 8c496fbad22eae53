time,plate,still,mixing
0:00:00,295.000000,295.000000,0
0:30:00,295.000000,295.000000,0
0:29:59,295.000000,295.000000,0
1:30:00,295.000000,295.000000,0
2:00:00,295.000000,295.000000,295.000000
2:30:00,266.054022,291.734544,294.915396
3:00:00,241.577173,284.035656,294.340037
3:30:00,220.540165,274.089077,293.038440
4:00:00,202.226549,263.162041,290.938884
4:30:00,186.122400,251.977972,288.058059
5:00:00,171.847758,240.937964,284.457381
5:30:00,159.113446,230.252973,280.217944
6:00:00,147.693464,220.022992,275.426463
6:30:00,137.407052,210.284435,270.167670
7:00:00,128.106782,201.038377,264.520473
7:30:00,119.670472,192.267250,258.556285
8:00:00,111.995531,183.944582,252.338558
8:30:00,104.994886,176.040552,245.922986
9:00:00,98.593945,168.525058,239.358015
9:30:00,92.728267,161.369289,232.685515
10:00:00,87.341720,154.546438,225.941461
10:30:00,82.384990,148.031912,219.156602
11:00:00,77.814371,141.803266,212.357070
11:30:00,73.590769,135.839986,205.564921
12:00:00,69.678901,130.123222,198.798609
