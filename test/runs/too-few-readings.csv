time,plate,still,mixing
0:00:00,295.000000,295.000000,0
0:30:00,266.054022,291.734544,0
1:00:00,241.577173,284.035656,0
1:30:00,220.540165,274.089077,0
2:00:00,202.226549,263.162041,0
2:30:00,186.122400,251.977972,0
3:00:00,171.847758,240.937964,0
3:30:00,159.113446,230.252973,0
4:00:00,147.693464,220.022992,0
4:30:00,137.407052,210.284435,0
5:00:00,128.106782,201.038377,0
5:30:00,119.670472,192.267250,0
6:00:00,111.995531,183.944582,0
6:30:00,104.994886,176.040552,0
7:00:00,98.593945,168.525058,0
7:30:00,92.728267,161.369289,0
8:00:00,87.341720,154.546438,225.941461
8:30:00,82.384990,148.031912,219.156602
9:00:00,77.814371,141.803266,212.357070
9:30:00,73.590769,135.839986,205.564921
10:00:00,69.678901,130.123222,198.798609
