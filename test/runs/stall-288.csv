time,plate
0:00:00,295.000000
0:20:00,292.884036
0:40:00,291.406643
1:00:00,290.375637
1:20:00,289.656406
1:40:00,289.154800
2:00:00,288.805034
2:20:00,288.561175
2:40:00,288.391171
3:00:00,288.272661
3:20:00,288.190052
3:40:00,288.132470
4:00:00,288.092333
4:20:00,288.064357
4:40:00,288.044857
5:00:00,288.031265
5:20:00,288.021792
5:40:00,288.015189
6:00:00,288.010587
6:20:00,288.007379
6:40:00,288.005143
7:00:00,288.003585
7:20:00,288.002499
7:40:00,288.001741
8:00:00,288.001214
8:20:00,288.000846
8:40:00,288.000590
9:00:00,288.000411
9:20:00,288.000286
9:40:00,288.000200
10:00:00,288.000139
10:20:00,288.000097
10:40:00,288.000068
11:00:00,288.000047
11:20:00,288.000033
11:40:00,288.000023
12:00:00,288.000016
