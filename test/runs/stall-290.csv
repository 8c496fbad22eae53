time,plate
0:00:00,295.000000
0:20:00,293.488788
0:40:00,292.433800
1:00:00,291.697572
1:20:00,291.183927
1:40:00,290.825636
2:00:00,290.575744
2:20:00,290.401471
2:40:00,290.279941
3:00:00,290.195197
3:20:00,290.136104
3:40:00,290.094900
4:00:00,290.066170
4:20:00,290.046137
4:40:00,290.032169
5:00:00,290.022430
5:20:00,290.015639
5:40:00,290.010905
6:00:00,290.007603
6:20:00,290.005301
6:40:00,290.003696
7:00:00,290.002577
7:20:00,290.001797
7:40:00,290.001253
8:00:00,290.000874
8:20:00,290.000609
8:40:00,290.000425
9:00:00,290.000296
9:20:00,290.000206
9:40:00,290.000144
10:00:00,290.000100
10:20:00,290.000070
10:40:00,290.000049
11:00:00,290.000034
11:20:00,290.000024
11:40:00,290.000017
12:00:00,290.000012
