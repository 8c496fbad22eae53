time,plate,still,mixing
0:00:00,295.000000,295.000000,0
0:20:00,275.143314,293.460419,+0.000E+00
0:40:00,257.457363,289.528450,0
1:00:00,241.577173,284.035656,+0.000E+00
1:20:00,227.219527,277.562162,0
1:40:00,214.161778,270.511374,+0.000E+00
2:00:00,202.226549,263.162041,0
2:20:00,191.270608,255.704896,+0.000E+00
2:40:00,181.176739,248.268566,0
3:00:00,171.847758,240.937964,+0.000E+00
3:20:00,163.202091,233.767356,0
3:40:00,155.170471,226.789650,+0.000E+00
4:00:00,147.693464,220.022992,0
4:20:00,140.719589,213.475444,+0.000E+00
4:40:00,134.203881,207.148294,0
5:00:00,128.106782,201.038377,+0.000E+00
5:20:00,122.393265,195.139714,0
5:40:00,117.032148,189.444640,+0.000E+00
6:00:00,111.995531,183.944582,0
6:20:00,107.258346,178.630588,+0.000E+00
6:40:00,102.797977,173.493676,0
7:00:00,98.593945,168.525058,+0.000E+00
7:20:00,94.627638,163.716275,0
7:40:00,90.882078,159.059274,+0.000E+00
8:00:00,87.341720,154.546438,0
8:20:00,83.992277,150.170590,+0.000E+00
8:40:00,80.820566,145.924983,0
9:00:00,77.814371,141.803266,+0.000E+00
9:20:00,74.962328,137.799456,0
9:40:00,72.253821,133.907896,+0.000E+00
10:00:00,69.678901,130.123222,0
10:20:00,67.228207,126.440319,+0.000E+00
10:40:00,64.892915,122.854291,0
11:00:00,62.664691,119.360431,+0.000E+00
11:20:00,60.535653,115.954190,0
11:40:00,58.498353,112.631158,+0.000E+00
12:00:00,56.545754,109.387048,0
12:20:00,54.671224,106.217682,+0.000E+00
12:40:00,52.868526,103.118983,0
13:00:00,51.131816,100.086968,+0.000E+00
13:20:00,49.455633,97.117753,0
13:40:00,47.834896,94.207542,+0.000E+00
14:00:00,46.264888,91.352635,0
14:20:00,44.741247,88.549421,+0.000E+00
14:40:00,43.259944,85.794380,0
15:00:00,41.817261,83.084072,+0.000E+00
15:20:00,40.409764,80.415129,0
15:40:00,39.034275,77.784242,+0.000E+00
16:00:00,37.687832,75.188139,0
16:20:00,36.367663,72.623562,+0.000E+00
16:40:00,35.071139,70.087234,0
17:00:00,33.795741,67.575815,+0.000E+00
17:20:00,32.539013,65.085858,0
17:40:00,31.298517,62.613741,+0.000E+00
18:00:00,30.071782,60.155592,99.424433
18:20:00,28.856245,57.707190,95.555868
18:40:00,27.649181,55.263834,91.675829
19:00:00,26.447611,52.820177,87.775374
19:20:00,25.248192,50.369992,83.843774
19:40:00,24.047057,47.905852,79.867945
20:00:00,22.839594,45.418670,75.831632
20:20:00,21.620120,42.897008,71.714180
20:40:00,20.381383,40.326015,67.488636
21:00:00,19.113743,37.685699,63.118645
21:20:00,17.803786,34.947959,58.553126
21:40:00,16.431742,32.071080,53.716382
22:00:00,14.966221,28.988491,48.487885
22:20:00,13.351825,25.582321,42.654735
22:40:00,11.473006,21.606201,35.772909
23:00:00,8.995981,16.347609,26.560877
23:20:00,2.805599,3.210892,3.416846
23:40:00,2.800000,3.200000,3.400000
24:00:00,2.800000,3.200000,3.400000
24:20:00,2.800000,3.200000,3.400000
24:40:00,2.800000,3.200000,3.400000
25:00:00,2.800000,3.200000,3.400000
25:20:00,2.800000,3.200000,3.400000
25:40:00,2.800000,3.200000,3.400000
26:00:00,2.800000,3.200000,3.400000
26:20:00,2.800000,3.200000,3.400000
26:40:00,2.800000,3.200000,3.400000
27:00:00,2.800000,3.200000,3.400000
27:20:00,2.800000,3.200000,3.400000
27:40:00,2.800000,3.200000,3.400000
28:00:00,2.800000,3.200000,3.400000
28:20:00,2.800000,3.200000,3.400000
28:40:00,2.800000,3.200000,3.400000
29:00:00,2.800000,3.200000,3.400000
29:20:00,2.800000,3.200000,3.400000
29:40:00,2.800000,3.200000,3.400000
30:00:00,2.800000,3.200000,3.400000
30:20:00,2.800000,3.200000,3.400000
30:40:00,2.800000,3.200000,3.400000
31:00:00,2.800000,3.200000,3.400000
31:20:00,2.800000,3.200000,3.400000
31:40:00,2.800000,3.200000,3.400000
32:00:00,2.800000,3.200000,3.400000
32:20:00,2.800000,3.200000,3.400000
32:40:00,2.800000,3.200000,3.400000
33:00:00,2.800000,3.200000,3.400000
33:20:00,2.800000,3.200000,3.400000
33:40:00,2.800000,3.200000,3.400000
34:00:00,2.800000,3.200000,3.400000
34:20:00,2.800000,3.200000,3.400000
34:40:00,2.800000,3.200000,3.400000
35:00:00,2.800000,3.200000,3.400000
35:20:00,2.800000,3.200000,3.400000
35:40:00,2.800000,3.200000,3.400000
36:00:00,2.800000,3.200000,3.400000
