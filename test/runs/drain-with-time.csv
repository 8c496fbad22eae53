time,plate,mixing
0:00:00,295.000000,295.000000
0:20:00,204.657074,294.537014
0:40:00,136.885717,293.329575
1:00:00,82.035926,291.553115
1:20:00,8.613730,289.245869
1:40:00,7.648289,286.532998
2:00:00,7.604142,283.840310
2:20:00,7.560323,281.167650
2:40:00,7.516829,278.514814
3:00:00,7.473656,275.881597
3:20:00,7.430803,273.267797
3:40:00,7.388264,270.673213
4:00:00,7.346037,268.097644
4:20:00,7.304119,265.540892
4:40:00,7.262506,263.002756
5:00:00,7.221196,260.483040
5:20:00,7.180184,257.981547
5:40:00,7.139467,255.498080
6:00:00,7.099043,253.032446
6:20:00,7.058909,250.584448
6:40:00,7.019060,248.153895
7:00:00,6.979494,245.740592
7:20:00,6.940208,243.344348
7:40:00,6.901199,240.964971
8:00:00,6.862463,238.602270
8:20:00,6.823997,236.256054
8:40:00,6.785799,233.926134
9:00:00,6.747865,231.612320
9:20:00,6.710192,229.314424
9:40:00,6.672776,227.032256
10:00:00,6.635616,224.765628
10:20:00,6.598707,222.514352
10:40:00,6.562047,220.278241
11:00:00,6.525632,218.057107
11:20:00,6.489460,215.850762
11:40:00,6.453528,213.659020
12:00:00,6.417831,211.481692
12:20:00,6.382369,209.318592
12:40:00,6.347136,207.169533
13:00:00,6.312130,205.034325
13:20:00,6.277349,202.912783
13:40:00,6.242788,200.804717
14:00:00,6.208446,198.709939
14:20:00,6.174318,196.628261
14:40:00,6.140402,194.559493
15:00:00,6.106694,192.503444
15:20:00,6.073192,190.459924
15:40:00,6.039892,188.428742
16:00:00,6.006792,186.409706
