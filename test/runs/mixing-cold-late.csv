time,plate,still,mixing
0:00:00,295.000000,295.000000,295.000000
0:05:00,270.293452,293.480360,294.961546
0:10:00,248.311746,289.615367,294.742177
0:15:00,228.654147,284.011828,294.223921
0:20:00,210.987815,277.142948,293.330517
0:25:00,195.035224,269.377059,292.017018
0:30:00,180.564060,260.999918,290.261736
0:35:00,167.379104,252.232173,288.060034
0:40:00,155.315683,243.243111,285.419531
0:45:00,144.234404,234.161534,282.356439
0:50:00,134.016906,225.084377,278.892752
0:55:00,124.562460,216.083548,275.054117
1:00:00,115.785254,207.211369,270.868225
1:05:00,107.612266,198.504919,266.363609
1:10:00,99.981638,189.989507,261.568764
1:15:00,92.841484,181.681471,256.511504
1:20:00,86.149109,173.590456,251.218518
1:25:00,79.870570,165.721301,245.715082
1:30:00,73.980546,158.075645,240.024885
1:35:00,68.462386,150.653322,234.169962
1:40:00,63.308089,143.453612,228.170710
1:45:00,58.517775,136.476354,222.045977
1:50:00,54.097954,129.722838,215.813211
1:55:00,50.057800,123.196326,209.488655
2:00:00,46.403092,116.901938,203.087536
4:00:00,3.640267,4.920798,196.996906
6:00:00,3.617497,4.852486,190.097632
8:00:00,3.595183,4.785546,183.336871
10:00:00,3.573303,4.719905,176.707296
12:00:00,3.551831,4.655489,170.201418
14:00:00,3.530741,4.592221,163.811526
16:00:00,3.510008,4.530022,157.529619
18:00:00,3.489604,4.468810,151.347326
20:00:00,3.469500,4.408496,145.255790
22:00:00,3.449664,4.348988,139.245543
24:00:00,3.430062,4.290183,133.306328
26:00:00,3.410657,4.231969,127.426886
28:00:00,3.391409,4.174224,121.594667
30:00:00,3.372269,4.116804,115.795391
32:00:00,3.353183,4.059547,110.012509
34:00:00,3.334087,4.002259,104.226424
36:00:00,3.314902,3.944703,98.413334
38:00:00,3.295529,3.886585,92.543505
40:00:00,3.275843,3.827526,86.578543
42:00:00,3.255672,3.767014,80.466896
44:00:00,3.234778,3.704331,74.135939
46:00:00,3.212801,3.638400,67.476869
48:00:00,3.189157,3.567468,60.312632
50:00:00,3.162772,3.488313,52.317899
52:00:00,3.131232,3.393693,42.760972
54:00:00,3.086063,3.258182,29.073298
56:00:00,3.000000,3.000000,3.000000
58:00:00,3.000000,3.000000,3.000000
60:00:00,3.000000,3.000000,3.000000
62:00:00,3.000000,3.000000,
