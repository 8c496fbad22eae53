time,plate,still,mixing
0:00:00,295.000000,295.000000,295.000000
0:05:00,270.293452,293.480360,294.961546
0:10:00,248.311746,289.615367,294.742177
0:15:00,228.654147,284.011828,294.223921
0:20:00,210.987815,277.142948,293.330517
0:25:00,195.035224,269.377059,292.017018
0:30:00,180.564060,260.999918,290.261736
0:35:00,167.379104,252.232173,288.060034
0:40:00,155.315683,243.243111,285.419531
0:45:00,144.234404,234.161534,282.356439
0:50:00,134.016906,225.084377,278.892752
0:55:00,124.562460,216.083548,275.054117
1:00:00,115.785254,207.211369,270.868225
1:05:00,107.612266,198.504919,266.363609
1:10:00,99.981638,189.989507,261.568764
1:15:00,92.841484,181.681471,256.511504
1:20:00,86.149109,173.590456,251.218518
1:25:00,79.870570,165.721301,245.715082
1:30:00,73.980546,158.075645,240.024885
1:35:00,68.462386,150.653322,234.169962
1:40:00,63.308089,143.453612,228.170710
1:45:00,58.517775,136.476354,222.045977
1:50:00,54.097954,129.722838,215.813211
1:55:00,50.057800,123.196326,209.488655
2:00:00,46.403092,116.901938,203.087536
4:00:00,3.640267,4.920798,196.996906
6:00:00,3.617497,4.852486,190.097632
8:00:00,3.595183,4.785546,183.336871
10:00:00,3.573303,4.719905,176.707296
12:00:00,3.551831,4.655489,0
