"time"," 4K plate ","still",
0:00:00,295.000000,295.000000,295.000000
0:05:00,271.294898,293.600464,295.017708
0:10:00,250.162725,290.007333,294.849997
0:15:00,231.229101,284.774541,294.378029
0:20:00,214.182505,278.335945,293.525055
0:25:00,198.762731,271.030896,292.245954
0:30:00,184.751618,263.124116,290.519134
0:35:00,171.965557,254.821293,288.340259
0:40:00,160.249448,246.281389,285.717421
0:45:00,149.471807,237.626388,282.667432
0:50:00,139.520803,228.949041,279.212986
0:55:00,130.301057,220.319024,275.380493
1:00:00,121.731061,211.787854,271.198453
1:00:00,121.731061,211.787854,271.198453
1:05:00,113.741104,203.392806,266.696232
1:10:00,106.271636,195.160052,261.903160
1:15:00,99.271990,187.107175,256.847875
1:20:00,92.699416,179.245200,251.557863
1:25:00,86.518389,171.580251,246.059146
1:30:00,80.700149,164.114912,240.376090
1:35:00,75.222410,156.849372,234.531301
1:40:00,70.069164,149.782405,228.545598
1:45:00,65.230430,142.912223,222.438051
1:50:00,60.701721,136.237203,216.226062
1:55:00,56.482919,129.756474,209.925484
2:00:00,52.576212,123.470281,203.550772
2:05:00,48.982925,117.380024,197.115130
2:10:00,45.699565,111.487853,190.630637
2:15:00,42.714151,105.795794,184.108307

2:20:00,40.004430,100.304534,177.558063
2:25:00,37.539163,95.012196,170.988585
2:30:00,35.282228,89.913512,164.407062
2:35:00,33.197728,84.999635,157.818870
2:40:00,31.253915,80.258580,151.227228
2:45:00,29.424838,75.675999,144.632836
2:50:00,27.689998,71.235963,138.033513
2:55:00,26.033039,66.921522,131.423766
3:00:00,24.440359,62.714968,124.794229
3:05:00,22.900052,58.597819,118.130868
3:10:00,21.401164,54.550565,111.413774
3:15:00,19.933137,50.552177,104.615313
3:20:00,18.485279,46.579308,97.697161
3:25:00,17.046158,42.605011,90.605359
3:30:00,15.602711,38.596530,83.261633
3:35:00,14.138691,34.511087,75.546902
3:40:00,12.631336,30.286492,67.266561
3:45:00,11.042403,25.815595,58.065149
3:50:00,9.286457,20.855667,47.157189
3:55:00,7.051124,14.515055,31.921799
4:00:00,3.200031,3.600077,4.400121
4:05:00,3.200000,3.600000,4.400000
4:10:00,3.200000,3.600000,4.400000
4:15:00,3.200000,3.600000,4.400000
4:20:00,3.200000,3.600000,4.400000
4:25:00,3.200000,3.600000,4.400000
4:30:00,3.200000,3.600000,4.400000
4:35:00,3.200000,3.600000,4.400000
4:40:00,3.200000,3.600000,4.400000
4:45:00,3.200000,3.600000,4.400000
4:50:00,3.200000,3.600000,4.400000
4:55:00,3.200000,3.600000,4.400000
5:00:00,3.200000,3.600000,4.400000
5:05:00,3.200000,3.600000,4.400000
5:10:00,3.200000,3.600000,4.400000
5:15:00,3.200000,3.600000,4.400000
5:20:00,3.200000,3.600000,4.400000
5:25:00,3.200000,3.600000,4.400000
5:30:00,3.200000,3.600000,4.400000
5:35:00,3.200000,3.600000,4.400000
5:40:00,3.200000,3.600000,4.400000
5:45:00,3.200000,3.600000,4.400000
5:50:00,3.200000,3.600000,4.400000
5:55:00,3.200000,3.600000,4.400000
6:00:00,3.200000,3.600000,4.400000
6:05:00,3.200000,3.600000,4.400000
6:10:00,3.200000,3.600000,4.400000
6:15:00,3.200000,3.600000,4.400000
6:20:00,3.200000,3.600000,4.400000
6:25:00,3.200000,3.600000,4.400000
6:30:00,3.200000,3.600000,4.400000
6:35:00,3.200000,3.600000,4.400000
6:40:00,3.200000,3.600000,4.400000
6:45:00,3.200000,3.600000,4.400000
6:50:00,3.200000,3.600000,4.400000
6:55:00,3.200000,3.600000,4.400000
7:00:00,3.200000,3.600000,4.400000
7:05:00,3.200000,3.600000,4.400000
7:10:00,3.200000,3.600000,4.400000
7:15:00,3.200000,3.600000,4.400000
7:20:00,3.200000,3.600000,4.400000
7:25:00,3.200000,3.600000,4.400000
7:30:00,3.200000,3.600000,4.400000
7:35:00,3.200000,3.600000,4.400000
7:40:00,3.200000,3.600000,4.400000
7:45:00,3.200000,3.600000,4.400000
7:50:00,3.200000,3.600000,4.400000
7:55:00,3.200000,3.600000,4.400000
8:00:00,3.200000,3.600000,4.400000