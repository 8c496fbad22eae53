time,plate,still,mixing
0:00:00,295.000000,295.000000,295.000000
0:20:00,250.711834,285.962528,294.871138
0:40:00,222.464135,268.690313,291.393010
1:00:00,203.427281,250.806529,284.498875
1:20:00,190.024123,234.758983,275.173350
1:40:00,180.253501,221.056827,264.470383
2:00:00,172.924428,209.544686,253.232747
2:20:00,167.290195,199.890724,242.056440
2:40:00,162.863659,191.760945,231.329559
3:00:00,159.317733,184.871290,221.284515
3:20:00,156.428113,178.994734,212.044018
3:40:00,154.038332,173.953853,203.656494
4:00:00,152.037499,169.610374,196.121732
4:20:00,150.345702,165.855636,189.408829
4:40:00,148.904274,162.602987,183.468515
5:00:00,147.669236,159.782078,178.241499
5:20:00,146.606864,157.334733,173.664091
5:40:00,145.690679,155.211995,169.671920
6:00:00,144.899404,153.372060,166.202379
6:20:00,144.215575,151.778807,163.196155
6:40:00,143.624590,150.400769,160.598144
7:00:00,143.114053,149.210374,158.357921
7:20:00,142.673327,148.183400,156.429893
7:40:00,142.293206,147.298540,154.773245
8:00:00,141.965679,146.537060,153.351738
8:20:00,141.683761,145.882509,152.133416
8:40:00,141.441350,145.320468,151.090258
9:00:00,141.233115,144.838331,150.197816
9:20:00,141.054404,144.425099,149.434840
9:40:00,140.901164,144.071203,148.782925
10:00:00,140.769869,143.768333,148.226173
10:20:00,140.657456,143.509291,147.750885
10:40:00,140.561272,143.287854,147.345277
11:00:00,140.479021,143.098653,146.999232
11:20:00,140.408720,142.937062,146.704072
11:40:00,140.348660,142.799101,146.452363
12:00:00,140.297369,142.681351,146.237746
12:20:00,140.253581,142.580877,146.054779
12:40:00,140.216210,142.495166,145.898812
13:00:00,140.184324,142.422062,145.765875
13:20:00,140.157124,142.359722,145.652576
13:40:00,140.133925,142.306569,145.556021
14:00:00,140.114143,142.261254,145.473740
14:20:00,140.097276,142.222626,145.403626
14:40:00,140.082897,142.189701,145.343882
15:00:00,140.070640,142.161640,145.292977
15:20:00,140.060192,142.137725,145.249604
15:40:00,140.051288,142.117346,145.212650
16:00:00,140.043700,142.099979,145.181165
16:20:00,140.037233,142.085181,145.154341
16:40:00,140.031723,142.072573,145.131487
17:00:00,140.027028,142.061829,145.112017
17:20:00,140.023027,142.052676,145.095429
17:40:00,140.019618,142.044877,145.081298
18:00:00,140.016714,142.038232,145.069258
18:20:00,140.014239,142.032571,145.059002
18:40:00,140.012131,142.027748,145.050264
19:00:00,140.010335,142.023639,145.042820
19:20:00,140.008804,142.020139,145.036479
19:40:00,140.007501,142.017156,145.031076
20:00:00,140.006390,142.014616,145.026474
