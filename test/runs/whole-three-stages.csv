time,4K plate,still,mixing chamber
0:00:00,295.000000,295.000000,295.000000
0:10:00,271.477532,291.473596,294.902355
0:20:00,252.238695,283.749115,294.336135
0:30:00,235.967372,274.398169,293.124162
0:40:00,221.887783,264.657581,291.244225
0:50:00,209.514420,255.100920,288.742341
1:00:00,198.522355,245.972283,285.690564
1:10:00,188.679107,237.354390,282.166903
1:20:00,179.808305,229.253363,278.246193
1:30:00,171.769891,221.641203,273.996383
1:40:00,164.448973,214.476766,269.477420
1:50:00,157.749254,207.715836,264.741335
2:00:00,151.588921,201.315729,259.832846
2:10:00,145.897887,195.237194,254.790133
2:20:00,140.615813,189.444996,249.645632
2:30:00,135.690598,183.907896,244.426786
2:40:00,131.077173,178.598373,239.156708
2:50:00,126.736514,173.492250,233.854777
3:00:00,122.634800,168.568305,228.537151
3:10:00,118.742703,163.807902,223.217211
3:20:00,115.034773,159.194656,217.905943
3:30:00,111.488910,154.714133,212.612267
3:40:00,108.085897,150.353586,207.343318
3:50:00,104.809006,146.101718,202.104685
4:00:00,101.643648,141.948481,196.900619
4:10:00,98.577067,137.884891,191.734200
4:20:00,95.598079,133.902868,186.607486
4:30:00,92.696839,129.995100,181.521631
4:40:00,89.864637,126.154911,176.476986
4:50:00,87.093726,122.376148,171.473179
5:00:00,84.377158,118.653083,166.509169
5:10:00,81.708652,114.980316,161.583298
5:20:00,79.082463,111.352685,156.693313
5:30:00,76.493274,107.765184,151.836376
5:40:00,73.936087,104.212878,147.009058
5:50:00,71.406130,100.690820,142.207311
6:00:00,68.898753,97.193958,137.426423
6:10:00,66.409337,93.717040,132.660937
6:20:00,63.933190,90.254501,127.904552
6:30:00,61.465433,86.800327,123.149967
6:40:00,59.000870,83.347896,118.388685
6:50:00,56.533832,79.889765,113.610731
7:00:00,54.057980,76.417403,108.804272
7:10:00,51.566040,72.920819,103.955078
7:20:00,49.049452,69.388049,99.045764
7:30:00,46.497859,65.804420,94.054668
7:40:00,43.898359,62.151442,88.954178
7:50:00,41.234340,58.405090,83.708100
8:00:00,38.483586,54.532990,78.267338
8:10:00,35.614975,50.489517,72.562377
8:20:00,32.582277,46.206578,66.489111
8:30:00,29.311177,41.574320,59.879244
8:40:00,25.667681,36.394232,52.428375
8:50:00,21.360398,30.234292,43.474298
9:00:00,15.454936,21.710732,30.900637
9:10:00,2.600000,3.100000,3.200000
9:20:00,2.600000,3.100000,3.200000
9:30:00,2.600000,3.100000,3.200000
9:40:00,2.600000,3.100000,3.200000
9:50:00,2.600000,3.100000,3.200000
10:00:00,2.600000,3.100000,3.200000
10:10:00,2.600000,3.100000,3.200000
10:20:00,2.600000,3.100000,3.200000
10:30:00,2.600000,3.100000,3.200000
10:40:00,2.600000,3.100000,3.200000
10:50:00,2.600000,3.100000,3.200000
11:00:00,2.600000,3.100000,3.200000
11:10:00,2.600000,3.100000,3.200000
11:20:00,2.600000,3.100000,3.200000
11:30:00,2.600000,3.100000,3.200000
11:40:00,2.600000,3.100000,3.200000
11:50:00,2.600000,3.100000,3.200000
12:00:00,2.600000,3.100000,3.200000
