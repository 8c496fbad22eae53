time,plate,still,mixing
0:00:00,295.000000,295.000000,295.000000
0:05:00,268.311316,292.730028,296.431603
0:10:00,244.760043,288.014321,297.494980
0:15:00,223.861589,281.526100,298.068192
0:20:00,205.216950,273.782056,298.080138
0:25:00,188.496196,265.177861,297.496731
0:30:00,173.425371,256.015275,296.310471
0:35:00,159.776057,246.523063,294.532586
0:40:00,147.357057,236.873240,292.187115
0:45:00,136.007771,227.193735,289.306486
0:50:00,125.592927,217.578302,285.928222
0:55:00,115.998422,208.094285,282.092505
1:00:00,107.128073,198.788731,277.840404
1:05:00,98.901157,189.693211,273.212595
1:10:00,91.250627,180.827664,268.248481
1:15:00,84.121941,172.203490,262.985590
1:20:00,77.472441,163.826099,257.459224
1:25:00,71.271180,155.697074,251.702271
1:30:00,65.498989,147.816089,245.745188
1:35:00,60.148303,140.182629,239.616097
1:40:00,55.221912,132.797522,233.340998
1:45:00,50.729338,125.664103,226.944074
1:50:00,46.679758,118.788651,220.448035
1:55:00,43.071893,112.179655,213.874436
2:00:00,39.884520,105.845699,207.243879
2:05:00,37.073520,99.792429,200.575988
2:10:00,34.578811,94.019864,193.889156
2:15:00,32.337479,88.521298,187.200138
2:20:00,30.295198,83.284180,180.523639
2:25:00,28.410907,78.292196,173.872033
2:30:00,26.655577,73.527519,167.255251
2:35:00,25.008694,68.972519,160.680812
2:40:00,23.455175,64.610846,154.153950
2:45:00,21.983507,60.428096,147.677788
2:50:00,20.584792,56.412264,141.253527
2:55:00,19.252288,52.554126,134.880659
3:00:00,17.981166,48.847573,128.557187
3:05:00,16.768346,45.289831,122.279873
3:10:00,15.612312,41.881374,116.044503
3:15:00,14.512756,38.625224,109.846136
3:20:00,13.469916,35.525250,103.679290
3:25:00,12.483536,32.583255,97.537928
3:30:00,11.551567,29.795271,91.415089
3:35:00,10.669114,27.148521,85.302067
3:40:00,9.828313,24.621100,79.187260
3:45:00,9.019460,22.185333,73.055158
3:50:00,8.232849,19.813210,66.886362
3:55:00,7.460296,17.480954,60.660040
4:00:00,6.696165,15.172186,54.361891
4:05:00,5.939366,12.884075,48.006169
4:10:00,5.199538,10.646165,41.694488
4:15:00,4.512126,8.566083,35.753083
4:20:00,3.956377,6.884064,30.900294
4:25:00,3.616063,5.853992,27.907903
4:30:00,3.469284,5.409713,26.612479
4:35:00,3.420320,5.261506,26.179699
4:40:00,3.405781,5.217498,26.051128
4:45:00,3.401630,5.204933,26.014414
4:50:00,3.400458,5.201387,26.004053
4:55:00,3.400129,5.200390,26.001139
5:00:00,3.400036,5.200109,26.000320
5:05:00,3.400010,5.200031,26.000090
5:10:00,3.400003,5.200009,26.000025
5:15:00,3.400001,5.200002,26.000007
5:20:00,3.400000,5.200001,26.000002
5:25:00,3.400000,5.200000,26.000001
5:30:00,3.400000,5.200000,26.000000
5:35:00,3.400000,5.200000,26.000000
5:40:00,3.400000,5.200000,26.000000
5:45:00,3.400000,5.200000,26.000000
5:50:00,3.400000,5.200000,26.000000
5:55:00,3.400000,5.200000,26.000000
6:00:00,3.400000,5.200000,26.000000
6:05:00,3.400000,5.200000,26.000000
6:10:00,3.400000,5.200000,26.000000
6:15:00,3.400000,5.200000,26.000000
6:20:00,3.400000,5.200000,26.000000
6:25:00,3.400000,5.200000,26.000000
6:30:00,3.400000,5.200000,26.000000
6:35:00,3.400000,5.200000,26.000000
6:40:00,3.400000,5.200000,26.000000
6:45:00,3.400000,5.200000,26.000000
6:50:00,3.400000,5.200000,26.000000
6:55:00,3.400000,5.200000,26.000000
7:00:00,3.400000,5.200000,26.000000
7:05:00,3.400000,5.200000,26.000000
7:10:00,3.400000,5.200000,26.000000
7:15:00,3.400000,5.200000,26.000000
7:20:00,3.400000,5.200000,26.000000
7:25:00,3.400000,5.200000,26.000000
7:30:00,3.400000,5.200000,26.000000
7:35:00,3.400000,5.200000,26.000000
7:40:00,3.400000,5.200000,26.000000
7:45:00,3.400000,5.200000,26.000000
7:50:00,3.400000,5.200000,26.000000
7:55:00,3.400000,5.200000,26.000000
8:00:00,3.400000,5.200000,26.000000
