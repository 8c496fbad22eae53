time,4K plate,still,mixing chamber
0:00:00,80.000000,80.000000,80.000000
0:05:00,77.935176,79.940169,79.998633
0:10:00,75.913918,79.717762,79.985994
0:15:00,73.932080,79.352320,79.951368
0:20:00,71.985871,78.860363,79.886169
0:25:00,70.071799,78.255928,79.783533
0:30:00,68.186636,77.550979,79.637976
0:35:00,66.327372,76.755733,79.445117
0:40:00,64.491194,75.878918,79.201440
0:45:00,62.675455,74.927986,78.904106
0:50:00,60.877654,73.909272,78.550790
0:55:00,59.095418,72.828140,78.139548
1:00:00,57.326485,71.689088,77.668703
1:05:00,55.568698,70.495842,77.136750
1:10:00,53.819991,69.251427,76.542269
1:15:00,52.078391,67.958228,75.883846
1:20:00,50.342016,66.618033,75.160005
1:25:00,48.609083,65.232071,74.369134
1:30:00,46.877926,63.801032,73.509417
1:35:00,45.147016,62.325085,72.578755
1:40:00,43.415001,60.803883,71.574689
1:45:00,41.680758,59.236561,70.494299
1:50:00,39.943463,57.621724,69.334100
1:55:00,38.202682,55.957432,68.089904
2:00:00,36.458494,54.241169,66.756655
2:05:00,34.711622,52.469812,65.328220
2:10:00,32.963582,50.639585,63.797120
2:15:00,31.216807,48.745994,62.154171
2:20:00,29.474682,46.783733,60.388007
2:25:00,27.741389,44.746534,58.484414
2:30:00,26.021376,42.626881,56.425380
2:35:00,24.318251,40.415473,54.187678
2:40:00,22.632878,38.100189,51.740659
2:45:00,20.960601,35.664097,49.042602
2:50:00,19.287687,33.081666,46.034266
2:55:00,17.586900,30.311411,42.626541
3:00:00,15.810691,27.280600,38.674179
3:05:00,13.874835,23.848338,33.910967
3:10:00,11.601819,19.689560,27.746738
3:15:00,8.407332,13.684066,18.260733
3:20:00,2.800988,3.201618,3.201820
3:25:00,2.800000,3.200000,3.200000
3:30:00,2.800000,3.200000,3.200000
3:35:00,2.800000,3.200000,3.200000
3:40:00,2.800000,3.200000,3.200000
3:45:00,2.800000,3.200000,3.200000
3:50:00,2.800000,3.200000,3.200000
3:55:00,2.800000,3.200000,3.200000
4:00:00,2.800000,3.200000,3.200000
4:05:00,2.800000,3.200000,3.200000
4:10:00,2.800000,3.200000,3.200000
4:15:00,2.800000,3.200000,3.200000
4:20:00,2.800000,3.200000,3.200000
4:25:00,2.800000,3.200000,3.200000
4:30:00,2.800000,3.200000,3.200000
4:35:00,2.800000,3.200000,3.200000
4:40:00,2.800000,3.200000,3.200000
4:45:00,2.800000,3.200000,3.200000
4:50:00,2.800000,3.200000,3.200000
4:55:00,2.800000,3.200000,3.200000
5:00:00,2.800000,3.200000,3.200000
