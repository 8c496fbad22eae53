time,plate,still,mixing
0:00:00,295.000000,295.000000,295.000000
0:05:00,272.304763,293.723390,295.013044
0:10:00,251.937103,290.425881,294.870133
0:15:00,233.579486,285.597831,294.468819
0:20:00,216.964571,279.627462,293.740945
0:25:00,201.866482,272.821818,292.644531
0:30:00,188.093695,265.423186,291.157398
0:35:00,175.483235,257.622099,289.272183
0:40:00,163.895939,249.567689,286.992435
0:45:00,153.212565,241.375965,284.329577
0:50:00,143.330608,233.136461,281.300543
0:55:00,134.161691,224.917561,277.925950
1:00:00,125.629428,216.770800,274.228698
1:05:00,117.667674,208.734321,270.232889
1:10:00,110.219111,200.835661,265.963019
1:15:00,103.234117,193.094011,261.443374
1:20:00,96.669870,185.522039,256.697580
1:25:00,90.489672,178.127382,251.748291
1:30:00,84.662464,170.913873,246.616969
1:35:00,79.162516,163.882552,241.323747
1:40:00,73.969254,157.032539,235.887358
1:45:00,69.067204,150.361785,230.325111
1:50:00,64.445957,143.867738,224.652913
1:55:00,60.100044,137.547950,218.885328
2:00:00,56.028491,131.400610,213.035668
2:05:00,52.233787,125.424972,207.116105
2:10:00,48.719962,119.621602,201.137807
2:15:00,45.489655,113.992334,195.111065
2:20:00,42.540539,108.539845,189.045400
2:25:00,39.862091,103.266801,182.949620
2:30:00,37.434155,98.174728,176.831788
2:35:00,35.228293,93.262877,170.699102
2:40:00,33.211603,88.527464,164.557693
2:45:00,31.351381,83.961498,158.412365
2:50:00,29.618720,79.555176,152.266323
2:55:00,27.990093,75.296618,146.120906
3:00:00,26.447131,71.172632,139.975337
3:05:00,24.975492,67.169319,133.826452
3:10:00,23.563604,63.272435,127.668376
3:15:00,22.201701,59.467539,121.492094
3:20:00,20.881165,55.739959,115.284820
3:25:00,19.594098,52.074636,109.029073
3:30:00,18.332989,48.455820,102.701272
3:35:00,17.090398,44.866565,96.269546
3:40:00,15.858563,41.287882,89.690179
3:45:00,14.628810,37.697168,82.901570
3:50:00,13.390443,34.065046,75.813235
3:55:00,12.128349,30.348284,68.283901
4:00:00,10.817071,26.472095,60.071891
4:05:00,9.403538,22.278439,50.698970
4:10:00,7.740219,17.325631,38.928474
4:15:00,4.964949,9.026956,17.868067
4:20:00,3.100000,3.500000,4.200000
4:25:00,3.100000,3.500000,4.200000
4:30:00,3.100000,3.500000,4.200000
4:35:00,3.100000,3.500000,4.200000
4:40:00,3.100000,3.500000,4.200000
4:45:00,3.100000,3.500000,4.200000
4:50:00,3.100000,3.500000,4.200000
4:55:00,3.100000,3.500000,4.200000
5:00:00,3.100000,3.500000,4.200000
5:05:00,3.100000,3.500000,4.200000
5:10:00,3.100000,3.500000,4.200000
5:15:00,3.100000,3.500000,4.200000
5:20:00,3.100000,3.500000,4.200000
5:25:00,3.100000,3.500000,4.200000
5:30:00,3.100000,3.500000,4.200000
5:35:00,3.100000,3.500000,4.200000
5:40:00,3.100000,3.500000,4.200000
5:45:00,3.100000,3.500000,4.200000
5:50:00,3.100000,3.500000,4.200000
5:55:00,3.100000,3.500000,4.200000
6:00:00,3.100000,3.500000,4.200000
6:05:00,3.100000,3.500000,4.200000
6:10:00,3.100000,3.500000,4.200000
6:15:00,3.100000,3.500000,4.200000
6:20:00,3.100000,3.500000,4.200000
6:25:00,3.100000,3.500000,4.200000
6:30:00,3.100000,3.500000,4.200000
6:35:00,3.100000,3.500000,4.200000
6:40:00,3.100000,3.500000,4.200000
6:45:00,3.100000,3.500000,4.200000
6:50:00,3.100000,3.500000,4.200000
6:55:00,3.100000,3.500000,4.200000
7:00:00,3.100000,3.500000,4.200000
7:05:00,3.100000,3.500000,4.200000
7:10:00,3.100000,3.500000,4.200000
7:15:00,3.100000,3.500000,4.200000
7:20:00,3.100000,3.500000,4.200000
7:25:00,3.100000,3.500000,4.200000
7:30:00,3.100000,3.500000,4.200000
7:35:00,3.100000,3.500000,4.200000
7:40:00,3.100000,3.500000,4.200000
7:45:00,3.100000,3.500000,4.200000
7:50:00,3.100000,3.500000,4.200000
7:55:00,3.100000,3.500000,4.200000
8:00:00,3.100000,3.500000,4.200000
