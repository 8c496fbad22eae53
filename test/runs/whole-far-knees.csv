time,4K plate,still,mixing chamber
0:00:00,295.000000,295.000000,295.000000
0:10:00,276.370685,294.125861,294.999285
0:20:00,259.684334,291.783293,294.929327
0:30:00,244.670635,288.292780,294.739181
0:40:00,231.101650,283.909931,294.391838
0:50:00,218.784602,278.840071,293.861263
1:00:00,207.556020,273.248874,293.130084
1:10:00,197.276941,267.270376,292.187751
1:20:00,187.828953,261.013141,291.029078
1:30:00,179.110925,254.565094,289.653069
1:40:00,171.036281,247.997361,288.061978
1:50:00,163.530735,241.367350,286.260548
2:00:00,156.530391,234.721249,284.255404
2:10:00,149.980160,228.096048,282.054558
2:20:00,143.832421,221.521206,279.667014
2:30:00,138.045909,215.020009,277.102449
2:40:00,132.584766,208.610697,274.370965
2:50:00,127.417752,202.307389,271.482881
3:00:00,122.517572,196.120851,268.448579
3:10:00,117.860315,190.059128,265.278378
3:20:00,113.424972,184.128071,261.982441
3:30:00,109.193036,178.331774,258.570699
3:40:00,105.148156,172.672929,255.052799
3:50:00,101.275849,167.153128,251.438067
4:00:00,97.563254,161.773099,247.735483
4:10:00,93.998922,156.532909,243.953659
4:20:00,90.572638,151.432119,240.100838
4:30:00,87.275272,146.469905,236.184886
4:40:00,84.098645,141.645160,232.213297
4:50:00,81.035419,136.956555,228.193194
5:00:00,78.079004,132.402585,224.131341
5:10:00,75.223469,127.981597,220.034147
5:20:00,72.463473,123.691792,215.907675
5:30:00,69.794200,119.531220,211.757648
5:40:00,67.211299,115.497762,207.589459
5:50:00,64.710833,111.589101,203.408171
6:00:00,62.289232,107.802701,199.218521
6:10:00,59.943248,104.135775,195.024925
6:20:00,57.669914,100.585272,190.831471
6:30:00,55.466513,97.147867,186.641924
6:40:00,53.330540,93.819973,182.459719
6:50:00,51.259674,90.597765,178.287960
7:00:00,49.251760,87.477221,174.129420
7:10:00,47.304785,84.454180,169.986537
7:20:00,45.416870,81.524406,165.861421
7:30:00,43.586266,78.683660,161.755851
7:40:00,41.811347,75.927772,157.671283
7:50:00,40.090625,73.252704,153.608858
8:00:00,38.422755,70.654609,149.569408
8:10:00,36.806552,68.129872,145.553465
8:20:00,35.241007,65.675141,141.561271
8:30:00,33.725301,63.287355,137.592783
8:40:00,32.258821,60.963741,133.647682
8:50:00,30.841165,58.701823,129.725375
9:00:00,29.472138,56.499397,125.824997
9:10:00,28.151731,54.354507,121.945403
9:20:00,26.880079,52.265393,118.085160
9:30:00,25.657382,50.230412,114.242529
9:40:00,24.483807,48.247940,110.415430
9:50:00,23.359334,46.316230,106.601402
10:00:00,22.283584,44.433242,102.797528
10:10:00,21.255617,42.596453,99.000345
10:20:00,20.273740,40.802659,95.205712
10:30:00,19.335344,39.047788,91.408633
10:40:00,18.436808,37.326757,87.603018
10:50:00,17.573495,35.633383,83.781367
11:00:00,16.739841,33.960336,79.934348
11:10:00,15.929512,32.299114,76.050208
11:20:00,15.135568,30.639963,72.113958
11:30:00,14.350561,28.971637,68.106151
11:40:00,13.566468,27.280861,64.001021
11:50:00,12.774333,25.551258,59.763436
12:00:00,11.963441,23.761333,55.343635
12:10:00,11.119643,21.880602,50.667399
12:20:00,10.221906,19.861630,45.615741
12:30:00,9.234247,17.621179,39.976584
12:40:00,8.082075,14.984431,33.300964
12:50:00,6.545691,11.432308,24.249836
13:00:00,2.911377,3.213646,3.519448
13:10:00,2.900000,3.200000,3.500000
13:20:00,2.900000,3.200000,3.500000
13:30:00,2.900000,3.200000,3.500000
13:40:00,2.900000,3.200000,3.500000
13:50:00,2.900000,3.200000,3.500000
14:00:00,2.900000,3.200000,3.500000
14:10:00,2.900000,3.200000,3.500000
14:20:00,2.900000,3.200000,3.500000
14:30:00,2.900000,3.200000,3.500000
14:40:00,2.900000,3.200000,3.500000
14:50:00,2.900000,3.200000,3.500000
15:00:00,2.900000,3.200000,3.500000
15:10:00,2.900000,3.200000,3.500000
15:20:00,2.900000,3.200000,3.500000
15:30:00,2.900000,3.200000,3.500000
15:40:00,2.900000,3.200000,3.500000
15:50:00,2.900000,3.200000,3.500000
16:00:00,2.900000,3.200000,3.500000
16:10:00,2.900000,3.200000,3.500000
16:20:00,2.900000,3.200000,3.500000
16:30:00,2.900000,3.200000,3.500000
16:40:00,2.900000,3.200000,3.500000
16:50:00,2.900000,3.200000,3.500000
17:00:00,2.900000,3.200000,3.500000
