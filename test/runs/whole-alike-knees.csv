time,4K plate,still,cold plate,mixing chamber
0:00:00,295.000000,295.000000,295.000000,295.000000
0:10:00,273.593048,294.618656,294.771873,295.072015
0:20:00,253.928527,293.557924,294.646304,295.098087
0:30:00,235.838509,291.910273,294.507736,295.093600
0:40:00,219.172573,289.755679,294.313968,295.056873
0:50:00,203.796158,287.164063,294.048999,294.981371
1:00:00,189.589149,284.196875,293.706417,294.859840
1:10:00,176.444677,280.908262,293.283524,294.685641
1:20:00,164.268115,277.346033,292.779224,294.453103
1:30:00,152.976263,273.552473,292.193252,294.157553
1:40:00,142.496738,269.565073,291.525865,293.795246
1:50:00,132.767531,265.417176,290.777711,293.363266
2:00:00,123.736734,261.138577,289.949760,292.859431
2:10:00,115.362387,256.756074,289.043263,292.282205
2:20:00,107.612341,252.293991,288.059734,291.630623
2:30:00,100.463975,247.774663,287.000927,290.904226
2:40:00,93.903482,243.218896,285.868839,290.103011
2:50:00,87.924329,238.646356,284.665708,289.227388
3:00:00,82.524444,234.075885,283.394014,288.278145
3:10:00,77.701855,229.525660,282.056487,287.256424
3:20:00,73.449024,225.013165,280.656094,286.163702
3:30:00,69.746971,220.554944,279.196018,285.001767
3:40:00,66.561105,216.166145,277.679614,283.772699
3:50:00,63.840661,211.859981,276.110345,282.478842
4:00:00,61.522415,207.647240,274.491703,281.122763
4:10:00,59.537464,203.536006,272.827127,279.707210
4:20:00,57.818610,199.531645,271.119940,278.235056
4:30:00,56.306100,195.637058,269.373299,276.709247
4:40:00,54.950682,191.853081,267.590171,275.132755
4:50:00,53.714166,188.178955,265.773330,273.508531
5:00:00,52.568339,184.612775,263.925360,271.839473
5:10:00,51.493100,181.151865,262.048673,270.128402
5:20:00,50.474488,177.793075,260.145525,268.378043
5:30:00,49.502929,174.532995,258.218031,266.591016
5:40:00,48.571850,171.368102,256.268180,264.769829
5:50:00,47.676663,168.294861,254.297847,262.916878
6:00:00,46.814053,165.309779,252.308802,261.034447
6:10:00,45.981511,162.409448,250.302719,259.124712
6:20:00,45.177035,159.590556,248.281179,257.189740
6:30:00,44.398943,156.849904,246.245680,255.231496
6:40:00,43.645768,154.184403,244.197639,253.251848
6:50:00,42.916190,151.591077,242.138396,251.252567
7:00:00,42.208996,149.067062,240.069218,249.235334
7:10:00,41.523065,146.609599,237.991302,247.201742
7:20:00,40.857347,144.216034,235.905779,245.153302
7:30:00,40.210857,141.883811,233.813715,243.091444
7:40:00,39.582668,139.610472,231.716117,241.017520
7:50:00,38.971906,137.393652,229.613932,238.932813
8:00:00,38.377745,135.231075,227.508051,236.838531
8:10:00,37.799404,133.120551,225.399315,234.735818
8:20:00,37.236144,131.059973,223.288509,232.625751
8:30:00,36.687264,129.047313,221.176372,230.509347
8:40:00,36.152100,127.080622,219.063597,228.387564
8:50:00,35.630019,125.158024,216.950829,226.261302
9:00:00,35.120422,123.277712,214.838673,224.131407
9:10:00,34.622740,121.437952,212.727690,221.998674
9:20:00,34.136428,119.637073,210.618406,219.863847
9:30:00,33.660972,117.873470,208.511304,217.727622
9:40:00,33.195879,116.145598,206.406835,215.590649
9:50:00,32.740681,114.451973,204.305413,213.453536
10:00:00,32.294930,112.791168,202.207420,211.316845
10:10:00,31.858202,111.161811,200.113205,209.181101
10:20:00,31.430090,109.562585,198.023087,207.046789
10:30:00,31.010207,107.992224,195.937358,204.914355
10:40:00,30.598183,106.449511,193.856277,202.784212
10:50:00,30.193665,104.933280,191.780081,200.656735
11:00:00,29.796318,103.442408,189.708978,198.532269
11:10:00,29.405820,101.975821,187.643153,196.411127
11:20:00,29.021864,100.532486,185.582765,194.293589
11:30:00,28.644158,99.111414,183.527953,192.179907
11:40:00,28.272424,97.711654,181.478830,190.070305
11:50:00,27.906393,96.332298,179.435493,187.964979
12:00:00,27.545813,94.972473,177.398012,185.864099
12:10:00,27.190440,93.631344,175.366444,183.767810
12:20:00,26.840044,92.308110,173.340820,181.676230
12:30:00,26.494404,91.002007,171.321159,179.589456
12:40:00,26.153308,89.712300,169.307457,177.507562
12:50:00,25.816556,88.438288,167.299695,175.430596
13:00:00,25.483956,87.179299,165.297836,173.358588
13:10:00,25.155326,85.934692,163.301826,171.291546
13:20:00,24.830491,84.703852,161.311598,169.229455
13:30:00,24.509285,83.486191,159.327064,167.172283
13:40:00,24.191550,82.281147,157.348124,165.119976
13:50:00,23.877133,81.088182,155.374661,163.072462
14:00:00,23.565890,79.906782,153.406542,161.029647
14:10:00,23.257683,78.736453,151.443620,158.991420
14:20:00,22.952380,77.576724,149.485733,156.957651
14:30:00,22.649854,76.427142,147.532701,154.928191
14:40:00,22.349986,75.287272,145.584331,152.902870
14:50:00,22.052658,74.156697,143.640412,150.881502
15:00:00,21.757760,73.035014,141.700719,148.863879
15:10:00,21.465184,71.921837,139.765008,146.849773
15:20:00,21.174828,70.816791,137.833021,144.838939
15:30:00,20.886590,69.719513,135.904479,142.831109
15:40:00,20.600374,68.629649,133.979087,140.825992
15:50:00,20.316086,67.546855,132.056529,138.823278
16:00:00,20.033633,66.470794,130.136469,136.822632
16:10:00,19.752926,65.401133,128.218550,134.823695
16:20:00,19.473874,64.337545,126.302391,132.826083
16:30:00,19.196388,63.279702,124.387587,130.829383
16:40:00,18.920382,62.227277,122.473708,128.833154
16:50:00,18.645765,61.179942,120.560294,126.836925
17:00:00,18.372448,60.137364,118.646853,124.840189
17:10:00,18.100339,59.099202,116.732862,122.842405
17:20:00,17.829346,58.065107,114.817762,120.842992
17:30:00,17.559372,57.034721,112.900950,118.841326
17:40:00,17.290317,56.007667,110.981784,116.836735
17:50:00,17.022076,54.983553,109.059569,114.828496
18:00:00,16.754541,53.961967,107.133560,112.815831
18:10:00,16.487594,52.942472,105.202949,110.797895
18:20:00,16.221114,51.924601,103.266864,108.773774
18:30:00,15.954967,50.907856,101.324357,106.742475
18:40:00,15.689013,49.891702,99.374394,104.702916
18:50:00,15.423099,48.875558,97.415850,102.653916
19:00:00,15.157059,47.858795,95.447488,100.594179
19:10:00,14.890712,46.840727,93.467952,98.522278
19:20:00,14.623862,45.820602,91.475743,96.436642
19:30:00,14.356291,44.797592,89.469200,94.335526
19:40:00,14.087759,43.770782,87.446477,92.216990
19:50:00,13.817999,42.739155,85.405507,90.078864
20:00:00,13.546714,41.701576,83.343971,87.918706
20:10:00,13.273570,40.656767,81.259246,85.733762
20:20:00,12.998189,39.603288,79.148351,83.520894
20:30:00,12.720143,38.539498,77.007876,81.276516
20:40:00,12.438940,37.463515,74.833888,78.996491
20:50:00,12.154011,36.373164,72.621819,76.676009
21:00:00,11.864694,35.265908,70.366311,74.309430
21:10:00,11.570206,34.138753,68.061016,71.890070
21:20:00,11.269615,32.988126,65.698325,69.409915
21:30:00,10.961792,31.809705,63.268995,66.859231
21:40:00,10.645349,30.598174,60.761626,64.226008
21:50:00,10.318551,29.346879,58.161902,61.495161
22:00:00,9.979175,28.047300,55.451455,58.647336
22:10:00,9.624300,26.688249,52.606101,55.657048
22:20:00,9.249966,25.254540,49.592979,52.489662
22:30:00,8.850578,23.724721,46.365597,49.096180
22:40:00,8.417799,22.066835,42.854642,45.403542
22:50:00,7.938289,20.229723,38.949091,41.294723
23:00:00,7.388330,18.122438,34.451520,36.561625
23:10:00,6.718011,15.553527,28.946393,30.766234
23:20:00,5.780839,11.960933,21.214786,22.623685
23:30:00,3.713624,4.049971,4.297330,4.802208
23:40:00,3.700000,4.000000,4.200000,4.700000
23:50:00,3.700000,4.000000,4.200000,4.700000
24:00:00,3.700000,4.000000,4.200000,4.700000
24:10:00,3.700000,4.000000,4.200000,4.700000
24:20:00,3.700000,4.000000,4.200000,4.700000
24:30:00,3.700000,4.000000,4.200000,4.700000
24:40:00,3.700000,4.000000,4.200000,4.700000
24:50:00,3.700000,4.000000,4.200000,4.700000
25:00:00,3.700000,4.000000,4.200000,4.700000
25:10:00,3.700000,4.000000,4.200000,4.700000
25:20:00,3.700000,4.000000,4.200000,4.700000
25:30:00,3.700000,4.000000,4.200000,4.700000
25:40:00,3.700000,4.000000,4.200000,4.700000
25:50:00,3.700000,4.000000,4.200000,4.700000
26:00:00,3.700000,4.000000,4.200000,4.700000
26:10:00,3.700000,4.000000,4.200000,4.700000
26:20:00,3.700000,4.000000,4.200000,4.700000
26:30:00,3.700000,4.000000,4.200000,4.700000
26:40:00,3.700000,4.000000,4.200000,4.700000
26:50:00,3.700000,4.000000,4.200000,4.700000
27:00:00,3.700000,4.000000,4.200000,4.700000
27:10:00,3.700000,4.000000,4.200000,4.700000
27:20:00,3.700000,4.000000,4.200000,4.700000
27:30:00,3.700000,4.000000,4.200000,4.700000
27:40:00,3.700000,4.000000,4.200000,4.700000
27:50:00,3.700000,4.000000,4.200000,4.700000
28:00:00,3.700000,4.000000,4.200000,4.700000
28:10:00,3.700000,4.000000,4.200000,4.700000
28:20:00,3.700000,4.000000,4.200000,4.700000
28:30:00,3.700000,4.000000,4.200000,4.700000
28:40:00,3.700000,4.000000,4.200000,4.700000
28:50:00,3.700000,4.000000,4.200000,4.700000
29:00:00,3.700000,4.000000,4.200000,4.700000
29:10:00,3.700000,4.000000,4.200000,4.700000
29:20:00,3.700000,4.000000,4.200000,4.700000
29:30:00,3.700000,4.000000,4.200000,4.700000
29:40:00,3.700000,4.000000,4.200000,4.700000
29:50:00,3.700000,4.000000,4.200000,4.700000
30:00:00,3.700000,4.000000,4.200000,4.700000
