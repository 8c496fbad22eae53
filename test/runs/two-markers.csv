time,plate,still,mixing,note
0:00:00,295.000000,295.000000,295.000000,
0:05:00,269.323799,293.450809,294.985535,
0:10:00,246.555543,289.482902,294.765712,
0:15:00,226.265007,283.741693,294.209301,
0:20:00,208.095242,276.725225,293.233937,
0:25:00,191.748845,268.817229,291.793420,
0:30:00,176.976986,OVL,289.867999,
0:35:00,163.570621, OVL ,287.456975,
0:40:00,151.353441,242.358738,284.573061,
0:45:00,140.176195,233.209362,281.238118,
0:50:00,129.912136,224.083300,277.479934,
0:55:00,120.453368,215.050357,273.329812,
1:00:00,111.707927,206.160428,268.820786,"valve ""B"" shut,
1:05:00
trap filled, again"
1:05:00,103.597498,197.448071,263.986303,
1:10:00,96.055633,188.936123,258.859283,
1:15:00,89.026455,180.638598,253.471455,
1:20:00,82.463746,172.563008,247.852916,
1:25:00,76.330408,164.712278,242.031859,
1:30:00,70.598208,157.086350,236.034431,
1:35:00,65.247689,149.683573,-1,
1:40:00,60.267991,142.501940,223.604734,
1:45:00,55.656146,135.540166,217.214703,
1:50:00,51.415181,128.798563,210.733104,
1:55:00,47.550319,122.279511,204.176988,
2:00:00,44.063094,115.987313,197.562191,
2:05:00,40.944500,109.927179,190.903515,
2:10:00,38.170061,104.103418,184.214783,
2:15:00,35.699989,98.517292,177.508721,
2:20:00,33.485161,93.165370,170.796685,
2:25:00,31.475915,88.039020,164.088268,
2:30:00,29.629167,83.125120,157.390918,
2:35:00,27.911338,78.407490,150.709589,
2:40:00,26.297654,73.868389,144.046493,
2:45:00,24.769830,69.489652,137.400870,
2:50:00,23.313813,65.253364,130.768757,
2:55:00,21.918232,61.142151,124.142651,
3:00:00,20.573471,57.139250,117.511009,
3:05:00,19.271135,53.228411,110.857452,
3:10:00,18.003665,49.393663,104.159532,
3:15:00,16.764004,45.618863,97.386752,
3:20:00,15.545193,41.886825,90.497326,
3:25:00,14.339709,38.177545,83.432611,
3:30:00,13.138196,34.464420,76.106885,
3:35:00,11.926751,30.705852,68.386881,
3:40:00,10.680599,26.825490,60.045329,
3:45:00,9.347354,22.659616,50.634130,
3:50:00,7.787321,17.768914,39.007368,
3:55:00,5.267795,9.840613,19.181824,
4:00:00,3.300000,3.700000,4.100000,
4:05:00,3.300000,3.700000,4.100000,
4:10:00,3.300000,3.700000,4.100000,
4:15:00,3.300000,3.700000,4.100000,
4:20:00,3.300000,3.700000,4.100000,
4:25:00,3.300000,3.700000,4.100000,
4:30:00,3.300000,3.700000,4.100000,
4:35:00,3.300000,3.700000,4.100000,
4:40:00,3.300000,3.700000,4.100000,
4:45:00,3.300000,3.700000,4.100000,
4:50:00,3.300000,3.700000,4.100000,
4:55:00,3.300000,3.700000,4.100000,
5:00:00,3.300000,3.700000,4.100000,
5:05:00,3.300000,3.700000,4.100000,
5:10:00,3.300000,3.700000,4.100000,
5:15:00,3.300000,3.700000,4.100000,
5:20:00,3.300000,3.700000,4.100000,
5:25:00,3.300000,3.700000,4.100000,
5:30:00,3.300000,3.700000,4.100000,
5:35:00,3.300000,3.700000,4.100000,
5:40:00,3.300000,3.700000,4.100000,
5:45:00,-1,3.700000,4.100000,
5:50:00,3.300000,3.700000,4.100000,
5:55:00,3.300000,3.700000,4.100000,
6:00:00,3.300000,3.700000,4.100000,
6:05:00,3.300000,3.700000,4.100000,
6:10:00,3.300000,3.700000,4.100000,
6:15:00,3.300000,3.700000,4.100000,
6:20:00,3.300000,3.700000,4.100000,
6:25:00,3.300000,3.700000,4.100000,
6:30:00,3.300000,3.700000,4.100000,
6:35:00,3.300000,3.700000,4.100000,
6:40:00,3.300000,3.700000,4.100000,
6:45:00,3.300000,3.700000,4.100000,
6:50:00,3.300000,3.700000,4.100000,
6:55:00,3.300000,3.700000,4.100000,
7:00:00,3.300000,3.700000,4.100000,
7:05:00,3.300000,3.700000,4.100000,
7:10:00,3.300000,3.700000,4.100000,
7:15:00,3.300000,3.700000,4.100000,
7:20:00,3.300000,3.700000,4.100000,
7:25:00,3.300000,3.700000,4.100000,
7:30:00,3.300000,3.700000,4.100000,
7:35:00,3.300000,3.700000,4.100000,
7:40:00,3.300000,3.700000,4.100000,
7:45:00,3.300000,3.700000,4.100000,
7:50:00,3.300000,3.700000,4.100000,
7:55:00,3.300000,3.700000,4.100000,
8:00:00,3.300000,3.700000,4.100000,
