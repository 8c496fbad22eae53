time,plate,still,mixing
0:00:00,295.000000,295.000000,0
0:05:00,288.643600,293.765844,0
0:10:00,282.646367,290.708425,0
0:15:00,276.901323,286.646093,0
0:20:00,271.345665,282.048526,0
0:25:00,265.942128,277.185396,0
0:30:00,260.668233,272.211226,0
0:35:00,255.510070,267.214139,0
0:40:00,250.458697,262.243968,0
0:45:00,245.508059,257.328479,0
0:50:00,240.653785,252.482735,0
0:55:00,235.892487,247.714510,0
1:00:00,231.221365,243.027400,0
1:05:00,226.637969,238.422621,0
1:10:00,222.140070,233.900042,0
1:15:00,217.725577,229.458778,0
1:20:00,213.392499,225.097527,0
1:25:00,209.138913,220.814765,0
1:30:00,204.962952,216.608859,0
1:35:00,200.862796,212.478126,0
1:40:00,196.836665,208.420870,0
1:45:00,192.882816,204.435403,0
1:50:00,188.999539,200.520052,0
1:55:00,185.185161,196.673169,0
2:00:00,181.438036,192.893131,0
2:05:00,177.756552,189.178342,0
2:10:00,174.139125,185.527233,0
2:15:00,170.584197,181.938264,0
2:20:00,167.090243,178.409920,0
2:25:00,163.655759,174.940713,0
2:30:00,160.279270,171.529178,0
2:35:00,156.959326,168.173879,0
2:40:00,153.694500,164.873399,0
2:45:00,150.483388,161.626348,0
2:50:00,147.324610,158.431355,0
2:55:00,144.216806,155.287071,0
3:00:00,141.158636,152.192170,0
3:05:00,138.148783,149.145341,0
3:10:00,135.185947,146.145296,0
3:15:00,132.268845,143.190762,0
3:20:00,129.396214,140.280484,0
3:25:00,126.566805,137.413224,0
3:30:00,123.779387,134.587759,0
3:35:00,121.032742,131.802879,0
3:40:00,118.325667,129.057388,0
3:45:00,115.656972,126.350105,0
3:50:00,113.025479,123.679859,0
3:55:00,110.430022,121.045490,0
4:00:00,107.869446,118.445849,0
4:05:00,105.342605,115.879796,0
4:10:00,102.848365,113.346202,0
4:15:00,100.385598,110.843943,0
4:20:00,97.953188,108.371906,0
4:25:00,95.550024,105.928983,0
4:30:00,93.175006,103.514075,0
4:35:00,90.827040,101.126090,0
4:40:00,88.505043,98.763943,0
4:45:00,86.207941,96.426557,0
4:50:00,83.934672,94.112867,0
4:55:00,81.684186,91.821816,0
5:00:00,79.455451,89.552366,0
5:05:00,77.247457,87.303494,0
5:10:00,75.059218,85.074203,0
5:15:00,72.889788,82.863525,0
5:20:00,70.738261,80.670537,0
5:25:00,68.603794,78.494367,0
5:30:00,66.485621,76.334218,0
5:35:00,64.383078,74.189388,0
5:40:00,62.295636,72.059299,0
5:45:00,60.222938,69.943542,0
5:50:00,58.164859,67.841924,0
5:55:00,56.121571,65.754540,0
6:00:00,54.093635,63.681859,0
6:05:00,52.082116,61.624840,0
6:10:00,50.088732,59.585080,0
6:15:00,48.116038,57.564996,0
6:20:00,46.167654,55.568055,0
6:25:00,44.248535,53.599048,0
6:30:00,42.365276,51.664408,0
6:35:00,40.526429,49.772532,0
6:40:00,38.742771,47.934081,0
6:45:00,37.027436,46.162140,0
6:50:00,35.395764,44.472109,0
6:55:00,33.864685,42.881125,0
7:00:00,32.451467,41.406850,0
7:05:00,31.171807,40.065556,0
7:10:00,30.037477,38.869731,0
7:15:00,29.054104,37.825758,0
7:20:00,28.219809,36.932427,0
7:25:00,27.525287,36.180911,0
7:30:00,26.955348,35.556242,0
7:35:00,26.491370,35.039784,0
7:40:00,26.113855,34.611852,0
7:45:00,25.804454,34.253812,0
7:50:00,25.547181,33.949366,0
7:55:00,25.328890,33.685075,0
8:00:00,25.139229,33.450335,0
8:05:00,24.970310,33.237057,0
8:10:00,24.816271,33.039220,0
8:15:00,24.672838,32.852434,0
8:20:00,24.536944,32.673545,0
8:25:00,24.406409,32.500312,0
8:30:00,24.279706,32.331162,0
8:35:00,24.155768,32.164998,0
8:40:00,24.033859,32.001060,0
8:45:00,23.913471,31.838828,0
8:50:00,23.794259,31.677942,0
8:55:00,23.675985,31.518159,0
9:00:00,23.558492,31.359315,0
9:05:00,23.441669,31.201296,0
9:10:00,23.325444,31.044026,0
9:15:00,23.209767,30.887454,0
9:20:00,23.094605,30.731543,0
9:25:00,22.979933,30.576268,0
9:30:00,22.865736,30.421611,0
9:35:00,22.752000,30.267560,0
9:40:00,22.638718,30.114103,0
9:45:00,22.525882,29.961233,0
9:50:00,22.413485,29.808942,0
9:55:00,22.301524,29.657225,0
10:00:00,22.189994,29.506076,0
10:05:00,22.078890,29.355489,0
10:10:00,21.968209,29.205460,0
10:15:00,21.857945,29.055984,0
10:20:00,21.748097,28.907056,0
10:25:00,21.638660,28.758671,0
10:30:00,21.529630,28.610824,0
10:35:00,21.421004,28.463511,0
10:40:00,21.312778,28.316728,0
10:45:00,21.204948,28.170468,0
10:50:00,21.097511,28.024728,0
10:55:00,20.990464,27.879504,0
11:00:00,20.883801,27.734790,0
11:05:00,20.777522,27.590581,0
11:10:00,20.671620,27.446874,0
11:15:00,20.566093,27.303663,0
11:20:00,20.460938,27.160944,0
11:25:00,20.356150,27.018713,0
11:30:00,20.251726,26.876963,0
11:35:00,20.147663,26.735692,0
11:40:00,20.043957,26.594894,0
11:45:00,19.940604,26.454565,0
11:50:00,19.837601,26.314700,0
11:55:00,19.734945,26.175293,0
12:00:00,19.632631,26.036342,0
12:05:00,19.530656,25.897840,0
12:10:00,19.429016,25.759784,0
12:15:00,19.327708,25.622168,0
12:20:00,19.226729,25.484988,0
12:25:00,19.126074,25.348239,0
12:30:00,19.025740,25.211917,0
12:35:00,18.925724,25.076016,0
12:40:00,18.826021,24.940532,0
12:45:00,18.726628,24.805460,0
12:50:00,18.627542,24.670795,0
12:55:00,18.528759,24.536533,0
13:00:00,18.430275,24.402668,0
13:05:00,18.332086,24.269196,0
13:10:00,18.234190,24.136112,0
13:15:00,18.136581,24.003410,0
13:20:00,18.039256,23.871087,0
13:25:00,17.942212,23.739137,0
13:30:00,17.845445,23.607554,0
13:35:00,17.748950,23.476335,0
13:40:00,17.652725,23.345474,0
13:45:00,17.556765,23.214965,0
13:50:00,17.461067,23.084805,0
13:55:00,17.365626,22.954987,0
14:00:00,17.270438,22.825506,0
14:05:00,17.175501,22.696357,0
14:10:00,17.080809,22.567536,0
14:15:00,16.986358,22.439035,0
14:20:00,16.892146,22.310851,0
14:25:00,16.798166,22.182978,0
14:30:00,16.704417,22.055409,0
14:35:00,16.610892,21.928141,0
14:40:00,16.517589,21.801166,0
14:45:00,16.424502,21.674480,0
14:50:00,16.331628,21.548077,0
14:55:00,16.238963,21.421950,0
15:00:00,16.146501,21.296095,0
15:05:00,16.054239,21.170504,0
15:10:00,15.962171,21.045173,0
15:15:00,15.870294,20.920095,0
15:20:00,15.778603,20.795264,0
15:25:00,15.687093,20.670673,0
15:30:00,15.595759,20.546316,0
15:35:00,15.504597,20.422188,0
15:40:00,15.413602,20.298281,0
15:45:00,15.322769,20.174588,0
15:50:00,15.232093,20.051104,0
15:55:00,15.141568,19.927820,0
16:00:00,15.051190,19.804731,0
16:05:00,14.960953,19.681828,0
16:10:00,14.870852,19.559106,0
16:15:00,14.780882,19.436556,0
16:20:00,14.691036,19.314171,0
16:25:00,14.601310,19.191943,0
16:30:00,14.511697,19.069865,0
16:35:00,14.422192,18.947928,0
16:40:00,14.332789,18.826125,0
16:45:00,14.243481,18.704446,0
16:50:00,14.154262,18.582885,0
16:55:00,14.065126,18.461431,0
17:00:00,13.976066,18.340077,0
17:05:00,13.887075,18.218812,0
17:10:00,13.798147,18.097628,0
17:15:00,13.709274,17.976515,0
17:20:00,13.620450,17.855463,0
17:25:00,13.531666,17.734463,0
17:30:00,13.442916,17.613503,0
17:35:00,13.354191,17.492573,0
17:40:00,13.265483,17.371663,0
17:45:00,13.176784,17.250761,0
17:50:00,13.088086,17.129855,0
17:55:00,12.999379,17.008933,0
18:00:00,12.910654,16.887983,0
18:05:00,12.821903,16.766993,0
18:10:00,12.733116,16.645949,0
18:15:00,12.644281,16.524837,0
18:20:00,12.555390,16.403644,0
18:25:00,12.466431,16.282355,0
18:30:00,12.377394,16.160955,0
18:35:00,12.288267,16.039428,0
18:40:00,12.199037,15.917758,0
18:45:00,12.109693,15.795929,0
18:50:00,12.020221,15.673921,0
18:55:00,11.930609,15.551719,0
19:00:00,11.840842,15.429301,0
19:05:00,11.750906,15.306649,0
19:10:00,11.660786,15.183742,0
19:15:00,11.570465,15.060559,0
19:20:00,11.479927,14.937076,0
19:25:00,11.389155,14.813270,0
19:30:00,11.298131,14.689116,0
19:35:00,11.206835,14.564589,0
19:40:00,11.115248,14.439660,0
19:45:00,11.023348,14.314302,0
19:50:00,10.931114,14.188485,0
19:55:00,10.838522,14.062175,0
20:00:00,10.745547,13.935340,0
20:05:00,10.652163,13.807944,0
20:10:00,10.558343,13.679950,0
20:15:00,10.464058,13.551317,0
20:20:00,10.369276,13.422004,0
20:25:00,10.273965,13.291965,0
20:30:00,10.178089,13.161152,0
20:35:00,10.081611,13.029514,0
20:40:00,9.984490,12.896997,0
20:45:00,9.886684,12.763542,0
20:50:00,9.788147,12.629085,0
20:55:00,9.688830,12.493560,0
21:00:00,9.588678,12.356893,0
21:05:00,9.487634,12.219005,0
21:10:00,9.385636,12.079812,0
21:15:00,9.282615,11.939220,0
21:20:00,9.178499,11.797129,0
21:25:00,9.073205,11.653429,0
21:30:00,8.966646,11.507998,0
21:35:00,8.858725,11.360705,0
21:40:00,8.749334,11.211402,0
21:45:00,8.638355,11.059927,0
21:50:00,8.525655,10.906101,0
21:55:00,8.411087,10.749721,0
22:00:00,8.294486,10.590561,0
22:05:00,8.175663,10.428366,0
22:10:00,8.054408,10.262846,0
22:15:00,7.930477,10.093669,0
22:20:00,7.803591,9.920454,0
22:25:00,7.673427,9.742760,0
22:30:00,7.539605,9.560068,0
22:35:00,7.401679,9.371767,0
22:40:00,7.259113,9.177127,0
22:45:00,7.111261,8.975264,0
22:50:00,6.957329,8.765093,0
22:55:00,6.796322,8.545256,0
23:00:00,6.626976,8.314026,0
23:05:00,6.447638,8.069142,0
23:10:00,6.256082,7.807565,0
23:15:00,6.049199,7.525045,0
23:20:00,5.822427,7.215349,0
23:25:00,5.568649,6.868748,0
23:30:00,5.275601,6.468479,0
23:35:00,4.918970,5.981298,0
23:40:00,4.435926,5.321274,0
23:45:00,3.508566,4.053501,7.526819
23:50:00,3.100000,3.500000,3.600000
23:55:00,3.100000,3.500000,3.600000
24:00:00,3.100000,3.500000,3.600000
24:05:00,3.100000,3.500000,3.600000
24:10:00,3.100000,3.500000,3.600000
24:15:00,3.100000,3.500000,3.600000
24:20:00,3.100000,3.500000,3.600000
24:25:00,3.100000,3.500000,3.600000
24:30:00,3.100000,3.500000,3.600000
24:35:00,3.100000,3.500000,3.600000
24:40:00,3.100000,3.500000,3.600000
24:45:00,3.100000,3.500000,3.600000
24:50:00,3.100000,3.500000,3.600000
24:55:00,3.100000,3.500000,3.600000
25:00:00,3.100000,3.500000,3.600000
25:05:00,3.100000,3.500000,3.600000
25:10:00,3.100000,3.500000,3.600000
25:15:00,3.100000,3.500000,3.600000
25:20:00,3.100000,3.500000,3.600000
25:25:00,3.100000,3.500000,3.600000
25:30:00,3.100000,3.500000,3.600000
25:35:00,3.100000,3.500000,3.600000
25:40:00,3.100000,3.500000,3.600000
