time,plate,still,mixing
0:00:00,295.000000,295.000000,0
0:05:00,280.013619,294.831096,0
0:10:00,265.712221,294.358327,0
0:15:00,252.054773,293.609110,0
0:20:00,239.002144,292.608362,0
0:25:00,226.516953,291.378734,0
0:30:00,214.563398,289.940810,0
0:35:00,203.107102,288.313285,0
0:40:00,192.114943,286.513121,0
0:45:00,181.554873,284.555683,0
0:50:00,171.395734,282.454859,0
0:55:00,161.607046,280.223166,0
1:00:00,152.158774,277.871839,0
1:05:00,143.021058,275.410908,0
1:10:00,134.163899,272.849265,0
1:15:00,125.556783,270.194707,0
1:20:00,117.168228,267.453978,0
1:25:00,108.965241,264.632784,0
1:30:00,100.912674,261.735795,0
1:35:00,92.972515,258.766630,0
1:40:00,85.103275,255.727819,0
1:45:00,77.259973,252.620757,0
1:50:00,69.396283,249.445675,0
1:55:00,61.473611,246.201720,0
2:00:00,53.491651,242.887461,0
2:05:00,45.582900,239.502727,0
2:10:00,38.256476,236.054281,0
2:15:00,32.648899,232.568191,0
2:20:00,29.613254,229.096224,0
2:25:00,28.358748,225.688332,0
2:30:00,27.762342,222.366712,0
2:35:00,27.344316,219.134742,0
2:40:00,26.974219,215.989650,0
2:45:00,26.621942,212.927330,0
2:50:00,26.280770,209.943579,0
2:55:00,25.948969,207.034364,0
3:00:00,25.625815,204.195865,0
3:05:00,25.310799,201.424477,0
3:10:00,25.003472,198.716795,0
3:15:00,24.703420,196.069608,0
3:20:00,24.410254,193.479883,0
3:25:00,24.123611,190.944759,0
3:30:00,23.843150,188.461536,0
3:35:00,23.568551,186.027665,0
3:40:00,23.299514,183.640741,0
3:45:00,23.035756,181.298493,0
3:50:00,22.777012,178.998779,0
3:55:00,22.523034,176.739575,0
4:00:00,22.273587,174.518972,0
4:05:00,22.028451,172.335167,0
4:10:00,21.787419,170.186459,0
4:15:00,21.550296,168.071241,0
4:20:00,21.316899,165.987994,0
4:25:00,21.087054,163.935288,0
4:30:00,20.860600,161.911767,0
4:35:00,20.637383,159.916155,0
4:40:00,20.417259,157.947244,0
4:45:00,20.200092,156.003893,0
4:50:00,19.985753,154.085024,0
4:55:00,19.774122,152.189618,0
5:00:00,19.565084,150.316712,0
5:05:00,19.358531,148.465396,0
5:10:00,19.154363,146.634808,0
5:15:00,18.952483,144.824135,0
5:20:00,18.752801,143.032607,0
5:25:00,18.555230,141.259493,0
5:30:00,18.359691,139.504105,0
5:35:00,18.166105,137.765789,0
5:40:00,17.974403,136.043927,0
5:45:00,17.784513,134.337933,0
5:50:00,17.596373,132.647253,0
5:55:00,17.409921,130.971360,0
6:00:00,17.225098,129.309757,0
6:05:00,17.041851,127.661972,0
6:10:00,16.860126,126.027555,0
6:15:00,16.679874,124.406084,0
6:20:00,16.501050,122.797155,0
6:25:00,16.323608,121.200386,0
6:30:00,16.147506,119.615415,0
6:35:00,15.972706,118.041899,0
6:40:00,15.799168,116.479511,0
6:45:00,15.626858,114.927942,0
6:50:00,15.455741,113.386899,0
6:55:00,15.285786,111.856105,0
7:00:00,15.116962,110.335296,0
7:05:00,14.949241,108.824223,0
7:10:00,14.782594,107.322649,0
7:15:00,14.616997,105.830352,0
7:20:00,14.452425,104.347121,0
7:25:00,14.288854,102.872757,0
7:30:00,14.126264,101.407072,0
7:35:00,13.964635,99.949889,0
7:40:00,13.803946,98.501045,0
7:45:00,13.644180,97.060382,0
7:50:00,13.485321,95.627756,0
7:55:00,13.327352,94.203031,0
8:00:00,13.170260,92.786084,0
8:05:00,13.014030,91.376796,0
8:10:00,12.858650,89.975061,0
8:15:00,12.704109,88.580781,0
8:20:00,12.550397,87.193867,0
8:25:00,12.397504,85.814237,0
8:30:00,12.245421,84.441818,0
8:35:00,12.094141,83.076546,0
8:40:00,11.943657,81.718363,0
8:45:00,11.793963,80.367216,0
8:50:00,11.645053,79.023063,0
8:55:00,11.496924,77.685865,0
9:00:00,11.349570,76.355587,0
9:05:00,11.202989,75.032201,0
9:10:00,11.057177,73.715681,0
9:15:00,10.912131,72.406002,0
9:20:00,10.767849,71.103143,0
9:25:00,10.624327,69.807078,0
9:30:00,10.481562,68.517782,0
9:35:00,10.339551,67.235225,0
9:40:00,10.198289,65.959368,0
9:45:00,10.057771,64.690165,0
9:50:00,9.917991,63.427558,0
9:55:00,9.778939,62.171470,0
10:00:00,9.640605,60.921809,0
10:05:00,9.502976,59.678459,0
10:10:00,9.366037,58.441274,0
10:15:00,9.229766,57.210080,0
10:20:00,9.094141,55.984663,0
10:25:00,8.959133,54.764766,0
10:30:00,8.824709,53.550086,0
10:35:00,8.690827,52.340263,0
10:40:00,8.557443,51.134875,0
10:45:00,8.424500,49.933431,0
10:50:00,8.291936,48.735361,0
10:55:00,8.159678,47.540009,0
11:00:00,8.027643,46.346621,0
11:05:00,7.895735,45.154335,0
11:10:00,7.763845,43.962164,0
11:15:00,7.631849,42.768982,0
11:20:00,7.499603,41.573505,0
11:25:00,7.366946,40.374261,0
11:30:00,7.233690,39.169565,0
11:35:00,7.099622,37.957473,0
11:40:00,6.964491,36.735733,0
11:45:00,6.828006,35.501713,0
11:50:00,6.689825,34.252310,0
11:55:00,6.549538,32.983821,0
12:00:00,6.406650,31.691768,0
12:05:00,6.260552,30.370647,0
12:10:00,6.110483,29.013561,0
12:15:00,5.955464,27.611672,0
12:20:00,5.794210,26.153335,0
12:25:00,5.624967,24.622686,0
12:30:00,5.445243,22.997168,0
12:35:00,5.251292,21.242882,0
12:40:00,5.037039,19.304846,0
12:45:00,4.791472,17.083352,0
12:50:00,4.490611,14.361279,0
12:55:00,4.058727,10.452536,15.437213
13:00:00,3.300775,3.606637,3.710863
13:05:00,3.300000,3.600000,3.700000
13:10:00,3.300000,3.600000,3.700000
13:15:00,3.300000,3.600000,3.700000
13:20:00,3.300000,3.600000,3.700000
13:25:00,3.300000,3.600000,3.700000
13:30:00,3.300000,3.600000,3.700000
13:35:00,3.300000,3.600000,3.700000
13:40:00,3.300000,3.600000,3.700000
13:45:00,3.300000,3.600000,3.700000
13:50:00,3.300000,3.600000,3.700000
13:55:00,3.300000,3.600000,3.700000
14:00:00,3.300000,3.600000,3.700000
14:05:00,3.300000,3.600000,3.700000
14:10:00,3.300000,3.600000,3.700000
14:15:00,3.300000,3.600000,3.700000
14:20:00,3.300000,3.600000,3.700000
14:25:00,3.300000,3.600000,3.700000
14:30:00,3.300000,3.600000,3.700000
14:35:00,3.300000,3.600000,3.700000
14:40:00,3.300000,3.600000,3.700000
14:45:00,3.300000,3.600000,3.700000
14:50:00,3.300000,3.600000,3.700000
14:55:00,3.300000,3.600000,3.700000
15:00:00,3.300000,3.600000,3.700000
