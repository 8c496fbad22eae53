time,4K plate,still,cold plate,mixing chamber
0:00:00,295.000000,295.000000,295.000000,295.000000
1:00:00,250.641661,286.519664,293.789275,294.981018
2:00:00,217.900678,269.674772,288.318549,294.779765
3:00:00,192.285598,250.718770,278.865710,294.163681
4:00:00,171.393260,231.917904,266.843083,292.971702
5:00:00,153.826107,214.081106,253.509994,291.128553
6:00:00,138.716539,197.464083,239.745909,288.622480
7:00:00,125.498703,182.105167,226.100517,285.481367
8:00:00,113.789431,167.956039,212.889649,281.754875
9:00:00,103.321636,154.935731,200.277065,277.502674
10:00:00,93.905069,142.954519,188.332920,272.787223
11:00:00,85.402232,131.925255,177.072715,267.669634
12:00:00,77.712956,121.769017,166.482415,262.207497
13:00:00,70.763806,112.417867,156.534370,256.453941
14:00:00,64.499879,103.815819,147.197226,250.457446
15:00:00,58.877607,95.918295,138.441843,244.262089
16:00:00,53.858161,88.690119,130.244293,237.908031
17:00:00,49.402085,82.102185,122.586529,231.432072
18:00:00,45.466276,76.127434,115.455104,224.868166
19:00:00,42.003866,70.737162,108.838516,218.247792
20:00:00,38.966135,65.898550,102.724011,211.600139
21:00:00,36.304831,61.573708,97.094723,204.952100
22:00:00,33.973706,57.719883,91.927751,198.328112
23:00:00,31.929136,54.290378,87.193431,191.749925
24:00:00,30.130302,51.235984,82.855817,185.236363
25:00:00,28.539254,48.506585,78.873982,178.803106
26:00:00,27.121272,46.053155,75.204241,172.462584
27:00:00,25.845289,43.829683,71.802690,166.224009
28:00:00,24.684273,41.794737,68.627607,160.093529
29:00:00,23.615435,39.912525,65.641367,154.074511
30:00:00,22.620172,38.153308,62.811596,148.167879
30:01:00,22.604119,38.124886,62.765599,148.070383
30:02:00,22.588082,38.096493,62.719639,147.972919
30:03:00,22.572062,38.068126,62.673714,147.875486
30:04:00,22.556057,38.039786,62.627824,147.778083
30:05:00,22.540068,38.011473,62.581969,147.680711
30:06:00,22.524096,37.983187,62.536151,147.583371
30:07:00,22.508139,37.954929,62.490367,147.486061
30:08:00,22.492199,37.926697,62.444619,147.388782
30:09:00,22.476274,37.898491,62.398905,147.291534
30:10:00,22.460364,37.870311,62.353226,147.194316
