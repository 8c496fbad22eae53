time,plate,still,mixing
0:00:00,295.000000,295.000000,295.000000
0:30:00,269.798092,292.220333,294.920015
1:00:00,248.573099,285.597808,294.455026
1:30:00,230.342187,276.870018,293.406406
2:00:00,214.426794,267.102715,291.699097
2:30:00,200.348875,256.942242,289.329481
3:00:00,187.763965,246.772760,286.333426
3:30:00,176.417705,236.814993,282.766834
4:00:00,166.117418,227.188439,278.693984
4:30:00,156.713390,217.950568,274.180693
5:00:00,148.086439,209.121480,269.290453
5:30:00,140.139580,200.699337,264.082402
6:00:00,132.792354,192.669963,258.610382
6:30:00,125.976927,185.012749,252.922663
7:00:00,119.635340,177.704241,247.062034
7:30:00,113.717541,170.720252,241.066096
8:00:00,108.179944,164.037084,234.967656
8:30:00,102.984344,157.632174,228.795152
9:00:00,98.097081,151.484409,222.573081
9:30:00,93.488386,145.574230,216.322406
10:00:00,89.131851,139.883628,210.060925
10:30:00,85.003996,134.396066,203.803617
11:00:00,81.083909,129.096377,197.562943
11:30:00,77.352936,123.970640,191.349110
12:00:00,73.794417,119.006066,185.170308
12:30:00,70.393459,114.190870,179.032907
13:00:00,67.136724,109.514163,172.941632
13:30:00,64.012248,104.965844,166.899700
14:00:00,61.009269,100.536492,160.908937
14:30:00,58.118068,96.217268,154.969859
15:00:00,55.329813,91.999815,149.081729
15:30:00,52.636414,87.876149,143.242581
16:00:00,50.030370,83.838548,137.449206
16:30:00,47.504617,79.879427,131.697097
17:00:00,45.052378,75.991193,125.980341
17:30:00,42.666995,72.166073,120.291439
18:00:00,40.341761,68.395901,114.621036
