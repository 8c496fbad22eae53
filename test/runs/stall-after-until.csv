time,plate,still,mixing
0:00:00,295.000000,295.000000,295.000000
0:30:00,269.798092,292.220333,294.920015
1:00:00,248.573099,285.597808,294.455026
1:30:00,230.342187,276.870018,293.406406
2:00:00,214.426794,267.102715,291.699097
2:30:00,200.348875,256.942242,289.329481
3:00:00,187.763965,246.772760,286.333426
3:30:00,176.417705,236.814993,282.766834
4:00:00,166.117418,227.188439,278.693984
4:30:00,156.713390,217.950568,274.180693
5:00:00,148.086439,209.121480,269.290453
5:30:00,140.139580,200.699337,264.082402
6:00:00,132.792354,192.669963,258.610382
6:30:00,125.976927,185.012749,252.922663
7:00:00,119.635340,177.704241,247.062034
7:30:00,113.717541,170.720252,241.066096
8:00:00,108.179944,164.037084,234.967656
8:30:00,102.984344,157.632174,228.795152
9:00:00,98.097081,151.484409,222.573081
9:30:00,93.488386,145.574230,216.322406
10:00:00,89.131851,139.883628,210.060925
10:30:00,85.003996,134.396066,203.803617
11:00:00,81.083909,129.096377,197.562943
11:30:00,77.352936,123.970640,191.349110
12:00:00,73.794417,119.006066,185.170308
12:30:00,71.898056,117.109704,183.273946
13:00:00,71.200423,116.412072,182.576314
13:30:00,70.943779,116.155427,182.319669
14:00:00,70.849364,116.061013,182.225255
14:30:00,70.814631,116.026280,182.190522
15:00:00,70.801854,116.013502,182.177744
15:30:00,70.797153,116.008802,182.173044
16:00:00,70.795424,116.007072,182.171314
16:30:00,70.794788,116.006436,182.170678
17:00:00,70.794554,116.006202,182.170444
17:30:00,70.794467,116.006116,182.170358
18:00:00,70.794436,116.006084,182.170326
18:30:00,70.794424,116.006073,182.170315
19:00:00,70.794420,116.006068,182.170310
19:30:00,70.794418,116.006067,182.170309
20:00:00,70.794418,116.006066,182.170308
