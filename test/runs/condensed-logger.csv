time,mixing,flow,4K plate,still
0:00:00,293.0,off,293.0,293.0
0:30:00,293.0,off,293.0,293.0
1:00:00,293.0,off,293.0,293.0
1:30:00,293.0,off,293.0,293.0
2:00:00,293.0,off,293.0,293.0
2:30:00,293.0,off,293.0,293.0
3:00:00,293.000000,off,293.000000,293.000000
3:30:00,292.924866,off,266.850903,289.881537
4:00:00,292.362576,off,244.965555,282.563986
4:30:00,291.080628,off,226.248218,273.081481
5:00:00,289.007110,off,209.961058,262.624360
5:30:00,286.157388,off,195.593950,251.879333
6:00:00,282.591322,off,182.783799,241.232186
6:30:00,278.388587,off,171.264090,OVL
7:00:00,273.634723,off,160.833076,OVL
7:30:00,268.413515,off,151.333499,211.461339
8:00:00,262.803092,off,142.639513,202.420332
8:30:00,256.874180,off,134.648109,193.815808
9:00:00,250.689565,off,127.273394,185.624278
9:30:00,244.304229,off,120.442677,177.818131
10:00:00,237.765821,off,114.093727,170.368721
10:30:00,231.115279,off,108.172797,163.248036
11:00:00,224.387499,off,102.633155,156.429552
11:30:00,217.611989,off,97.433966,149.888596
12:00:00,210.813476,off,92.539408,143.602443
12:30:00,204.012463,off,87.917973,137.550271
13:00:00,197.225715,off,83.541885,131.713028
13:30:00,190.466688,off,79.386626,126.073281
14:00:00,183.745898,off,75.430523,120.615046
14:30:00,177.071230,off,71.654408,115.323625
15:00:00,170.448204,off,68.041310,110.185445
15:30:00,163.880178,off,64.576192,105.187914
16:00:00,157.368507,off,61.245707,100.319274
16:30:00,150.912657,off,58.037975,95.568469
17:00:00,144.510251,off,54.942365,90.924997
17:30:00,138.157071,off,51.949282,86.378765
18:00:00,131.846972,off,49.049934,81.919919
18:30:00,125.571713,off,46.236095,77.538637
19:00:00,119.320660,off,43.499818,73.224869
19:30:00,113.080321,off,40.833123,68.968001
20:00:00,106.833618,off,38.227617,64.756378
20:30:00,100.558775,off,35.674024,60.576647
21:00:00,94.227575,off,33.161576,56.412771
21:30:00,87.802560,off,30.677150,52.244521
22:00:00,81.232314,off,28.203914,48.045001
22:30:00,74.443072,off,25.718980,43.776277
23:00:00,67.322484,off,23.188854,39.380946
23:30:00,59.684484,off,20.559490,34.763767
24:00:00,51.179506,off,17.730590,29.744437
24:30:00,40.992224,off,14.468578,23.897919
25:00:00,25.966749,off,9.865267,15.561552
25:30:00,3.600000,off,3.100000,3.300000
26:00:00,3.600000,off,3.100000,3.300000
26:30:00,3.600000,off,3.100000,3.300000
27:00:00,3.600000,off,3.100000,3.300000
27:30:00,3.600000,off,3.100000,3.300000
28:00:00,3.600000,off,3.100000,3.300000
28:30:00,3.600000,off,3.100000,3.300000
29:00:00,3.600000,off,3.100000,3.300000
29:30:00,3.600000,off,3.100000,3.300000
30:00:00,3.600000,off,3.100000,3.300000
30:30:00,3.600000,off,3.100000,3.300000
31:00:00,3.600000,off,3.100000,3.300000
31:30:00,3.600000,off,3.100000,3.300000
32:00:00,3.600000,off,3.100000,3.300000
32:30:00,3.600000,off,3.100000,3.300000
33:00:00,3.600000,off,3.100000,3.300000
33:30:00,3.600000,off,3.100000,3.300000
34:00:00,3.600000,off,3.100000,3.300000
34:30:00,3.600000,off,3.100000,3.300000
35:00:00,3.600000,off,3.100000,3.300000
35:30:00,3.600000,off,3.100000,3.300000
36:00:00,3.600000,off,3.100000,3.300000
36:30:00,3.600000,off,3.100000,3.300000
37:00:00,3.600000,off,3.100000,3.300000
37:30:00,3.600000,off,3.100000,3.300000
38:00:00,3.600000,off,3.100000,3.300000
38:30:00,3.600000,off,3.100000,3.300000
39:00:00,3.600000,off,3.100000,3.300000
39:30:00,OVL,0.45,3.3,0
40:00:00,OVL,0.45,3.3,0.85
40:30:00,OVL,0.45,3.3,0.85
41:00:00,OVL,0.45,3.3,0
41:30:00,OVL,0.45,3.3,0.85
42:00:00,OVL,0.45,3.3,0.85
42:30:00,OVL,0.45,3.3,0
43:00:00,OVL,0.45,3.3,0.85
43:30:00,OVL,0.45,3.3,0.85
44:00:00,OVL,0.45,3.3,0
44:30:00,OVL,0.45,3.3,0.85
45:00:00,OVL,0.45,3.3,0.85
45:30:00,OVL,0.45,3.3,0
46:00:00,OVL,0.45,3.3,0.85
46:30:00,OVL,0.45,3.3,0.85
47:00:00,OVL,0.45,3.3,0
47:30:00,OVL,0.45,3.3,0.85
48:00:00,OVL,0.45,3.3,0.85
48:30:00,OVL,0.45,3.3,0
49:00:00,OVL,0.45,3.3,0.85
49:30:00,OVL,0.45,3.3,0.85
50:00:00,OVL,0.45,3.3,0
