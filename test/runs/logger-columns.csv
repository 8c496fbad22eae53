time,status,mixing,50K flange,still,4K plate,P1,P2,P3,flow,note
0:00:00,idle,293.000000,293.00,293.000000,293.000000,2.1e-5,-0.3,0,,ok
0:30:00,idle,293.000000,293.00,293.000000,293.000000,2.1e-5,-0.3,0,,ok
1:00:00,idle,293.000000,293.00,293.000000,293.000000,2.1e-5,-0.3,0,,ok
1:30:00,idle,293.000000,293.00,293.000000,293.000000,2.1e-5,-0.3,0,,ok
2:00:00,idle,293.000000,293.00,293.000000,293.000000,2.1e-5,-0.3,0,,ok
2:30:00,idle,293.000000,293.00,293.000000,293.000000,2.1e-5,-0.3,0,,ok
3:00:00,on,293.000000,293.00,293.000000,293.000000,2.1e-5,-0.3,0,,ok
3:30:00,on,292.924866,271.65,289.881537,266.850903,2.1e-5,-0.3,0,,ok
4:00:00,on,292.362576,252.15,282.563986,244.965555,2.1e-5,-0.3,0,,ok
4:30:00,on,291.080628,234.32,273.081481,226.248218,2.1e-5,-0.3,0,,ok
5:00:00,on,289.007110,218.02,262.624360,209.961058,2.1e-5,-0.3,0,,ok
5:30:00,on,286.157388,203.13,251.879333,195.593950,2.1e-5,-0.3,0,,ok
6:00:00,on,282.591322,189.52,241.232186,182.783799,2.1e-5,-0.3,0,,ok
6:30:00,on,278.388587,177.08,230.889631,171.264090,2.1e-5,-0.3,0,,ok
7:00:00,on,273.634723,165.71,220.952766,160.833076,2.1e-5,-0.3,0,,ok
7:30:00,on,268.413515,155.32,211.461339,151.333499,2.1e-5,-0.3,0,,ok
8:00:00,on,262.803092,145.83,202.420332,142.639513,2.1e-5,-0.3,0,,ok
8:30:00,on,256.874180,137.15,193.815808,134.648109,2.1e-5,-0.3,0,,ok
9:00:00,on,250.689565,129.22,185.624278,127.273394,2.1e-5,-0.3,0,,ok
9:30:00,on,244.304229,121.97,177.818131,120.442677,2.1e-5,-0.3,0,,ok
10:00:00,on,237.765821,115.35,170.368721,114.093727,2.1e-5,-0.3,0,,ok
10:30:00,on,231.115279,109.29,163.248036,108.172797,2.1e-5,-0.3,0,,ok
11:00:00,on,224.387499,103.76,156.429552,102.633155,2.1e-5,-0.3,0,,ok
11:30:00,on,217.611989,98.70,149.888596,97.433966,2.1e-5,-0.3,0,,ok
12:00:00,on,210.813476,94.08,143.602443,92.539408,2.1e-5,-0.3,0,,ok
12:30:00,on,204.012463,89.85,137.550271,87.917973,2.1e-5,-0.3,0,,ok
13:00:00,on,197.225715,85.99,131.713028,83.541885,2.1e-5,-0.3,0,,ok
13:30:00,on,190.466688,82.47,126.073281,79.386626,2.1e-5,-0.3,0,,ok
14:00:00,on,183.745898,79.24,120.615046,75.430523,2.1e-5,-0.3,0,,ok
14:30:00,on,177.071230,76.29,115.323625,71.654408,2.1e-5,-0.3,0,,ok
15:00:00,on,170.448204,73.60,110.185445,68.041310,2.1e-5,-0.3,0,,ok
15:30:00,on,163.880178,71.14,105.187914,64.576192,2.1e-5,-0.3,0,,ok
16:00:00,on,157.368507,68.89,100.319274,61.245707,2.1e-5,-0.3,0,,ok
16:30:00,on,150.912657,66.83,95.568469,58.037975,2.1e-5,-0.3,0,,ok
17:00:00,on,144.510251,64.95,90.924997,54.942365,2.1e-5,-0.3,0,,ok
17:30:00,on,138.157071,63.24,86.378765,51.949282,2.1e-5,-0.3,0,,ok
18:00:00,on,131.846972,61.67,81.919919,49.049934,2.1e-5,-0.3,0,,ok
18:30:00,on,125.571713,60.23,77.538637,46.236095,2.1e-5,-0.3,0,,ok
19:00:00,on,119.320660,58.92,73.224869,43.499818,2.1e-5,-0.3,0,,ok
19:30:00,on,113.080321,57.72,68.968001,40.833123,2.1e-5,-0.3,0,,ok
20:00:00,on,106.833618,56.63,64.756378,38.227617,2.1e-5,-0.3,0,,ok
20:30:00,on,100.558775,55.63,60.576647,35.674024,2.1e-5,-0.3,0,,ok
21:00:00,on,94.227575,54.71,56.412771,33.161576,2.1e-5,-0.3,0,,ok
21:30:00,on,87.802560,53.88,52.244521,30.677150,2.1e-5,-0.3,0,,ok
22:00:00,on,81.232314,53.11,48.045001,28.203914,2.1e-5,-0.3,0,,ok
22:30:00,on,74.443072,52.41,43.776277,25.718980,2.1e-5,-0.3,0,,ok
23:00:00,on,67.322484,51.78,39.380946,23.188854,2.1e-5,-0.3,0,,ok
23:30:00,on,59.684484,51.19,34.763767,20.559490,2.1e-5,-0.3,0,,ok
24:00:00,on,51.179506,50.66,29.744437,17.730590,2.1e-5,-0.3,0,,ok
24:30:00,on,40.992224,50.17,23.897919,14.468578,2.1e-5,-0.3,0,,ok
25:00:00,on,25.966749,49.73,15.561552,9.865267,2.1e-5,-0.3,0,,ok
25:30:00,on,3.600000,49.32,3.300000,3.100000,2.1e-5,-0.3,0,,ok
26:00:00,on,3.600000,48.95,3.300000,3.100000,2.1e-5,-0.3,0,,ok
26:30:00,on,3.600000,48.61,3.300000,3.100000,2.1e-5,-0.3,0,,ok
27:00:00,on,3.600000,48.30,3.300000,3.100000,2.1e-5,-0.3,0,,ok
27:30:00,on,3.600000,48.01,3.300000,3.100000,2.1e-5,-0.3,0,,ok
28:00:00,on,3.600000,47.76,3.300000,3.100000,2.1e-5,-0.3,0,,ok
28:30:00,on,3.600000,47.52,3.300000,3.100000,2.1e-5,-0.3,0,,ok
29:00:00,on,3.600000,47.30,3.300000,3.100000,2.1e-5,-0.3,0,,ok
29:30:00,on,3.600000,47.10,3.300000,3.100000,2.1e-5,-0.3,0,,ok
30:00:00,on,3.600000,46.92,3.300000,3.100000,2.1e-5,-0.3,0,,ok
30:30:00,on,3.600000,46.76,3.300000,3.100000,2.1e-5,-0.3,0,,ok
31:00:00,on,3.600000,46.61,3.300000,3.100000,2.1e-5,-0.3,0,,ok
31:30:00,on,3.600000,46.47,3.300000,3.100000,2.1e-5,-0.3,0,,ok
32:00:00,on,3.600000,46.34,3.300000,3.100000,2.1e-5,-0.3,0,,ok
32:30:00,on,3.600000,46.23,3.300000,3.100000,2.1e-5,-0.3,0,,ok
33:00:00,on,3.600000,46.12,3.300000,3.100000,2.1e-5,-0.3,0,,ok
33:30:00,on,3.600000,46.02,3.300000,3.100000,2.1e-5,-0.3,0,,ok
34:00:00,on,3.600000,45.94,3.300000,3.100000,2.1e-5,-0.3,0,,ok
34:30:00,on,3.600000,45.86,3.300000,3.100000,2.1e-5,-0.3,0,,ok
35:00:00,on,3.600000,45.78,3.300000,3.100000,2.1e-5,-0.3,0,,ok
35:30:00,on,3.600000,45.71,3.300000,3.100000,2.1e-5,-0.3,0,,ok
36:00:00,on,3.600000,45.65,3.300000,3.100000,2.1e-5,-0.3,0,,ok
36:30:00,on,3.600000,45.60,3.300000,3.100000,2.1e-5,-0.3,0,,ok
37:00:00,on,3.600000,45.55,3.300000,3.100000,2.1e-5,-0.3,0,,ok
37:30:00,on,3.600000,45.50,3.300000,3.100000,2.1e-5,-0.3,0,,ok
38:00:00,on,3.600000,45.46,3.300000,3.100000,2.1e-5,-0.3,0,,ok
38:30:00,on,3.600000,45.42,3.300000,3.100000,2.1e-5,-0.3,0,,ok
39:00:00,on,3.600000,45.38,3.300000,3.100000,2.1e-5,-0.3,0,,ok
