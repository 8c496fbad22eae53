time,plate,still,mixing
0:00:00,295.000000,295.000000,295.000000
0:10:00,246.385782,294.799910,294.990648
0:20:00,204.656505,294.270492,294.934909
0:30:00,168.542575,293.482045,294.802250
0:40:00,136.881816,292.487832,294.573561
0:50:00,108.513028,291.326704,294.237783
1:00:00,82.021883,290.023980,293.789178
1:10:00,54.716487,288.587883,293.224823
1:20:00,8.497929,286.969387,292.540538
1:30:00,7.626830,285.220817,291.726572
1:40:00,7.599453,283.551610,290.800456
1:50:00,7.573146,281.947567,289.785021
2:00:00,7.547720,280.397168,288.698675
2:10:00,7.523022,278.891105,287.556255
2:20:00,7.498929,277.421866,286.369726
2:30:00,7.475341,275.983383,285.148730
2:40:00,7.452178,274.570754,283.901043
2:50:00,7.429375,273.180023,282.632930
3:00:00,7.406878,271.807990,281.349439
3:10:00,7.384646,270.452071,280.054638
3:20:00,7.362645,269.110179,278.751801
3:30:00,7.340846,267.780623,277.443563
3:40:00,7.319226,266.462038,276.132044
3:50:00,7.297769,265.153315,274.818947
4:00:00,7.276459,263.853558,273.505642
4:10:00,7.255284,262.562039,272.193224
4:20:00,7.234235,261.278167,270.882574
4:30:00,7.213303,260.001459,269.574395
4:40:00,7.192482,258.731524,268.269248
4:50:00,7.171767,257.468039,266.967579
5:00:00,7.151153,256.210742,265.669744
5:10:00,7.130638,254.959413,264.376022
5:20:00,7.110217,253.713874,263.086635
5:30:00,7.089889,252.473974,261.801755
5:40:00,7.069651,251.239588,260.521515
5:50:00,7.049502,250.010609,259.246018
6:00:00,7.029440,248.786948,257.975340
6:10:00,7.009464,247.568527,256.709539
6:20:00,6.989573,246.355279,255.448655
6:30:00,6.969766,245.147144,254.192715
6:40:00,6.950041,243.944071,252.941738
6:50:00,6.930399,242.746012,251.695730
7:00:00,6.910839,241.552924,250.454695
