time,plate,mixing
0:00:00,295.000000,295.000000
0:10:00,246.385864,294.876201
0:20:00,204.657074,294.537014
0:30:00,168.544322,294.013212
0:40:00,136.885717,293.329575
0:50:00,108.520561,292.505220
1:00:00,82.035926,291.553115
1:10:00,54.746481,290.477000
1:20:00,8.613730,289.245869
1:30:00,7.670487,287.886917
1:40:00,7.648289,286.532998
1:50:00,7.626174,285.184138
2:00:00,7.604142,283.840310
2:10:00,7.582191,282.501490
2:20:00,7.560323,281.167650
2:30:00,7.538535,279.838767
2:40:00,7.516829,278.514814
2:50:00,7.495203,277.195765
3:00:00,7.473656,275.881597
3:10:00,7.452190,274.572282
3:20:00,7.430803,273.267797
3:30:00,7.409494,271.968116
3:40:00,7.388264,270.673213
3:50:00,7.367112,269.383064
4:00:00,7.346037,268.097644
4:10:00,7.325040,266.816928
4:20:00,7.304119,265.540892
4:30:00,7.283275,264.269509
4:40:00,7.262506,263.002756
4:50:00,7.241813,261.740608
5:00:00,7.221196,260.483040
5:10:00,7.200653,259.230028
5:20:00,7.180184,257.981547
5:30:00,7.159789,256.737572
5:40:00,7.139467,255.498080
5:50:00,7.119219,254.263046
6:00:00,7.099043,253.032446
