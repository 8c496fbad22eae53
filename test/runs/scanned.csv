time,plate,still,mixing
0:00:00,,,295.000000
0:10:00,295.000000,,
0:20:00,,294.646275,
0:30:00,,,294.974689
0:40:00,269.798092,,
0:50:00,,290.336534,
1:00:00,,,294.668246
1:10:00,248.573099,,
1:20:00,,282.858949,
1:30:00,,,293.827292
1:40:00,230.342187,,
1:50:00,,273.691027,
2:00:00,,,292.342665
2:10:00,214.426794,,
2:20:00,,263.736354,
2:30:00,,,290.191287
2:40:00,200.348875,,
2:50:00,,253.539872,
3:00:00,,,287.398524
3:10:00,187.763965,,
3:20:00,,243.422450,
3:30:00,,,284.015205
3:40:00,176.417705,,
3:50:00,,233.565512,
4:00:00,,,280.103769
4:10:00,166.117418,,
4:20:00,,224.064379,
4:30:00,,,275.730066
4:40:00,156.713390,,
4:50:00,,214.961870,
5:00:00,,,270.958662
5:10:00,148.086439,,
5:20:00,,206.269398,
5:30:00,,,265.850294
5:40:00,140.139580,,
5:50:00,,197.980166,
6:00:00,,,260.460624
6:10:00,132.792354,,
6:20:00,,190.077332,
6:30:00,,,254.839784
6:40:00,125.976927,,
6:50:00,,182.539029,
7:00:00,,,249.032365
7:10:00,119.635340,,
7:20:00,,175.341375,
7:30:00,,,243.077657
7:40:00,113.717541,,
7:50:00,,168.460247,
8:00:00,,,237.010018
8:10:00,108.179944,,
8:20:00,,161.872271,
8:30:00,,,230.859294
8:40:00,102.984344,,
8:50:00,,155.555346,
9:00:00,,,224.651250
9:10:00,98.097081,,
9:20:00,,149.488872,
9:30:00,,,218.407983
9:40:00,93.488386,,
9:50:00,,143.653811,
10:00:00,,,212.148306
10:10:00,89.131851,,
10:20:00,,138.032657,
10:30:00,,,205.888105
10:40:00,85.003996,,
10:50:00,,132.609340,
11:00:00,,,199.640646
11:10:00,81.083909,,
11:20:00,,127.369123,
11:30:00,,,193.416861
11:40:00,77.352936,,
11:50:00,,122.298477,
12:00:00,,,187.225588
12:10:00,73.794417,,
12:20:00,,117.384958,
12:30:00,,,181.073783
12:40:00,70.393459,,
12:50:00,,112.617094,
13:00:00,,,174.966704
13:10:00,67.136724,,
13:20:00,,107.984270,
13:30:00,,,168.908055
13:40:00,64.012248,,
13:50:00,,103.476622,
14:00:00,,,162.900115
14:10:00,61.009269,,
14:20:00,,99.084936,
14:30:00,,,156.943829
14:40:00,58.118068,,
14:50:00,,94.800544,
15:00:00,,,151.038874
15:10:00,55.329813,,
15:20:00,,90.615225,
15:30:00,,,145.183694
15:40:00,52.636414,,
15:50:00,,86.521095,
16:00:00,,,139.375496
16:10:00,50.030370,,
16:20:00,,82.510494,
16:30:00,,,133.610216
16:40:00,47.504617,,
16:50:00,,78.575851,
17:00:00,,,127.882426
17:10:00,45.052378,,
17:20:00,,74.709533,
17:30:00,,,122.185180
17:40:00,42.666995,,
17:50:00,,70.903663,
18:00:00,,,116.509780
