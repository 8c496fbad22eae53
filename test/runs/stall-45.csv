time,plate,still,mixing
0:00:00,80.000000,80.000000,80.000000
0:20:00,62.210139,74.676700,79.335716
0:40:00,54.453835,66.438446,75.032880
1:00:00,50.847647,59.880486,68.631834
1:20:00,48.776746,55.208127,62.093434
1:40:00,47.421544,51.908128,56.665690
2:00:00,46.503324,49.631984,52.799524
2:20:00,45.897868,48.144388,50.337807
2:40:00,45.518970,47.228275,48.876567
3:00:00,45.293199,46.689822,48.041805
3:20:00,45.163316,46.382882,47.574411
3:40:00,45.090220,46.211089,47.315507
4:00:00,45.049608,46.115938,47.172934
4:20:00,45.027207,46.063545,47.094678
4:40:00,45.014900,46.034788,47.051800
5:00:00,45.008153,46.019033,47.028331
5:20:00,45.004460,46.010410,47.015492
5:40:00,45.002439,46.005692,47.008471
6:00:00,45.001334,46.003112,47.004631
6:20:00,45.000729,46.001702,47.002532
6:40:00,45.000399,46.000930,47.001384
7:00:00,45.000218,46.000509,47.000757
7:20:00,45.000119,46.000278,47.000414
7:40:00,45.000065,46.000152,47.000226
8:00:00,45.000036,46.000083,47.000124
8:20:00,45.000019,46.000045,47.000068
8:40:00,45.000011,46.000025,47.000037
9:00:00,45.000006,46.000014,47.000020
9:20:00,45.000003,46.000007,47.000011
9:40:00,45.000002,46.000004,47.000006
10:00:00,45.000001,46.000002,47.000003
10:20:00,45.000001,46.000001,47.000002
10:40:00,45.000000,46.000001,47.000001
11:00:00,45.000000,46.000000,47.000001
11:20:00,45.000000,46.000000,47.000000
11:40:00,45.000000,46.000000,47.000000
12:00:00,45.000000,46.000000,47.000000
12:20:00,45.000000,46.000000,47.000000
12:40:00,45.000000,46.000000,47.000000
13:00:00,45.000000,46.000000,47.000000
13:20:00,45.000000,46.000000,47.000000
13:40:00,45.000000,46.000000,47.000000
14:00:00,45.000000,46.000000,47.000000
14:20:00,45.000000,46.000000,47.000000
14:40:00,45.000000,46.000000,47.000000
15:00:00,45.000000,46.000000,47.000000
15:20:00,45.000000,46.000000,47.000000
15:40:00,45.000000,46.000000,47.000000
16:00:00,45.000000,46.000000,47.000000
