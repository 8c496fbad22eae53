time,plate,still,mixing
0:00:00,45.0000,46.0000,47.0000
0:30:00,44.9958,45.9958,46.9958
1:00:00,44.9917,45.9917,46.9917
1:30:00,44.9875,45.9875,46.9875
2:00:00,44.9833,45.9833,46.9833
2:30:00,44.9792,45.9792,46.9792
3:00:00,44.9750,45.9750,46.9750
3:30:00,44.9708,45.9708,46.9708
4:00:00,44.9667,45.9667,46.9667
4:30:00,44.9625,45.9625,46.9625
5:00:00,44.9583,45.9583,46.9583
5:30:00,44.9542,45.9542,46.9542
6:00:00,44.9500,45.9500,46.9500
6:30:00,44.9458,45.9458,46.9458
7:00:00,44.9417,45.9417,46.9417
7:30:00,44.9375,45.9375,46.9375
8:00:00,44.9333,45.9333,46.9333
8:30:00,44.9292,45.9292,46.9292
9:00:00,44.9250,45.9250,46.9250
9:30:00,44.9208,45.9208,46.9208
10:00:00,44.9167,45.9167,46.9167
10:30:00,44.9125,45.9125,46.9125
11:00:00,44.9083,45.9083,46.9083
11:30:00,44.9042,45.9042,46.9042
12:00:00,44.9000,45.9000,46.9000
12:30:00,44.8958,45.8958,46.8958
13:00:00,44.8917,45.8917,46.8917
13:30:00,44.8875,45.8875,46.8875
14:00:00,44.8833,45.8833,46.8833
14:30:00,44.8792,45.8792,46.8792
15:00:00,44.8750,45.8750,46.8750
15:30:00,44.8708,45.8708,46.8708
16:00:00,44.8667,45.8667,46.8667
16:30:00,44.8625,45.8625,46.8625
17:00:00,44.8583,45.8583,46.8583
17:30:00,44.8542,45.8542,46.8542
18:00:00,44.8500,45.8500,46.8500
18:30:00,44.8458,45.8458,46.8458
19:00:00,44.8417,45.8417,46.8417
19:30:00,44.8375,45.8375,46.8375
20:00:00,44.8333,45.8333,46.8333
20:30:00,44.8292,45.8292,46.8292
21:00:00,44.8250,45.8250,46.8250
21:30:00,44.8208,45.8208,46.8208
22:00:00,44.8167,45.8167,46.8167
22:30:00,44.8125,45.8125,46.8125
23:00:00,44.8083,45.8083,46.8083
23:30:00,44.8042,45.8042,46.8042
24:00:00,44.8000,45.8000,46.8000
