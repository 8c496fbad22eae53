time,plate,still,mixing
0:00:00,295.000000,295.000000,295.000000
0:10:00,248.312820,289.640254,294.856286
0:20:00,210.991899,277.193918,293.547866
0:30:00,180.572932,261.077685,290.573257
0:40:00,155.331044,243.348123,285.817702
0:50:00,134.040481,225.217002,279.371369
1:00:00,115.818908,207.372045,271.422234
1:10:00,100.027499,190.178902,262.194159
1:20:00,86.209657,173.809618,251.912295
1:30:00,74.058558,158.326160,240.785067
1:40:00,63.406170,143.737715,228.996425
1:50:00,54.217262,130.043339,216.704826
2:00:00,46.541625,117.261794,204.046812
2:10:00,40.366815,105.434351,191.142516
2:20:00,35.460832,94.585107,178.097979
2:30:00,31.442260,84.670958,164.999765
2:40:00,27.993218,75.580038,151.904530
2:50:00,24.924756,67.168743,138.829951
3:00:00,22.123359,59.289263,125.747210
3:10:00,19.506890,51.795614,112.568706
3:20:00,17.005335,44.536531,99.119871
3:30:00,14.547770,37.335506,85.068731
3:40:00,12.040325,29.933732,69.720016
3:50:00,9.276811,21.726437,51.159740
4:00:00,4.364133,7.040121,13.033959
4:10:00,3.200000,3.600000,4.500000
4:20:00,3.200000,3.600000,4.500000
4:30:00,3.200000,3.600000,4.500000
4:40:00,3.200000,3.600000,4.500000
4:50:00,3.200000,3.600000,4.500000
5:00:00,3.200000,3.600000,4.500000
5:10:00,3.200000,3.600000,4.500000
5:20:00,3.200000,3.600000,4.500000
5:30:00,3.200000,3.600000,4.500000
5:40:00,3.200000,3.600000,4.500000
5:50:00,3.200000,3.600000,4.500000
6:00:00,3.200000,3.600000,4.500000
6:10:00,3.200000,3.600000,4.500000
6:20:00,3.200000,3.600000,4.500000
6:30:00,3.200000,3.600000,4.500000
6:40:00,3.200000,3.600000,4.500000
6:50:00,3.200000,3.600000,4.500000
7:00:00,3.200000,3.600000,4.500000
7:10:00,3.200000,3.600000,4.500000
7:20:00,3.200000,3.600000,4.500000
7:30:00,3.200000,3.600000,4.500000
7:40:00,3.200000,3.600000,4.500000
7:50:00,3.200000,3.600000,4.500000
8:00:00,3.200000,3.600000,4.500000
