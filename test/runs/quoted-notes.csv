time,plate,still,mixing,note
0:00:00,295.000000,295.000000,295.000000,
0:05:00,270.293734,293.492614,295.020080,
0:10:00,248.312820,289.640254,294.856286,
0:15:00,228.656496,284.049643,294.390890,
0:20:00,210.991899,277.193918,293.547866,
0:25:00,195.041487,269.441359,292.282483,
0:30:00,180.572932,261.077685,290.573257,
0:35:00,167.391008,252.323516,288.415732,
0:40:00,155.331044,243.348123,285.817702,
0:45:00,144.253650,234.280305,282.795533,
0:50:00,134.040481,225.217002,279.371369,
0:55:00,124.590828,216.230133,275.570995,
1:00:00,115.818908,207.372045,271.422234,
1:05:00,107.651737,198.679851,266.953749,
1:10:00,100.027499,190.178902,262.194159,
1:15:00,92.894356,181.885588,257.171402,
1:20:00,86.209657,173.809618,251.912295,
1:25:00,79.939495,165.955903,246.442242,
1:30:00,74.058558,158.326160,240.785067,
1:35:00,68.550157,150.920310,234.962946,
1:40:00,63.406170,143.737715,228.996425,
1:45:00,58.626488,136.778280,222.904512,
1:50:00,54.217262,130.043339,216.704826,
1:55:00,50.187202,123.536152,210.413786,
2:00:00,46.541625,117.261794,204.046812,
2:05:00,43.275281,111.226192,197.618470,
2:10:00,40.366815,105.434351,191.142516,
2:15:00,37.778282,99.888240,184.631795,
2:20:00,35.460832,94.585107,178.097979,6" flange
2:25:00,33.363766,89.516911,171.551217,
2:30:00,31.442260,84.670958,164.999765,
2:35:00,29.660886,80.031271,158.449672,
2:40:00,27.993218,75.580038,151.904530,
2:45:00,26.419588,71.298731,145.365270,
2:50:00,24.924756,67.168743,138.829951,
2:55:00,23.496250,63.171659,132.293482,
3:00:00,22.123359,59.289263,125.747210,
3:05:00,20.796519,55.503388,119.178286,
3:10:00,19.506890,51.795614,112.568706,"valve 2, open"
3:15:00,18.245992,48.146824,105.893802,
3:20:00,17.005335,44.536531,99.119871,
3:25:00,15.775962,40.941814,92.200274,
3:30:00,14.547770,37.335506,85.068731,"topped up
the trap"
3:35:00,13.308314,33.682763,77.626997,
3:40:00,12.040325,29.933732,69.720016,
3:45:00,10.715624,26.005348,61.078803,
3:50:00,9.276811,21.726437,51.159740,
3:55:00,7.560301,16.606769,38.495889,
4:00:00,4.364133,7.040121,13.033959,closed the 6" flange
4:05:00,3.200000,3.600000,4.500000,
4:10:00,3.200000,3.600000,4.500000,
4:15:00,3.200000,3.600000,4.500000,
4:20:00,3.200000,3.600000,4.500000,
4:25:00,3.200000,3.600000,4.500000,
4:30:00,3.200000,3.600000,4.500000,
4:35:00,3.200000,3.600000,4.500000,
4:40:00,3.200000,3.600000,4.500000,
4:45:00,3.200000,3.600000,4.500000,
4:50:00,3.200000,3.600000,4.500000,
4:55:00,3.200000,3.600000,4.500000,
5:00:00,3.200000,3.600000,4.500000,
5:05:00,3.200000,3.600000,4.500000,
5:10:00,3.200000,3.600000,4.500000,
5:15:00,3.200000,3.600000,4.500000,
5:20:00,3.200000,3.600000,4.500000,
5:25:00,3.200000,3.600000,4.500000,
5:30:00,3.200000,3.600000,4.500000,
5:35:00,3.200000,3.600000,4.500000,
5:40:00,3.200000,3.600000,4.500000,
5:45:00,3.200000,3.600000,4.500000,
5:50:00,3.200000,3.600000,4.500000,
5:55:00,3.200000,3.600000,4.500000,
6:00:00,3.200000,3.600000,4.500000,
