time,plate,mixing
0:00:00,295.000000,295.000000
0:15:00,224.792960,294.253862
0:30:00,168.633629,292.275948
0:45:00,122.492515,289.323882
1:00:00,82.201231,285.569917
1:15:00,38.359547,281.067310
1:30:00,7.670699,275.678285
1:45:00,7.581821,270.258423
2:00:00,7.494295,264.920935
2:15:00,7.408092,259.664022
2:30:00,7.323182,254.485905
2:45:00,7.239535,249.384819
3:00:00,7.157124,244.359013
3:15:00,7.075919,239.406750
3:30:00,6.995893,234.526305
3:45:00,6.917017,229.715961
4:00:00,6.839264,224.974012
4:15:00,6.762604,220.298755
4:30:00,6.687011,215.688495
4:45:00,6.612456,211.141539
5:00:00,6.538912,206.656193
5:15:00,6.466351,202.230762
5:30:00,6.394745,197.863547
5:45:00,6.324066,193.552841
6:00:00,6.254286,189.296926
6:15:00,6.185376,185.094071
6:30:00,6.117308,180.942527
6:45:00,6.050052,176.840521
7:00:00,5.983580,172.786257
7:15:00,5.917861,168.777902
7:30:00,5.852864,164.813589
7:45:00,5.788558,160.891402
8:00:00,5.724911,157.009375
8:15:00,5.661889,153.165479
8:30:00,5.599459,149.357612
8:45:00,5.537583,145.583589
9:00:00,5.476225,141.841124
