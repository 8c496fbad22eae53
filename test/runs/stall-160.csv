time,plate,still,mixing
0:00:00,295.000000,295.000000,295.000000
0:20:00,256.452195,287.183827,294.985327
0:40:00,231.940275,272.213700,292.046198
1:00:00,215.450538,256.733643,286.135065
1:20:00,203.845160,242.860226,278.117270
1:40:00,195.378423,231.023253,268.913125
2:00:00,189.017398,221.080323,259.254861
2:20:00,184.117704,212.740706,249.657501
2:40:00,180.260411,205.714771,240.454116
3:00:00,177.164704,199.757465,231.842132
3:20:00,174.637984,194.673386,223.923820
3:40:00,172.545661,190.309817,216.737393
4:00:00,170.792051,186.547531,210.279480
4:20:00,169.307926,183.292577,204.520846
4:40:00,168.042236,180.469828,199.417167
5:00:00,166.956556,178.018178,194.916282
5:20:00,166.021328,175.887077,190.963015
5:40:00,165.213302,174.034056,187.502298
6:00:00,164.513800,172.422966,184.481136
6:20:00,163.907522,171.022717,181.849779
6:40:00,163.381716,169.806368,179.562346
7:00:00,162.925613,168.750446,177.577095
7:20:00,162.530012,167.834433,175.856433
7:40:00,162.186992,167.040359,174.366786
8:00:00,161.889694,166.352479,173.078359
8:20:00,161.632153,165.756994,171.964858
8:40:00,161.409175,165.241822,171.003173
9:00:00,161.216227,164.796395,170.173068
9:20:00,161.049356,164.411479,169.456875
9:40:00,160.905110,164.079016,168.839202
10:00:00,160.780484,163.791985,168.306672
10:20:00,160.672855,163.544276,167.847675
10:40:00,160.579943,163.330576,167.452149
11:00:00,160.499767,163.146273,167.111382
11:20:00,160.430602,162.987367,166.817842
11:40:00,160.370954,162.850391,166.565019
12:00:00,160.319527,162.732343,166.347289
12:20:00,160.275198,162.630626,166.159800
12:40:00,160.236995,162.542996,165.998366
13:00:00,160.204078,162.467511,165.859375
13:20:00,160.175720,162.402497,165.739714
13:40:00,160.151292,162.346506,165.636701
14:00:00,160.130253,162.298292,165.548023
14:20:00,160.112133,162.256777,165.471687
14:40:00,160.096531,162.221032,165.405979
15:00:00,160.083096,162.190258,165.349421
15:20:00,160.071529,162.163765,165.300738
15:40:00,160.061570,162.140958,165.258836
16:00:00,160.052996,162.121325,165.222770
16:20:00,160.045616,162.104425,165.191729
16:40:00,160.039262,162.089878,165.165012
17:00:00,160.033793,162.077357,165.142017
17:20:00,160.029086,162.066579,165.122226
17:40:00,160.025034,162.057302,165.105193
18:00:00,160.021546,162.049318,165.090533
18:20:00,160.018544,162.042446,165.077916
18:40:00,160.015960,162.036531,165.067057
19:00:00,160.013736,162.031440,165.057712
19:20:00,160.011822,162.027059,165.049668
19:40:00,160.010174,162.023288,165.042746
20:00:00,160.008757,162.020043,165.036788
