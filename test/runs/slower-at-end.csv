time,plate,still,mixing
0:00:00,295.000000,295.000000,295.000000
0:01:00,290.556051,294.945609,295.012881
0:02:00,286.220076,294.790157,295.023969
0:03:00,281.988630,294.539266,295.031998
0:04:00,277.858395,294.198288,295.035791
0:05:00,273.826179,293.772318,295.034256
0:06:00,269.888912,293.266204,295.026378
0:07:00,266.043635,292.684561,295.011221
0:08:00,262.287500,292.031782,294.987917
0:09:00,258.617765,291.312048,294.955669
0:10:00,255.031789,290.529340,294.913742
0:11:00,251.527028,289.687446,294.861463
0:12:00,248.101030,288.789971,294.798214
0:13:00,244.751435,287.840348,294.723433
0:14:00,241.475964,286.841840,294.636608
0:15:00,238.272426,285.797557,294.537277
0:16:00,235.138705,284.710454,294.425022
0:17:00,232.072762,283.583346,294.299468
0:18:00,229.072630,282.418908,294.160281
0:19:00,226.136414,281.219686,294.007165
0:20:00,223.262285,279.988102,293.839862
0:21:00,220.448478,278.726457,293.658144
0:22:00,217.693289,277.436943,293.461819
0:23:00,214.995077,276.121639,293.250723
0:24:00,212.352255,274.782524,293.024720
0:25:00,209.763293,273.421480,292.783702
0:26:00,207.226712,272.040292,292.527585
0:27:00,204.741086,270.640659,292.256309
0:28:00,202.305035,269.224192,291.969836
0:29:00,199.917229,267.792423,291.668148
0:30:00,197.576381,266.346807,291.351247
0:31:00,195.281248,264.888722,291.019154
0:32:00,193.030630,263.419478,290.671904
0:33:00,190.823365,261.940318,290.309551
0:34:00,188.658331,260.452420,289.932161
0:35:00,186.534443,258.956902,289.539817
0:36:00,184.450653,257.454822,289.132612
0:37:00,182.405944,255.947184,288.710652
0:38:00,180.399336,254.434939,288.274053
0:39:00,178.429878,252.918986,287.822943
0:40:00,176.496652,251.400179,287.357459
0:41:00,174.598769,249.879323,286.877745
0:42:00,172.735366,248.357181,286.383955
0:43:00,170.905611,246.834474,285.876249
0:44:00,169.108697,245.311883,285.354796
0:45:00,167.343841,243.790051,284.819768
0:46:00,165.610287,242.269587,284.271346
0:47:00,163.907301,240.751062,283.709713
0:48:00,162.234173,239.235017,283.135059
0:49:00,160.590213,237.721962,282.547577
0:50:00,158.974754,236.212376,281.947463
0:51:00,157.387148,234.706710,281.334919
0:52:00,155.826769,233.205389,280.710148
0:53:00,154.293007,231.708810,280.073354
0:54:00,152.785271,230.217350,279.424748
0:55:00,151.302989,228.731359,278.764537
0:56:00,149.845606,227.251165,278.092934
0:57:00,148.412581,225.777077,277.410151
0:58:00,147.003390,224.309384,276.716403
0:59:00,145.617527,222.848353,276.011903
1:00:00,144.254496,221.394236,275.296867
1:01:00,142.913819,219.947267,274.571510
1:02:00,141.595029,218.507663,273.836047
1:03:00,140.297674,217.075626,273.090694
1:04:00,139.021314,215.651343,272.335665
1:05:00,137.765521,214.234987,271.571175
1:06:00,136.529881,212.826718,270.797438
1:07:00,135.313988,211.426682,270.014667
1:08:00,134.117450,210.035016,269.223074
1:09:00,132.939884,208.651841,268.422869
1:10:00,131.780918,207.277272,267.614263
1:11:00,130.640191,205.911411,266.797464
1:12:00,129.517349,204.554349,265.972678
1:13:00,128.412050,203.206172,265.140112
1:14:00,127.323959,201.866954,264.299969
1:15:00,126.252751,200.536760,263.452452
1:16:00,125.198109,199.215651,262.597760
1:17:00,124.159723,197.903675,261.736093
1:18:00,123.137294,196.600879,260.867646
1:19:00,122.130526,195.307299,259.992615
1:20:00,121.139134,194.022966,259.111192
1:21:00,120.162839,192.747906,258.223568
1:22:00,119.201368,191.482137,257.329931
1:23:00,118.254455,190.225674,256.430467
1:24:00,117.321841,188.978525,255.525361
1:25:00,116.403272,187.740696,254.614794
1:26:00,115.498502,186.512186,253.698945
1:27:00,114.607288,185.292990,252.777993
1:28:00,113.729396,184.083100,251.852112
1:29:00,112.864593,182.882504,250.921475
1:30:00,112.012654,181.691186,249.986251
1:31:00,111.173360,180.509127,249.046610
1:32:00,110.346495,179.336304,248.102717
1:33:00,109.531848,178.172692,247.154734
1:34:00,108.729212,177.018264,246.202823
1:35:00,107.938386,175.872989,245.247143
1:36:00,107.159172,174.736833,244.287849
1:37:00,106.391377,173.609761,243.325095
1:38:00,105.634812,172.491737,242.359033
1:39:00,104.889289,171.382719,241.389812
1:40:00,104.154629,170.282668,240.417578
1:41:00,103.430652,169.191539,239.442477
1:42:00,102.717184,168.109289,238.464649
1:43:00,102.014053,167.035870,237.484235
1:44:00,101.321092,165.971235,236.501372
1:45:00,100.638135,164.915335,235.516195
1:46:00,99.965021,163.868119,234.528837
1:47:00,99.301591,162.829537,233.539429
1:48:00,98.647688,161.799536,232.548099
1:49:00,98.003161,160.778062,231.554972
1:50:00,97.367858,159.765061,230.560174
1:51:00,96.741632,158.760477,229.563824
1:52:00,96.124338,157.764256,228.566044
1:53:00,95.515834,156.776340,227.566950
1:54:00,94.915978,155.796672,226.566657
1:55:00,94.324634,154.825195,225.565279
1:56:00,93.741666,153.861850,224.562926
1:57:00,93.166940,152.906577,223.559708
1:58:00,92.600326,151.959319,222.555730
1:59:00,92.041694,151.020015,221.551098
2:00:00,91.490918,150.088606,220.545915
2:30:00,78.064076,125.515379,190.567705
3:00:00,68.985884,106.384769,162.086429
3:30:00,62.536210,91.293714,136.074269
4:00:00,57.701075,79.170103,112.900548
4:30:00,53.923049,69.291753,92.723975
5:00:00,50.917729,61.267483,75.858032
5:30:00,48.579349,55.026171,63.001230
6:00:00,46.916071,50.694816,54.736931
6:30:00,45.909513,48.175986,50.398483
7:00:00,45.397218,46.937334,48.423678
7:30:00,45.166060,46.389354,47.584223
8:00:00,45.068071,46.159169,47.237640
8:30:00,45.027674,46.064636,47.096306
9:00:00,45.011212,46.026176,47.038970
