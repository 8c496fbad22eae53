time,plate,mixing
0:00:00,295.000000,295.000000
0:02:00,284.660040,294.983809
0:04:00,274.640292,294.940539
0:06:00,264.928922,294.871095
0:08:00,255.514430,294.776350
0:10:00,246.385632,294.657143
0:12:00,237.531638,294.514279
0:14:00,228.941843,294.348532
0:16:00,220.605900,294.160646
0:18:00,212.513707,293.951333
0:20:00,204.655384,293.721278
0:22:00,197.021254,293.471136
0:24:00,189.601819,293.201536
0:26:00,182.387737,292.913078
0:28:00,175.369794,292.606336
0:30:00,168.538875,292.281856
0:32:00,161.885933,291.940162
0:34:00,155.401947,291.581749
0:36:00,149.077878,291.207085
0:38:00,142.904621,290.816617
0:40:00,136.872941,290.410763
0:42:00,130.973394,289.989913
0:44:00,125.196243,289.554435
0:46:00,119.531333,289.104664
0:48:00,113.967953,288.640909
0:50:00,108.494639,288.163447
0:52:00,103.098931,287.672523
0:54:00,97.767033,287.168343
0:56:00,92.483352,286.651077
0:58:00,87.229850,286.120843
1:00:00,81.985100,285.577710
