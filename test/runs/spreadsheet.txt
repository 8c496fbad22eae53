Fitted 98 rows, from 0:00:00 to 8:00:00.

stage     capacity   knee  conductance    lag  start  floor  residual
               J/K      K          W/K      h      K      K     K rms
4K plate      4000  66.00        1.150  1.563  295.0  3.200     0.000
still         1600  52.00       0.6200  1.107  295.0  3.600     0.000
stage 3      870.0  79.00       0.2100  1.151  295.0  4.400     0.000

Capacities are at 300 K. Each conductance leads to the stage above, or to the pulse tube.
Both are scaled to the plate's capacity, which is given and not fitted.

Slowest link between stages: still to stage 3.
Last reading that's too warm: 4K plate, at 3:55:00.
Condensing may start at 3:58:20.
