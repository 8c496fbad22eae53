Fitted 49 rows, from 0:00:00 to 16:00:00.

stage   capacity   knee  conductance    lag  start    floor  residual
             J/K      K          W/K      h      K        K     K rms
plate       4000  65.00        1.200  1.505  295.0    3.000     0.000
mixing      2500  80.00      0.02000  34.72  295.0  (3.000)     0.000

Capacities are at 300 K. Each conductance leads to the stage above, or to the pulse tube.
Both are scaled to the plate's capacity, which is given and not fitted.

Slowest link between stages: plate to mixing.
Last reading that's too warm: plate, at 16:00:00.
Caution: floors in brackets are assumed. If one is wrong, so are the other values and any forecast.
Condensing may start at 42:52:49, which is 26:52:49 after the log ends.
