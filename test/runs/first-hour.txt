Fitted 31 rows, from 0:00:00 to 1:00:00.

stage   capacity   knee  conductance    lag  start    floor  residual
             J/K      K          W/K      h      K        K     K rms
plate       4000  65.00        1.200  1.134  295.0  (3.000)     0.000
mixing     900.0  80.00      0.02000  12.50  295.0  (3.000)     0.000

Capacities are at 300 K. Each conductance leads to the stage above, or to the pulse tube.
Both are scaled to the plate's capacity, which is given and not fitted.

Slowest link between stages: plate to mixing.
Last reading that's too warm: plate, at 1:00:00.
Caution: floors in brackets are assumed. If one is wrong, so are the other values and any forecast.
Condensing may start at 15:51:00, which is 14:51:00 after the log ends.
