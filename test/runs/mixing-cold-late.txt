Fitted 25 rows, from 0:00:00 to 2:00:00.

stage   capacity   knee  conductance    lag  start    floor  residual
             J/K      K          W/K      h      K        K     K rms
plate       4000  65.00        1.200  1.481  295.0  (3.000)     0.000
still       1500  50.00       0.6000  1.111  295.0  (3.000)     0.000
mixing     900.0  80.00       0.2000  1.250  295.0  (3.000)     0.000

Capacities are at 300 K. Each conductance leads to the stage above, or to the pulse tube.
Both are scaled to the plate's capacity, which is given and not fitted.

Slowest link between stages: still to mixing.
Last reading that's too warm: mixing, at 54:00:00.
Caution: floors in brackets are assumed. If one is wrong, so are the other values and any forecast.
Condensing may start at 54:00:33.
