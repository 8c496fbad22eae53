Fitted 25 rows, from 0:00:00 to 12:00:00.

stage   capacity   knee  conductance    lag  start    floor  residual
             J/K      K          W/K      h      K        K     K rms
plate       4000  64.00       0.2100  10.98  295.0  (3.000)     0.000
still       1900  56.00       0.2500  4.778  295.0  (3.000)     0.000
mixing      2400  70.00       0.1100  6.061  295.0  (3.000)     0.000

Capacities are at 300 K. Each conductance leads to the stage above, or to the pulse tube.
Both are scaled to the plate's capacity, which is given and not fitted.

Slowest link between stages: still to mixing.
Last reading that's too warm: plate, at 20:00:00.
Caution: floors in brackets are assumed. If one is wrong, so are the other values and any forecast.
No condensing time: after the fitted rows, plate has leveled off at 4 K or above.
