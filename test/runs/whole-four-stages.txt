Fitted 199 rows, from 0:00:00 to 33:00:00.

stage           capacity   knee  conductance    lag  start  floor  residual
                     J/K      K          W/K      h      K      K     K rms
4K plate            4000  65.00       0.6900  3.663  295.0  2.900     0.000
still               1100  45.00       0.2400  5.903  295.0  3.200     0.000
cold plate          2700  65.00       0.1100  10.10  295.0  3.400     0.000
mixing chamber      1300  95.00      0.05800  6.226  295.0  3.700     0.000

Capacities are at 300 K. Each conductance leads to the stage above, or to the pulse tube.
Both are scaled to the plate's capacity, which is given and not fitted.

Slowest link between stages: still to cold plate.
Last reading that's too warm: cold plate, at 26:00:00.
Condensing may start at 26:04:38.
