Fitted 103 rows, from 0:00:00 to 17:00:00.

stage           capacity   knee  conductance    lag  start  floor  residual
                     J/K      K          W/K      h      K      K     K rms
4K plate            4000  30.00       0.4500  4.815  295.0  2.900     0.000
still               2100  140.0       0.3300  3.199  295.0  3.200     0.000
mixing chamber      1700  65.00       0.1200  3.935  295.0  3.500     0.000

Capacities are at 300 K. Each conductance leads to the stage above, or to the pulse tube.
Both are scaled to the plate's capacity, which is given and not fitted.

Slowest link between stages: still to mixing chamber.
Last reading that's too warm: 4K plate, at 12:50:00.
Condensing may start at 12:58:00.
