Fitted 181 rows, from 0:00:00 to 30:00:00.

stage           capacity   knee  conductance    lag  start  floor  residual
                     J/K      K          W/K      h      K      K     K rms
4K plate            4000  65.00       0.3300  10.02  295.0  3.100     0.000
still               3000  60.00       0.4100  5.352  295.0  3.600     0.000
cold plate          4000  80.00       0.2400  5.671  295.0  4.100     0.000
mixing chamber     900.0  85.00       0.1100  2.273  295.0  4.300     0.000

Capacities are at 300 K. Each conductance leads to the stage above, or to the pulse tube.
Both are scaled to the plate's capacity, which is given and not fitted.

Slowest link between stages: still to cold plate.
Last reading that's too warm: 4K plate, at 23:30:00.
Condensing may start at 23:36:06.
