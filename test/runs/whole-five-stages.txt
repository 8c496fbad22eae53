Fitted 337 rows, from 0:00:00 to 56:00:00.

stage           capacity   knee  conductance    lag  start  floor  residual
                     J/K      K          W/K      h      K      K     K rms
4K plate            4000  70.00       0.5200  8.761  295.0  3.000     0.000
magnet              4000  65.00       0.3200  10.76  295.0  3.400     0.000
still               4400  80.00       0.4800  4.861  295.0  3.600     0.000
cold plate          2800  45.00       0.1100  10.10  295.0  3.900     0.000
mixing chamber      1200  90.00      0.03300  10.10  295.0  4.300     0.000

Capacities are at 300 K. Each conductance leads to the stage above, or to the pulse tube.
Both are scaled to the plate's capacity, which is given and not fitted.

Slowest link between stages: 4K plate to magnet.
Last reading that's too warm: cold plate, at 44:10:00.
Condensing may start at 44:15:18.
