Fitted 181 rows, from 0:00:00 to 30:00:00.

stage           capacity   knee  conductance     lag  start  floor  residual
                     J/K      K          W/K       h      K      K     K rms
4K plate            4000  85.00       0.5100   5.556  295.0  3.700     0.000
still               3100  90.00       0.1800   9.568  295.0  4.000     0.000
cold plate         700.0  85.00       0.1100   7.828  295.0  4.200     0.000
mixing chamber      2400  85.00       0.8900  0.7491  295.0  4.700     0.000

Capacities are at 300 K. Each conductance leads to the stage above, or to the pulse tube.
Both are scaled to the plate's capacity, which is given and not fitted.

Slowest link between stages: 4K plate to still.
Last reading that's too warm: 4K plate, at 23:20:00.
Condensing may start at 23:28:45.
