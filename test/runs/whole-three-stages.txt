Fitted 73 rows, from 0:00:00 to 12:00:00.

stage           capacity   knee  conductance    lag  start  floor  residual
                     J/K      K          W/K      h      K      K     K rms
4K plate            4000  50.00       0.6000  4.861  295.0  2.600     0.000
still               1900  85.00        1.100  1.641  295.0  3.100     0.000
mixing chamber      4600  85.00       0.6300  2.028  295.0  3.200     0.000

Capacities are at 300 K. Each conductance leads to the stage above, or to the pulse tube.
Both are scaled to the plate's capacity, which is given and not fitted.

Slowest link between stages: still to mixing chamber.
Last reading that's too warm: 4K plate, at 9:00:00.
Condensing may start at 9:07:40.
