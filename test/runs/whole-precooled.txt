Fitted 61 rows, from 0:00:00 to 5:00:00.

stage           capacity   knee  conductance    lag  start  floor  residual
                     J/K      K          W/K      h      K      K     K rms
4K plate            4000  65.00       0.1800  8.488  80.00  2.800     0.000
still              900.0  45.00       0.1800  2.315  80.00  3.200     0.000
mixing chamber     600.0  90.00      0.05300  3.145  80.00  3.200     0.000

Capacities are at 300 K. Each conductance leads to the stage above, or to the pulse tube.
Both are scaled to the plate's capacity, which is given and not fitted.

Slowest link between stages: still to mixing chamber.
Last reading that's too warm: 4K plate, at 3:15:00.
Caution: the fit begins with the plate at 80 K or below, so even values with no ~ may be far out.
Condensing may start at 3:18:20.
