Fitted 56 rows, from 1:25:00 to 6:00:00.

stage   capacity   knee  conductance    lag  start  floor  residual
             J/K      K          W/K      h      K      K     K rms
plate       4000  65.00        1.200  1.481  79.94  3.200     0.000
still       1500  50.00       0.6000  1.111  166.0  3.600     0.000
mixing     900.0  80.00       0.2000  1.250  246.4  4.500     0.000

Capacities are at 300 K. Each conductance leads to the stage above, or to the pulse tube.
Both are scaled to the plate's capacity, which is given and not fitted.

Slowest link between stages: still to mixing.
Last reading that's too warm: plate, at 4:00:00.
Caution: the fit begins with the plate at 80 K or below, so even values with no ~ may be far out.
Condensing may start at 4:00:20.
