Fitted 49 rows, from 0:00:00 to 16:00:00.

stage   capacity   knee  conductance    lag  start  floor  residual
             J/K      K          W/K      h      K      K     K rms
plate       4000  65.00        1.200  1.481  80.00  45.00     0.000
still       1500  50.00       0.6000  1.111  80.00  46.00     0.000
mixing     900.0  80.00       0.2000  1.250  80.00  47.00     0.000

Capacities are at 300 K. Each conductance leads to the stage above, or to the pulse tube.
Both are scaled to the plate's capacity, which is given and not fitted.

Slowest link between stages: still to mixing.
Last reading that's too warm: plate, at 16:00:00.
Caution: the fit begins with the plate at 80 K or below, so even values with no ~ may be far out.
No condensing time: in the fit, plate doesn't settle below 4 K within a year.
