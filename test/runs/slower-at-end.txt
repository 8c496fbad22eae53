Fitted 135 rows, from 0:00:00 to 9:00:00.

stage   capacity   knee  conductance    lag  start  floor  residual
             J/K      K          W/K      h      K      K     K rms
plate       4000  65.00        1.200  1.481  295.0  45.00     0.000
still       1500  50.00       0.6000  1.111  295.0  46.00     0.000
mixing     900.0  80.00       0.2000  1.250  295.0  47.00     0.000

Capacities are at 300 K. Each conductance leads to the stage above, or to the pulse tube.
Both are scaled to the plate's capacity, which is given and not fitted.

Slowest link between stages: still to mixing.
Last reading that's too warm: plate, at 9:00:00.
No condensing time: in the fit, plate doesn't settle below 4 K within a year.
