Fitted 97 rows, from 0:00:00 to 8:00:00.

stage   capacity   knee  conductance    lag  start  floor  residual
             J/K      K          W/K      h      K      K     K rms
plate       4000  64.00        1.300  1.374  295.0  3.400     0.000
still       1550  56.00       0.6400  1.055  295.0  5.200     0.000
mixing     880.0  76.00       0.2200  1.111  295.0  26.00     0.000

Capacities are at 300 K. Each conductance leads to the stage above, or to the pulse tube.
Both are scaled to the plate's capacity, which is given and not fitted.

Slowest link between stages: still to mixing.
Last reading that's too warm: mixing, at 8:00:00.
No condensing time: in the fit, mixing doesn't settle below 10 K within a year.
