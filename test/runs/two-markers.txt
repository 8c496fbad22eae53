Fitted 97 rows, from 0:00:00 to 8:00:00.
Missing readings: 1 for plate, 2 for still, 1 for mixing.

stage   capacity   knee  conductance    lag  start  floor  residual
             J/K      K          W/K      h      K      K     K rms
plate       4000  61.00        1.250  1.420  295.0  3.300     0.000
still       1450  57.00       0.5800  1.145  295.0  3.700     0.000
mixing     940.0  74.00       0.2300  1.135  295.0  4.100     0.000

Capacities are at 300 K. Each conductance leads to the stage above, or to the pulse tube.
Both are scaled to the plate's capacity, which is given and not fitted.

Slowest link between stages: plate to still.
Last reading that's too warm: plate, at 3:55:00.
Condensing may start at 3:56:20.
