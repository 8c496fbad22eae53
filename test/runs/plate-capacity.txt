Fitted 97 rows, from 0:00:00 to 8:00:00.

stage   capacity   knee  conductance    lag  start  floor  residual
             J/K      K          W/K      h      K      K     K rms
plate       6200  62.00        1.700  1.618  295.0  3.100     0.000
still       2300  54.00       0.8500  1.209  295.0  3.500     0.000
mixing      1400  78.00       0.3100  1.254  295.0  4.200     0.000

Capacities are at 300 K. Each conductance leads to the stage above, or to the pulse tube.
Both are scaled to the plate's capacity, which is given and not fitted.

Slowest link between stages: still to mixing.
Last reading that's too warm: plate, at 4:15:00.
Condensing may start at 4:16:00.
