Fitted 74 rows, from 0:00:00 to 36:00:00.

stage   capacity   knee  conductance    lag  start  floor  residual
             J/K      K          W/K      h      K      K     K rms
plate       4000  66.00       0.2400  9.375  295.0  2.800     0.000
still       1500  60.00       0.2100  5.423  295.0  3.200     0.000
mixing      2600  68.00       0.1300  5.556  295.0  3.400     0.000

Capacities are at 300 K. Each conductance leads to the stage above, or to the pulse tube.
Both are scaled to the plate's capacity, which is given and not fitted.

Slowest link between stages: still to mixing.
Last reading that's too warm: plate, at 23:00:00.
Condensing may start at 23:18:00.
