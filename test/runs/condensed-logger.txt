Fitted 73 rows, from 3:00:00 to 39:00:00.
Missing readings: 2 for still.

stage     capacity   knee  conductance    lag  start  floor  residual
               J/K      K          W/K      h      K      K     K rms
4K plate      4000  62.00       0.2200  10.23  293.0  3.100     0.000
still         1800  58.00       0.2600  4.380  293.0  3.300     0.000
mixing        2300  71.00       0.1200  5.324  293.0  3.600     0.000

Capacities are at 300 K. Each conductance leads to the stage above, or to the pulse tube.
Both are scaled to the plate's capacity, which is given and not fitted.

Slowest link between stages: still to mixing.
Last reading that's too warm: 4K plate, at 25:00:00.
Condensing may start at 25:14:40.
