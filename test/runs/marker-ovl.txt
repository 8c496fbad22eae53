Fitted 97 rows, from 0:00:00 to 48:00:00.
Missing readings: 12 for plate.

stage   capacity   knee  conductance    lag  start  floor  residual
             J/K      K          W/K      h      K      K     K rms
plate       4000  63.00       0.2500  6.778  295.0  45.00     0.000
mixing      2100  69.00       0.1800  3.241  295.0  46.50     0.000

Capacities are at 300 K. Each conductance leads to the stage above, or to the pulse tube.
Both are scaled to the plate's capacity, which is given and not fitted.

Slowest link between stages: plate to mixing.
Last reading that's too warm: mixing, at 48:00:00.
No condensing time: in the fit, plate doesn't settle below 4 K within a year.
