Fitted 37 rows, from 0:00:00 to 12:00:00.

stage  capacity   knee  conductance     lag  start  floor  residual
            J/K      K          W/K       h      K      K     K rms
plate      4000  65.00        1.200  0.9259  295.0  288.0     0.000

Capacities are at 300 K. Each conductance leads to the stage above, or to the pulse tube.
Both are scaled to the plate's capacity, which is given and not fitted.

Last reading that's too warm: plate, at 12:00:00.
No condensing time: in the fit, plate doesn't settle below 4 K within a year.
