Fitted 309 rows, from 0:00:00 to 25:40:00.
Missing readings: 285 for mixing.

stage   capacity   knee  conductance     lag    start  floor  residual
             J/K      K          W/K       h        K      K     K rms
plate       4000  64.00       0.3000   5.843    295.0  3.100     0.000
still      510.0  70.00       0.8200  0.7825    295.0  3.500     0.000
mixing      1800  76.00      0.03500   14.29  (295.0)  3.600     0.000

Capacities are at 300 K. Each conductance leads to the stage above, or to the pulse tube.
Both are scaled to the plate's capacity, which is given and not fitted.

Slowest link between stages: still to mixing.
Last reading that's too warm: plate, at 23:40:00.
Caution: starts in brackets are assumed. If one is wrong, so are the other values and any forecast.
Condensing may start at 23:44:09.
