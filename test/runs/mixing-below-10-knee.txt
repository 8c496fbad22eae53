Fitted 181 rows, from 0:00:00 to 15:00:00.
Missing readings: 155 for mixing.

stage   capacity   knee  conductance    lag    start  floor  residual
             J/K      K          W/K      h        K      K     K rms
plate       4000  84.00       0.7000  2.425    295.0  3.300     0.000
still       1200  95.00      0.08700  6.737    295.0  3.600     0.000
mixing     910.0  58.00       0.1020  2.478  (295.0)  3.700     0.000

Capacities are at 300 K. Each conductance leads to the stage above, or to the pulse tube.
Both are scaled to the plate's capacity, which is given and not fitted.

Slowest link between stages: plate to still.
Last reading that's too warm: plate, at 12:55:00.
Caution: starts in brackets are assumed. If one is wrong, so are the other values and any forecast.
Condensing may start at 12:57:40.
