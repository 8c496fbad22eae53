Fitted 41 rows, from 0:00:00 to 30:10:00.

stage           capacity   knee  conductance    lag  start    floor  residual
                     J/K      K          W/K      h      K        K     K rms
4K plate            4000  65.00       0.2000  13.47  295.0  (3.000)     0.000
still               2000  55.00       0.2500  6.333  295.0  (3.000)     0.000
cold plate          1200  72.00       0.1500  6.852  295.0  (3.000)     0.000
mixing chamber      2500  61.00      0.04000  17.36  295.0  (3.000)     0.000

Capacities are at 300 K. Each conductance leads to the stage above, or to the pulse tube.
Both are scaled to the plate's capacity, which is given and not fitted.

Slowest link between stages: cold plate to mixing chamber.
Last reading that's too warm: 4K plate, at 30:10:00.
Caution: floors in brackets are assumed. If one is wrong, so are the other values and any forecast.
Condensing may start at 52:15:32, which is 22:05:32 after the log ends.
