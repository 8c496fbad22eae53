Fitted 43 rows, from 0:00:00 to 7:00:00.

stage   capacity    knee  conductance    lag  start    floor  residual
             J/K       K          W/K      h      K        K     K rms
plate       4000   64.46        1.216  1.030  295.1    6.371     0.152
still     ~319.5  ~65.26    ~0.004185  33.86  295.1  (3.000)     0.018
mixing    ~190.7  ~69.20     ~0.04261  1.243  295.0  (3.000)     0.008

Capacities are at 300 K. Each conductance leads to the stage above, or to the pulse tube.
Both are scaled to the plate's capacity, which is given and not fitted.

Slowest link between stages: plate to still.
Last reading that's too warm: plate, at 7:00:00.
Caution: floors in brackets are assumed. If one is wrong, so are the other values and any forecast.
Caution: values marked ~ may be off by over 25%, and so may a forecast from them.
Caution: plate may only be held up by mixing, which hasn't leveled off. Log for longer before you call this a stall.
No condensing time: in the fit, plate doesn't settle below 4 K within a year.
