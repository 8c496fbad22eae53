Fitted 37 rows, from 0:00:00 to 6:00:00.

stage   capacity    knee  conductance     lag  start    floor  residual
             J/K       K          W/K       h      K        K     K rms
plate       4000   64.56        1.218  0.9960  295.1    6.755     0.131
mixing    ~365.5  ~79.91    ~0.002883   35.22  295.1  (3.000)     0.013

Capacities are at 300 K. Each conductance leads to the stage above, or to the pulse tube.
Both are scaled to the plate's capacity, which is given and not fitted.

Slowest link between stages: plate to mixing.
Last reading that's too warm: plate, at 6:00:00.
Caution: floors in brackets are assumed. If one is wrong, so are the other values and any forecast.
Caution: values marked ~ may be off by over 25%, and so may a forecast from them.
Caution: plate may only be held up by mixing, which hasn't leveled off. Log for longer before you call this a stall.
No condensing time: in the fit, plate doesn't settle below 4 K within a year.
