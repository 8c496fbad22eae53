#!/usr/bin/env python3
"""Runs the built program on drawn whole runs of real size, from fridges that cool smoothly."""
import random
import sys

sys.dont_write_bytecode = True
from helpers.fridge import drawn_fridge, lag_seconds, log_text, numbered, ready_minute
from helpers.program import has_values, is_on_time, report_on
from helpers.smooth import cool

# In the chain's 20-second steps, a knee of 68 K follows seed 1's log better than the true one of
# 50 K does, so that knee has to be marked.
for seed in range(8):
    stages = drawn_fridge(random.Random(seed))
    lags = [lag_seconds(stages, i) for i in range(len(stages))]
    rows = cool(stages, int(2 * sum(lags) / 60))
    ready = ready_minute(rows)
    report = report_on(log_text(rows[: ready * 5 // 4], numbered(stages)))
    assert has_values(report, stages, 0.25, may_be_marked=True), (seed, stages, report)
    assert is_on_time(report, rows), (seed, ready, report)
