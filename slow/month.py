#!/usr/bin/env python3
"""Runs the built program, which PROGRAM names, on a very large log."""
import os
import sys

sys.dont_write_bytecode = True
sys.path.insert(0, os.path.join(os.path.dirname(__file__), "..", "test"))
from helpers.fridge import FRIDGE, condensed, log_text, zero_above
from helpers.program import WITH_LAGS, has_values, is_on_time, report_on
from helpers.smooth import cool

# The most stages, for a month. The lowest ones move together, so noise blurs their values more.
stages = FRIDGE[:3] + [(1000, 60, 0.1 + 0.02 * i, 4.0) for i in range(5)]
month = cool(stages, 30 * 24 * 60)
report = report_on(log_text(month, names=[f"stage {i}" for i in range(8)]))
assert has_values(report, stages, 0.05, may_be_marked=True, headings=WITH_LAGS), report
assert is_on_time(report, month), report

# The same as a logger writes it, with six idle hours, 40 other columns, a 0 until 100 K and
# another month after condensing.
names = [f"stage {i}" for i in range(8)]
after_idling = [month[0]] * 360 + month
rows = condensed(zero_above(after_idling, 7, 100), 30 * 24 * 60)
text = log_text(rows, names).replace("\n", ",x" * 40 + "\n")
report = report_on(text, "--stages", ",".join(names), "--from", "6:00:00", "--until", "726:00:00")
assert has_values(report, stages, 0.25, may_be_marked=True, headings=WITH_LAGS), report
assert is_on_time(report, after_idling), report
