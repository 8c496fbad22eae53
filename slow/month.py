#!/usr/bin/env python3
"""Runs the built program, which PROGRAM names, on a very large log."""
import os
import sys

sys.dont_write_bytecode = True
sys.path.insert(0, os.path.join(os.path.dirname(__file__), "..", "test"))
from helpers.fridge import FRIDGE, condensed, log_text, ready_minute, zero_above
from helpers.program import check_values, predicted_minute, report_on
from helpers.smooth import cool

# The most stages, for a month. The lowest ones move together, so noise blurs their values more.
stages = FRIDGE[:3] + [(1000, 60, 0.1 + 0.02 * i, 4.0) for i in range(5)]
month = cool(stages, 30 * 24 * 60)
report = report_on(log_text(month, names=[f"stage {i}" for i in range(8)]))
check_values(report, stages, 0.05)
assert ready_minute(month) - 1 <= predicted_minute(report) <= ready_minute(month) + 2, report

# The same as a logger writes it, with six idle hours, 40 other columns, a 0 until 100 K and
# another month after condensing.
names = [f"stage {i}" for i in range(8)]
rows = condensed(zero_above([month[0]] * 360 + month, 7, 100), 30 * 24 * 60)
text = log_text(rows, names).replace("\n", ",x" * 40 + "\n")
report = report_on(text, "--stages", ",".join(names), "--from", "6:00:00", "--until", "726:00:00")
check_values(report, stages, 0.25)
assert ready_minute(month) - 1 <= predicted_minute(report) - 360 <= ready_minute(month) + 2, report
