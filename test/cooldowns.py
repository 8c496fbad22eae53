#!/usr/bin/env python3
"""Runs the built program on logs of real size, and compares it with the fridge that made them."""
import sys

sys.dont_write_bytecode = True
from helpers.fridge import FRIDGE, condensed, log_text, ready_minute
from helpers.program import WITH_LAGS, has_values, is_on_time, predicted_minute, report_on, run
from helpers.smooth import cool

# Three days, once a minute.
rows = cool(FRIDGE, 72 * 60)
ready = ready_minute(rows)
report = report_on(log_text(rows), "--plate-capacity", "8000")
assert has_values(report, FRIDGE, 0.01, may_be_marked=True, headings=WITH_LAGS, scale=2), report
assert is_on_time(report, rows), report
assert "Caution" not in report, report

# With --until, a month of rows after condensing changes nothing.
text = log_text(condensed(rows, 30 * 24 * 60))
assert report_on(text, "--plate-capacity", "8000", "--until", "72:00:00") == report

# The first day alone shows the slow link, and forecasts the rest to within an hour.
report = report_on(log_text(rows[: 24 * 60]))
assert "Slowest link between stages: cold plate to mixing chamber." in report, report
assert abs(predicted_minute(report) - ready) < 60, report

# A search that doesn't fit the warm end first runs out of iterations on this fridge.
stages = [(4000, 85, 0.088, 2.794), (797, 99, 0.102, 3.469), (2075, 75, 0.279, 3.918), (714, 83, 0.105, 3.987)]
report = report_on(log_text(cool(stages, 50 * 60)))
assert has_values(report, stages, 0.05, may_be_marked=True, headings=WITH_LAGS), report
assert "still improving" not in report, report

# The longest gap costs little.
report = report_on(log_text(rows, every=60) + "999999999:59:59,3.1,3.4,3.7,4.2\n")
assert abs(predicted_minute(report) - ready) < 10, report

with open("log.csv", "w") as file:
    file.write(log_text(rows) + "71:59:59,3,3,3,3\n")
result = run("", "log.csv")
message = "cooldown: line 4323: the time goes backwards, from 72:00:00 to 71:59:59\n"
assert (result.returncode, result.stdout, result.stderr) == (1, "", message), result
