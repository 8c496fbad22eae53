#!/usr/bin/env python3
"""Runs the built program on whole runs in which one thermometer reads 0 until it's cold."""
import random
import sys

sys.dont_write_bytecode = True
from helpers.fridge import drawn_fridge, log_text, numbered, zero_above
from helpers.program import has_values, is_on_time, report_on
from helpers.stepped import whole_run


def far_knees(seed):
    rng = random.Random(seed)
    return [(at_room, rng.uniform(30, 140), *rest) for at_room, _, *rest in drawn_fridge(rng)]


# A search that starts only from a usual fridge and the logged heat balance gets each of these wrong.
for stages, stage, limit, noise in [
    (far_knees(1001), 2, 100, 0),
    (far_knees(1001), 1, 100, 0),
    (far_knees(1018), 3, 100, 0),
    (far_knees(1011), 2, 30, 0.002),
    (drawn_fridge(random.Random(1)), 2, 30, 0.002),
]:
    rows = whole_run(stages)
    logged = zero_above(rows, stage, limit)
    report = report_on(log_text(logged, numbered(stages), noise))
    assert has_values(report, stages, 0.25 if noise else 0.01, may_be_marked=False), (stages, report)
    assert is_on_time(report, rows), (stages, report)

# Each of these needs one more start, from a slow link or from the best fit with a knee moved.
for seed, hidden, limit, noise, every in [(5252, [2], 20, 0, 1), (5003, [3, 4], 20, 0.002, 1), (5084, [1], 10, 0, 1)]:
    stages = drawn_fridge(random.Random(seed))
    logged = rows = whole_run(stages)
    for stage in hidden:
        logged = zero_above(logged, stage, limit)
    report = report_on(log_text(logged, numbered(stages), noise, every))
    assert has_values(report, stages, 0.25 if noise else 0.01, may_be_marked=noise > 0), (stages, report)
    assert is_on_time(report, rows), (stages, report)
