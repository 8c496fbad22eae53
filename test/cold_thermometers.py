#!/usr/bin/env python3
"""Runs the built program on drawn whole runs with thermometers that read 0 until they're cold."""
import random
import sys

sys.dont_write_bytecode = True
from helpers.fridge import drawn_fridge, log_text, read_only_when_cold, ready_minute
from helpers.program import has_values, predicted_minute, report_on
from helpers.stepped import whole_run


def judge(seed, noise):
    """Returns whether a drawn run gets its time, whether it gets its values or a ~, and its report."""
    rng = random.Random(seed)
    stages = drawn_fridge(rng)
    rows = whole_run(stages)
    names = [f"s{i}" for i in range(len(stages))]
    report = report_on(log_text(read_only_when_cold(rows, rng), names, noise, rng.choice([1, 5])))

    # The true moment lies within the minute before `ready`. The chain's steps lengthen as it goes.
    ready = ready_minute(rows)
    has_time = "may start" in report and ready - 1 <= predicted_minute(report) <= ready + 2 + ready / 4000
    return has_time, has_values(report, stages, 0.25, may_be_marked=True), f"{seed}: {stages}\n{report}"


if __name__ == "__main__":
    for seed in range(20):
        has_time, has_good_values, report = judge(seed, 0.002 * (seed % 2))
        assert has_time and has_good_values, report
