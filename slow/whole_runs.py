#!/usr/bin/env python3
"""Runs the built program, which PROGRAM names, on 240 drawn whole runs with and without noise."""
import multiprocessing
import os
import random
import sys

sys.dont_write_bytecode = True
sys.path.insert(0, os.path.join(os.path.dirname(__file__), "..", "test"))
from helpers.fridge import drawn_fridge, log_text, numbered
from helpers.program import has_values, report_on
from helpers.stepped import whole_run


def misses(seed):
    """Returns the reports with a wrong value. Only a noisy log's values may be marked."""
    stages = drawn_fridge(random.Random(seed))
    rows, found = whole_run(stages), []
    for noise, share in [(0, 0.01), (0.002, 0.25)]:
        report = report_on(log_text(rows, numbered(stages), noise))
        if not has_values(report, stages, share, may_be_marked=noise > 0):
            found.append(f"seed {seed}, noise {noise}: {stages}\n{report}")
    return found


if __name__ == "__main__":
    with multiprocessing.Pool() as pool:
        wrong = sum(pool.map(misses, range(240), 1), [])
    assert not wrong, "\n".join(wrong)
