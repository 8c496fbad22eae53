#!/usr/bin/env python3
"""Runs the built program on whole runs with thermometers that read 0 until they're cold."""
import multiprocessing
import random
import sys

sys.dont_write_bytecode = True
from helpers.cold_run import judge
from helpers.fridge import drawn_fridge, log_text, numbered, zero_above
from helpers.program import has_values, is_on_time, report_on
from helpers.stepped import whole_run


def usual_knees(seed):
    return drawn_fridge(random.Random(seed))


def far_knees(seed):
    rng = random.Random(seed)
    return [(at_room, rng.uniform(30, 140), *rest) for at_room, _, *rest in drawn_fridge(rng)]


# Each has a fridge, its hidden stages, where they begin to read, the noise and whether a ~ will do.
HARD_RUNS = [
    # A search that starts only from a usual fridge and the logged heat balance gets these wrong.
    (far_knees(1001), [2], 100, 0, False),
    (far_knees(1001), [1], 100, 0, False),
    (far_knees(1018), [3], 100, 0, False),
    (far_knees(1011), [2], 30, 0.002, False),
    (usual_knees(1), [2], 30, 0.002, False),
    # These need one more start, from a slow link or from the best fit with a knee moved.
    (usual_knees(5252), [2], 20, 0, False),
    (usual_knees(5003), [3, 4], 20, 0.002, True),
    (usual_knees(5084), [1], 10, 0, False),
]


def check_hard_run(stages, hidden, limit, noise, may_be_marked):
    logged = rows = whole_run(stages)
    for stage in hidden:
        logged = zero_above(logged, stage, limit)
    report = report_on(log_text(logged, numbered(stages), noise))
    assert has_values(report, stages, 0.25 if noise else 0.01, may_be_marked), (stages, report)
    assert is_on_time(report, rows), (stages, report)


def check_drawn_run(seed):
    has_time, has_good_values, report = judge(seed, 0.002 * (seed % 2))
    assert has_time and has_good_values, report


if __name__ == "__main__":
    with multiprocessing.Pool() as pool:
        pool.map(check_drawn_run, range(20), 1)
        pool.starmap(check_hard_run, HARD_RUNS, 1)
