#!/usr/bin/env python3
"""Runs the built program, which PROGRAM names, on 240 drawn whole runs with and without noise."""
import math
import multiprocessing
import os
import random
import sys

sys.dont_write_bytecode = True
sys.path.insert(0, os.path.join(os.path.dirname(__file__), "..", "test"))
from fridge import capacity, drawn_fridge, log_text
from program import has_values, report_on


def heat(stage, kelvin):
    at_room, knee = stage[:2]
    hypot = math.hypot(kelvin, knee)
    return at_room * (math.hypot(300, knee) / 300) ** 3 * (hypot - knee) ** 2 / hypot


def step(stages, before, seconds):
    """One backward Euler step, by Newton's method."""
    count = len(stages)
    links = [stage[2] * seconds for stage in stages] + [0]
    kelvin = before
    while True:
        excess = [0] + [t - stage[3] for t, stage in zip(kelvin, stages)] + [0]
        up = [link * (excess[i + 1] - excess[i]) for i, link in enumerate(links)]
        errors = [heat(s, kelvin[i]) - heat(s, before[i]) + up[i] - up[i + 1] for i, s in enumerate(stages)]
        slopes = [capacity(s, kelvin[i]) + links[i] + links[i + 1] for i, s in enumerate(stages)]
        for i in range(1, count):
            errors[i] += errors[i - 1] * links[i] / slopes[i - 1]
            slopes[i] -= links[i] ** 2 / slopes[i - 1]
        moves = [0] * (count + 1)
        for i in reversed(range(count)):
            moves[i] = (errors[i] + links[i + 1] * moves[i + 1]) / slopes[i]
        kelvin = [t - move for t, move in zip(kelvin, moves)]
        if max(map(abs, moves)) < 1e-6:
            return kelvin


def whole_run(stages):
    """Returns a row a minute until two hours after the fridge is cold, by the chain's own steps."""
    kelvin, elapsed, end = [295.0] * len(stages), 0, math.inf
    rows = [kelvin]
    while elapsed < end:
        before, seconds = kelvin, max(20, elapsed // 4000)
        kelvin = step(stages, before, seconds)
        elapsed += seconds
        while 60 * len(rows) <= elapsed:
            back = (elapsed - 60 * len(rows)) / seconds
            rows.append([t + (earlier - t) * back for t, earlier in zip(kelvin, before)])
        if kelvin[-1] < stages[-1][3] + 0.01:
            end = min(end, elapsed + 7200)
    return rows


def misses(seed):
    """Returns the reports with a wrong value. Only a noisy log's values may be marked."""
    stages = drawn_fridge(random.Random(seed))
    rows, found = whole_run(stages), []
    for noise, share in [(0, 0.01), (0.002, 0.25)]:
        report = report_on(log_text(rows, [f"s{i}" for i in range(len(stages))], noise))
        if not has_values(report, stages, share, may_be_marked=noise > 0):
            found.append(f"seed {seed}, noise {noise}: {stages}\n{report}")
    return found


if __name__ == "__main__":
    with multiprocessing.Pool() as pool:
        wrong = sum(pool.map(misses, range(240), 1), [])
    assert not wrong, "\n".join(wrong)
