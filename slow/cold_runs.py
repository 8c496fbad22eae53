#!/usr/bin/env python3
"""Counts how often the built program, which PROGRAM names, goes wrong on 200 drawn whole runs with
thermometers that only read when cold. README.md gives the counts."""
import multiprocessing
import os
import sys

sys.dont_write_bytecode = True
sys.path.insert(0, os.path.join(os.path.dirname(__file__), "..", "test"))
from helpers.cold_run import judge

if __name__ == "__main__":
    for noise, most_wrong in [(0, 0), (0.002, 4)]:
        with multiprocessing.Pool() as pool:
            judged = pool.starmap(judge, [(seed, noise) for seed in range(200)], 1)
        untimed = [report for has_time, _, report in judged if not has_time]
        wrong = [report for _, has_values, report in judged if not has_values]
        assert not untimed and len(wrong) <= most_wrong, "\n".join(untimed + wrong)
