#!/usr/bin/env python3
"""Runs the built program on logs of real size that end soon after the fridge has stopped."""
import random
import sys

sys.dont_write_bytecode = True
from helpers.fridge import drawn_fridge, log_text, numbered
from helpers.program import report_on, table
from helpers.stepped import whole_run


def check_stall(text, stages):
    report = report_on(text)
    verdict = "No condensing time: in the fit, s0 doesn't settle below 4 K within a year.\n"
    assert report.endswith(verdict), (stages, report)
    for cells, stage in zip(table(report), stages, strict=True):
        floor = cells["floor"]
        assert not floor.startswith("(") and abs(float(floor) / stage[3] - 1) < 0.02, (stages, report)


def cut_once_stopped(text):
    """Ends a log of a row a minute once every stage is below 20 K, and has held to 2% for 20 minutes."""
    lines = text.splitlines(keepends=True)
    rows = [[float(cell) for cell in line.split(",")[1:]] for line in lines[1:]]
    for minute in range(20, len(rows)):
        if all(now < 20 and abs(now - then) <= 0.02 * now for now, then in zip(rows[minute], rows[minute - 20])):
            return "".join(lines[: minute + 2])


stages = [(4000, 50, 0.18, 7), (4800, 50, 0.16, 7.2), (3500, 95, 1.2, 7.4), (1800, 60, 0.1, 7.6), (1300, 60, 0.04, 7.8)]
check_stall(log_text(whole_run(stages)[: 72 * 60 + 1], numbered(stages)), stages)

# However long the run was, the first row that shows the stall is enough. The plates stop at 4.2 to 17 K.
for seed in range(12):
    rng = random.Random(seed)
    healthy = drawn_fridge(rng)
    rise = 4.2 * 4 ** rng.random() - healthy[0][3]
    stages = [(*stage[:3], stage[3] + rise) for stage in healthy]
    text = log_text(whole_run(stages), numbered(stages), 0.002 * (seed % 2))
    check_stall(cut_once_stopped(text), stages)
