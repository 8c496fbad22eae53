#!/usr/bin/env python3
"""Runs the built program on logs of real size that end soon after the fridge has stopped."""
import sys

sys.dont_write_bytecode = True
from fridge import log_text
from program import report_on, table_rows
from stepped import whole_run


def check_stall(text, stages):
    report = report_on(text)
    verdict = "No condensing time: in the fit, s0 doesn't settle below 4 K within a year.\n"
    assert report.endswith(verdict), (stages, report)
    for line, stage in zip(table_rows(report), stages):
        floor = line.split()[6]
        assert not floor.startswith("(") and abs(float(floor) / stage[3] - 1) < 0.02, (stages, report)


stages = [(4000, 50, 0.18, 7), (4800, 50, 0.16, 7.2), (3500, 95, 1.2, 7.4), (1800, 60, 0.1, 7.6), (1300, 60, 0.04, 7.8)]
check_stall(log_text(whole_run(stages)[: 72 * 60 + 1], [f"s{i}" for i in range(5)]), stages)
