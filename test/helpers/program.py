"""Runs the built program, which PROGRAM names, and reads its report."""
import os
import re
import subprocess

from .fridge import lag_seconds, ready_minute


def run(text, *options):
    command = [os.environ["PROGRAM"], *options]
    return subprocess.run(command, input=text, capture_output=True, text=True)


def report_on(text, *options):
    result = run(text, *options)
    assert (result.returncode, result.stderr) == (0, ""), result
    return result.stdout


def predicted_minute(report):
    hours, minutes, seconds = re.search(r"may start at (\d+):(\d\d):(\d\d)", report).groups()
    return int(hours) * 60 + int(minutes) + int(seconds) / 60


def is_on_time(report, rows, late=2):
    """Whether the report has a time, at most `late` minutes after the first row that's ready.

    The true moment lies within the minute before that row."""
    ready = ready_minute(rows)
    return "may start" in report and ready - 1 <= predicted_minute(report) <= ready + late


def table(report):
    """Returns each stage's cells by their headings, apart from its name, which may hold spaces."""
    header, _units, *lines = report.split("\n\n")[1].splitlines()
    headings = header.split()[1:]
    return [dict(zip(headings, line.split()[-len(headings) :])) for line in lines]


WITH_KNEES = ["capacity", "knee", "conductance"]
WITH_LAGS = ["capacity", "conductance", "lag"]


def has_values(report, stages, share, may_be_marked, headings=WITH_KNEES, scale=1):
    """Whether each stage's cells under `headings` are within `share` of the truth."""

    def is_right(cell, truth):
        return may_be_marked if cell.startswith("~") else abs(float(cell) / truth - 1) < share

    truths = [
        {"capacity": at_room * scale, "knee": knee, "conductance": link * scale, "lag": lag_seconds(stages, i) / 3600}
        for i, (at_room, knee, link, _) in enumerate(stages)
    ]
    return all(
        is_right(cells[heading], truth[heading])
        for cells, truth in zip(table(report), truths, strict=True)
        for heading in headings
    )
