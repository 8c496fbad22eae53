"""Runs the built program, which PROGRAM names, and reads its report."""
import os
import re
import subprocess


def run(text, *options):
    command = [os.environ["PROGRAM"], *options]
    return subprocess.run(command, input=text, capture_output=True, text=True)


def report_on(text, *options):
    result = run(text, *options)
    assert (result.returncode, result.stderr) == (0, ""), result
    return result.stdout


def predicted_minute(report):
    hours, minutes, seconds = re.search(r"may start at (\d+):(\d\d):(\d\d)", report).groups()
    return int(hours) * 60 + int(minutes) + int(seconds) / 60


def table_rows(report):
    return report.split("\n\n")[1].splitlines()[2:]


def has_values(report, stages, share, may_be_marked):
    """Whether each capacity, knee and conductance is within `share` of the truth."""
    return all(
        may_be_marked if cell.startswith("~") else abs(float(cell) / truth - 1) < share
        for line, stage in zip(table_rows(report), stages)
        for cell, truth in zip(line.split()[1:4], stage)
    )


def check_values(report, stages, share, scale=1):
    """Every lag is within `share` of the truth, and so is every other value that isn't marked."""
    for i, (capacity, _, conductance, _) in enumerate(stages):
        cells = table_rows(report)[i].split()[-7:]
        lag = sum(stage[0] for stage in stages[i:]) / conductance / 3600
        for cell, truth in [(cells[0], capacity * scale), (cells[2], conductance * scale), (cells[3], lag)]:
            assert cell.startswith("~") or abs(float(cell) / truth - 1) < share, report
