"""Draws a whole run with thermometers that read 0 until they're cold, and judges its report."""
import random

from .fridge import drawn_fridge, log_text, numbered, read_only_when_cold, ready_minute
from .program import has_values, is_on_time, report_on
from .stepped import whole_run


def judge(seed, noise):
    """Returns whether a drawn run gets its time, whether it gets its values or a ~, and its report."""
    rng = random.Random(seed)
    stages = drawn_fridge(rng)
    rows = whole_run(stages)
    report = report_on(log_text(read_only_when_cold(rows, rng), numbered(stages), noise, rng.choice([1, 5])))

    # The chain's steps lengthen as it goes.
    has_time = is_on_time(report, rows, late=2 + ready_minute(rows) / 4000)
    return has_time, has_values(report, stages, 0.25, may_be_marked=True), f"{seed}: {stages}\n{report}"
