"""Cools a fridge in the chain's own steps, so that an exact log has to give its exact values."""
import math

from .fridge import capacity


def heat(stage, kelvin):
    at_room, knee = stage[:2]
    hypot = math.hypot(kelvin, knee)
    return at_room * (math.hypot(300, knee) / 300) ** 3 * (hypot - knee) ** 2 / hypot


def step(stages, before, seconds):
    """One backward Euler step, by Newton's method."""
    count = len(stages)
    links = [stage[2] * seconds for stage in stages] + [0]
    kelvin = before
    while True:
        excess = [0] + [t - stage[3] for t, stage in zip(kelvin, stages)] + [0]
        up = [link * (excess[i + 1] - excess[i]) for i, link in enumerate(links)]
        errors = [heat(s, kelvin[i]) - heat(s, before[i]) + up[i] - up[i + 1] for i, s in enumerate(stages)]
        slopes = [capacity(s, kelvin[i]) + links[i] + links[i + 1] for i, s in enumerate(stages)]
        for i in range(1, count):
            errors[i] += errors[i - 1] * links[i] / slopes[i - 1]
            slopes[i] -= links[i] ** 2 / slopes[i - 1]
        moves = [0] * (count + 1)
        for i in reversed(range(count)):
            moves[i] = (errors[i] + links[i + 1] * moves[i + 1]) / slopes[i]
        kelvin = [t - move for t, move in zip(kelvin, moves)]
        if max(map(abs, moves)) < 1e-6:
            return kelvin


def whole_run(stages):
    """Returns a row a minute until two hours after the fridge is cold, by the chain's own steps."""
    kelvin, elapsed, end = [295.0] * len(stages), 0, math.inf
    rows = [kelvin]
    while elapsed < end:
        before, seconds = kelvin, max(20, elapsed // 4000)
        kelvin = step(stages, before, seconds)
        elapsed += seconds
        while 60 * len(rows) <= elapsed:
            back = (elapsed - 60 * len(rows)) / seconds
            rows.append([t + (earlier - t) * back for t, earlier in zip(kelvin, before)])
        if kelvin[-1] < stages[-1][3] + 0.01:
            end = min(end, elapsed + 7200)
    return rows
