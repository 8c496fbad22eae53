"""Cools a fridge smoothly, as a real one does. Keep it apart from stepped.py, which follows the chain."""
from .fridge import capacity


def cool(stages, minutes):
    """Returns the temperatures once a minute, by explicit steps short enough to be stable."""
    kelvin = [295.0] * len(stages)
    links = [stage[2] for stage in stages] + [0]
    rows = [kelvin]
    for _ in range(minutes):
        left = 60.0
        while left > 0 and any(t - stage[3] > 1e-6 for t, stage in zip(kelvin, stages)):
            excess = [0] + [t - stage[3] for t, stage in zip(kelvin, stages)] + [0]
            up = [link * (excess[i + 1] - excess[i]) for i, link in enumerate(links)]
            held = [capacity(stage, t) for t, stage in zip(kelvin, stages)]
            step = min(left, 5, *(0.5 * c / (links[i] + links[i + 1]) for i, c in enumerate(held)))
            kelvin = [t + step * (up[i + 1] - up[i]) / held[i] for i, t in enumerate(kelvin)]
            left -= step
        rows.append(kelvin)
    return rows
