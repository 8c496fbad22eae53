"""Makes up fridges, and turns a simulation's rows into a log. It shares nothing with the program."""
import math
import random

NAMES = ["4K plate", "still", "cold plate", "mixing chamber"]

# Each stage's capacity at 300 K, knee, conductance and floor.
FRIDGE = [(4000, 65, 0.20, 3.1), (2000, 55, 0.25, 3.4), (1200, 70, 0.15, 3.7), (2500, 60, 0.04, 4.2)]


def drawn_fridge(rng):
    stages, floor = [], rng.uniform(2.6, 3.7)
    for i in range(rng.randint(3, 5)):
        at_room = 500 * 10 ** rng.random() if i else 4000
        conductance = 0.03 * 40 ** rng.random() if i else rng.uniform(0.15, 1.2)
        stages.append((at_room, rng.uniform(45, 95), conductance, floor))
        floor += rng.uniform(0, 0.5)
    return stages


def lag_seconds(stages, index):
    return sum(below[0] for below in stages[index:]) / stages[index][2]


def capacity(stage, kelvin):
    at_room, knee = stage[:2]
    return at_room * (kelvin / math.hypot(kelvin, knee) * math.hypot(300, knee) / 300) ** 3


def ready_minute(rows):
    """Returns the first minute from which the plate stays below 4 K, and the rest below 10 K."""
    return 1 + max(i for i, row in enumerate(rows) if row[0] >= 4 or max(row) >= 10)


def zero_above(rows, stage, limit):
    """Returns the rows as they're logged if one thermometer reads 0 until it's below `limit`."""
    return [[0 if i == stage and t >= limit else t for i, t in enumerate(row)] for row in rows]


def read_only_when_cold(rows, rng):
    """Returns the rows with the lowest stage, the lowest two or a middle one at 0 until it's cold."""
    lowest = len(rows[0]) - 1
    limit = rng.choice([10, 10, 10, 20, 40, 100])
    for stage in rng.choice([[lowest]] * 3 + [[lowest - 1, lowest], [rng.randrange(1, lowest)]]):
        rows = zero_above(rows, stage, limit)
    return rows


def condensed(rows, minutes):
    """Returns the rows, and then more with the lower stages at 0.85 K and the lowest at 12 mK."""
    return rows + [[rows[-1][0]] + [0.85] * (len(rows[0]) - 2) + [0.012]] * minutes


def numbered(stages):
    return [f"s{i}" for i in range(len(stages))]


def log_text(rows, names=NAMES, noise=0.002, every=1):
    rng = random.Random(1)
    lines = [",".join(["time"] + names)]
    for minute in range(0, len(rows), every):
        readings = [f"{t * (1 + rng.gauss(0, noise)):.3f}" for t in rows[minute]]
        lines.append(",".join([f"{minute // 60}:{minute % 60:02}:00"] + readings))
    return "\n".join(lines) + "\n"
