#!/usr/bin/env python3
"""Checks records that are full of holes against a plain count, however they're read."""
import os
import random
from datetime import datetime, timedelta
from math import sin

from harness import check_however_read
from plain import Count

rng = random.Random(7)


def write(path, column, steps, limit, cell_at):
    """Two years in bursts, with holes of about the longest that's bridged, and some far longer."""
    second, start = 0, datetime(1969, 1, 1)
    with open(path, "w") as file:
        file.write(f"time,{column}\n")
        while second < 2 * 365 * 86400:
            step = rng.choice(steps)
            for _ in range(rng.choice([1, 2, 30, 99, 100, 101, 400])):
                second += step
                cell = "" if rng.randrange(200) == 0 else cell_at(second)
                file.write(f"{(start + timedelta(seconds=second)).isoformat()}Z,{cell}\n")
            second += rng.choice([limit - 60, limit - 1, limit, limit + 1, limit + 60, 5 * limit]) - min(step, limit - 61)
            if rng.randrange(2):
                second += -second % 60


write("water.csv", "level_m", [60, 60, 60, 60, 20, 97, 600], 3600, lambda second: f"{4 + 3 * sin(second / 7115):.3f}")
write("air.csv", "air_c", [60, 60, 60, 45, 600], 10800, lambda second: f"{27 + 2 * sin(second / 13751) + rng.random():.2f}")
assert min(map(os.path.getsize, ["water.csv", "air.csv"])) > 4 << 20  # So they're read in pieces.

Count(water_gap=0, air_gap=600).check_every_height("--water-gap=0s", "--air-gap=10m")
count = Count()
count.check_every_height()
check_however_read(["heights", "--step", "0.01"], count.warnings())
