#!/usr/bin/env python3
"""Checks the warnings of still water against a look at every minute, however the levels are read."""
import os
import random
import subprocess
from datetime import datetime, timedelta

from plain import Count, run, still_warnings

rng = random.Random(14)


def write_water(lines, lengths):
    """A gauge that works, sticks, creeps and drops out in turn. The lengths are in minutes."""
    second, level, start = 0, 0, datetime(1969, 12, 1)
    rows = ["time,level_m\n", f"{start.isoformat()}Z,0\n"]
    while len(rows) < lines:
        step = rng.choice([60, 60, 60, 60, 20, 97, 600, 3600])
        level = rng.choice([level, level, level + 1, 0, -5, -9999, 4140])
        changes = rng.choice([[0], [0], [0], [-1, 0, 1], [0] * 999 + [1], [-9, 9]])
        for _ in range(60 * rng.choice(lengths) // step):
            second += step
            level = max(-30000, min(level + rng.choice(changes), 30000))
            cell = "" if rng.randrange(3000) == 0 else f"{level / 1000:.3f}"
            rows.append(f"{(start + timedelta(seconds=second)).isoformat()}Z,{cell}\n")
        second += -second % 60 + rng.choice([0, 0, 0, 0, 60, 3540, 3600, 86400])
    with open("water.csv", "w") as water:
        water.writelines(rows)


def check(water_gap):
    """Returns how many stretches there are."""
    still = still_warnings(water_gap)
    heights = ["heights", f"--water-gap={water_gap}s"]
    expected = run(heights, 0, still + THIN)
    for cores in "1", "2", "3":
        assert run(heights, 0, still + THIN, env={**os.environ, "STET_CORES": cores}) == expected

    os.rename("water.csv", "levels")
    os.mkfifo("water.csv")
    with subprocess.Popen(["timeout", "60", "cp", "levels", "water.csv"]):
        assert run(heights, 0, still + THIN) == expected
    os.replace("levels", "water.csv")
    return len(still)


# Only the first minute has a temperature, so the other warnings are always the same.
with open("air.csv", "w") as air:
    air.write("time,air_c\n1969-12-01T00:00:00Z,9\n")
write_water(0, [])
THIN = Count().warnings() + [
    "oysters: warning: the records have little or nothing for 01:00 to 24:00 UTC, so the yearly figures may mislead"]

ABOUT_A_DAY = [1, 2, 99, 101, 719, 721, 1438, 1439, 1439, 1440, 1440, 1441, 2879, 2880, 6000]
found = 0
for _ in range(80):
    write_water(rng.choice([100, 3000, 10_000]), ABOUT_A_DAY)
    found += check(rng.choice([0, 60, 3600, 3600, 86400]))
assert found > 40, found

# These are read in pieces. A stretch may cross from one to the next, or cover several.
for lengths in ABOUT_A_DAY, ABOUT_A_DAY + [40_000]:
    write_water(400_000, lengths)
    assert os.path.getsize("water.csv") > 8 << 20
    assert check(3600) > 20 and check(60) > 20
