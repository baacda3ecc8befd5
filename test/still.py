#!/usr/bin/env python3
"""Checks the warnings of still water and air against a look at every minute, however they're read."""
import os
import random
from collections import namedtuple
from datetime import datetime, timedelta

from harness import check_however_read
from plain import Count, by_minute, still_warnings, unused_warnings

rng = random.Random(14)

# Values are in units of the last place.
Sensor = namedtuple("Sensor", "path column places low high marker")
GAUGE = Sensor("water.csv", "level_m", 3, -30000, 30000, -9999)
THERMOMETER = Sensor("air.csv", "air_c", 2, -9000, 6000, -990)


def write(sensor, lines, lengths):
    """A sensor that works, sticks, creeps and drops out in turn. The lengths are in minutes."""
    second, value, start = 0, 0, datetime(1969, 12, 1)
    rows = [f"time,{sensor.column}\n", f"{start.isoformat()}Z,0\n"]
    while len(rows) < lines:
        step = rng.choice([60, 60, 60, 60, 20, 97, 600, 3600])
        value = rng.choice([value, value, value + 1, 0, -5, sensor.marker, 4140])
        changes = rng.choice([[0], [0], [0], [-1, 0, 1], [0] * 999 + [1], [-9, 9]])
        for _ in range(60 * rng.choice(lengths) // step):
            second += step
            value = max(sensor.low, min(value + rng.choice(changes), sensor.high))
            cell = "" if rng.randrange(3000) == 0 else f"{value / 10 ** sensor.places:.{sensor.places}f}"
            rows.append(f"{(start + timedelta(seconds=second)).isoformat()}Z,{cell}\n")
        second += -second % 60 + rng.choice([0, 0, 0, 0, 60, 3540, 3600, 86400])
    with open(sensor.path, "w") as file:
        file.writelines(rows)


def check(sensor, gap):
    """Returns how many stretches there are."""
    levels, temperatures = list(by_minute("water.csv", 1000, gap)), list(by_minute("air.csv", 100, gap))
    still = still_warnings(levels, temperatures)
    warnings = still + THIN + unused_warnings(1, levels[0][0], max(levels[-1][0], temperatures[-1][0]))
    check_however_read(["heights", f"--water-gap={gap}s", f"--air-gap={gap}s"], warnings, piped=sensor.path)
    return len(still)


# One of the records has only its first minute, so the warnings of thin records are always the same.
write(GAUGE, 0, [])
write(THERMOMETER, 0, [])
THIN = Count().warnings() + [
    "oysters: warning: the records have little or nothing for 01:00 to 24:00 UTC, so the yearly figures may mislead"]

ABOUT_A_DAY = [1, 2, 99, 101, 719, 721, 1438, 1439, 1439, 1440, 1440, 1441, 2879, 2880, 6000]
for sensor in GAUGE, THERMOMETER:
    found = 0
    for _ in range(80):
        write(sensor, rng.choice([100, 3000, 10_000]), ABOUT_A_DAY)
        found += check(sensor, rng.choice([0, 60, 3600, 3600, 86400]))
    assert found > 40, found

    # These are read in pieces. A stretch may cross from one to the next, or cover several.
    for lengths in ABOUT_A_DAY, ABOUT_A_DAY + [40_000]:
        write(sensor, 400_000, lengths)
        assert os.path.getsize(sensor.path) > 8 << 20
        assert check(sensor, 3600) > 20 and check(sensor, 60) > 20
    write(sensor, 0, [])
