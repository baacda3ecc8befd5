#!/usr/bin/env python3
"""Checks the worst cases, and a plan that limits them, against a look at every minute."""
import os
import random
import re
from collections import Counter
from datetime import date, datetime, timedelta
from functools import cache
from math import inf, sin

from harness import centimetres, check_however_read, metres, plan, run, write_farm
from plain import Count, by_minute, daylight

rng = random.Random(17)
CLEARANCE, WADE = 10, 80  # Heights are in centimetres, and levels in millimetres.


def write(path, column, longest_gap, cell_at):
    """Eighty days around the start of 1970, with some gaps that are bridged and some holes."""
    minute, start = 0, datetime(1969, 11, 20)
    with open(path, "w") as file:
        file.write(f"time,{column}\n")
        while minute < 80 * 1440:
            file.write(f"{(start + timedelta(minutes=minute)).isoformat()}Z,{cell_at(minute)}\n")
            minute += rng.choice([longest_gap, longest_gap + 1, 900]) if rng.randrange(4000) == 0 else 1


write("water.csv", "level_m", 60,
      lambda minute: f"{2 + sin(minute / 118.6) + 0.5 * sin(minute / 114.6) + rng.random() / 30:.3f}")
write("air.csv", "air_c", 180, lambda minute: f"{27 + 2 * sin(minute / 229) + 2 * sin(minute / 3100):.2f}")
assert os.path.getsize("water.csv") > 2 << 20  # So it's read in pieces, if it may be.

WARNINGS = Count().warnings()
air = dict(by_minute("air.csv", 100, 10800))
water = {minute: level for minute, level in by_minute("water.csv", 1000, 3600) if minute in air}
HOT = [(minute, level, (date(1970, 1, 1) + timedelta(minute // 1440)).year)
       for minute, level in water.items() if air[minute] >= 2800]
LIT = [(minute, level) for minute, level in water.items() if minute in range(*daylight(minute // 1440))]
PLACE = {minute: at for at, minute in enumerate(water)}  # Among the counted minutes.


def whole_runs(minutes):
    members = set(minutes)
    return zip((each for each in minutes if each - 1 not in members), (each for each in minutes if each + 1 not in members))


@cache
def heat(height):
    dry = [(minute, year) for minute, level, year in HOT if level <= 10 * height]
    spells = [last + 1 - first for first, last in whole_runs([minute for minute, _ in dry])]
    return max(Counter(year for _, year in dry).values(), default=0), max(spells, default=0)


@cache
def wait(highest_water, visit):
    """In tenths of a day, or infinite if there's no visit."""
    runs = whole_runs([minute for minute, level in LIT if level <= 10 * highest_water])
    visits = [(PLACE[first], PLACE[last] + 1) for first, last in runs if last + 1 - first >= visit]
    if not visits:
        return inf
    waits = zip([0] + [end for _, end in visits], [first for first, _ in visits] + [len(water)])
    return -(-max(end - first for first, end in waits) // 144)


def figures(height, ground=inf, visit=60):
    return *heat(height), wait(min(height - CLEARANCE, ground + WADE), visit)


def printed(year, spell, tenths):
    return [str(year), str(spell), "never" if tenths == inf else f"{tenths / 10:.1f}"]


def check_heights(visit, step):
    """Returns the arguments."""
    arguments = ["heights", "--worst", f"--visit={visit}m", f"--step={metres(step)}", "--to=3.8"]
    rows = [line.split() for line in run(arguments, 0, WARNINGS).splitlines()[3:]]
    assert len(rows) > 300 / step
    for row in rows:
        assert row[7:] == printed(*figures(centimetres(row[0]), visit=visit)), (visit, row)
    return arguments


def conflicts(limits, heights, ground):
    """Tries every height. Both limits on the heat want lower tables, and the wait higher ones."""
    year, spell, tenths = limits
    words = [f"at most {year:,} hot min in any year", f"at most {spell:,} hot min in a spell",
             f"at most {tenths / 10:.1f} days between visits"]
    met = [[height for height in heights if figures(height, ground)[at] <= limits[at]] for at in range(3)]
    lines = [f"it needs {words[at]}, but the lowest table gets {heat(heights[0])[at]:,}" for at in (0, 1) if not met[at]]
    if not met[2]:
        best = printed(*figures(heights[-1], ground))[2].replace("never", "no visit")
        wading = ", wading in up to 0.80 m" if figures(heights[-1])[2] <= tenths else ""
        lines.append(f"it needs {words[2]}, but the highest table gets {best}{wading}")
    return lines + [
        f"{words[at]} needs {met[at][-1] / 100:.2f} m or lower, but {words[2]} needs {met[2][0] / 100:.2f} m or higher"
        for at in (0, 1) if met[at] and met[2] and met[at][-1] < met[2][0]]


def check_plan(leg_step):
    """Each batch has its own target, and there's room for it on any plot that suits it."""
    plots = {f"p{ground}": (ground, range(ground + legs, ground + legs + 31, leg_step))
             for ground, legs in [(-30, 90), (-10, 60), (30, 120), (70, 40), (130, 50), (210, 90)]}
    targets = [[rng.choice([inf, max(figures(rng.randrange(60, 340))[at] - rng.randrange(2), 0)]) for at in range(3)]
               for _ in range(300)]
    write_farm(
        plots=[(name, ground, heights[0] - ground, heights.stop - 1 - ground, 1000)
               for name, (ground, heights) in plots.items()],
        targets=[(age, age, 0, rng.randrange(101), 100, 525960, 0,
                  *("none" if limit == inf else limit for limit in (year, spell, tenths / 10)))
                 for age, (year, spell, tenths) in enumerate(targets)],
        batches=[(age, age, 1) for age in range(300)])

    _, placements, _, _, *refusals = plan(1, WARNINGS, leg_step=leg_step).split("\n\n")
    rows = [line.split() for line in placements.splitlines()[1:]]
    for batch, plot, _, height, *rest in rows:
        assert centimetres(height) in plots[plot][1], (batch, height)
        found = figures(centimetres(height), plots[plot][0])
        assert rest[4:] == printed(*found), (batch, rest)
        assert all(figure <= limit for figure, limit in zip(found, targets[int(batch)])), batch

    for refusal in refusals:
        limits = targets[int(refusal.split()[2])]
        by_plot = {name: conflicts(limits, heights, ground) for name, (ground, heights) in plots.items()}
        assert all(by_plot.values()), refusal
        # The water stays within these heights, so they stand for the whole shore.
        hopeless = [("any plot", line) for line in conflicts(limits, range(40, 371), inf)]
        expected = hopeless or [(name, line) for name in plots for line in by_plot[name]]
        assert re.findall(r"(?m)^  On (.*?): (.*)\.$", refusal) == expected, (refusal, expected)

    assert len(rows) + len(refusals) == len(targets) and len(rows) > 100
    assert all(words in "".join(refusals) for words in ("On any plot", "wading", "no visit", "any year", "a spell"))


for visit in 1, 200, 1440:
    check_heights(visit, step=10)
check_however_read(check_heights(60, step=1), WARNINGS)
for leg_step in 1, 8, 20:
    check_plan(leg_step)
