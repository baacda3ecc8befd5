#!/usr/bin/env python3
"""Runs the built program on years of records, and checks it against a plain count."""
import re
import subprocess
import sys
from collections import Counter
from itertools import combinations

from harness import EXAMPLE, centimetres, plan, write_farm
from plain import YEAR, Count


def workable(count, top, ground, wade):
    return count.lit_up_to(min(top - 10, ground + wade))


def suits(count, target, top, ground, wade):
    _, _, least, _, most, hot, work = target
    return (least * count.minutes <= 100 * count.submerged(top) <= most * count.minutes
            and YEAR * count.hot_dry(top) <= hot * count.minutes
            and YEAR * workable(count, top, ground, wade) >= work * count.minutes)


def plain_shortages(holds, suitors, bags, target_of):
    """Returns the room for each batch that doesn't fit. Bags fit just when no set of targets needs
    more than the plots that suit them hold."""
    sets = [set(each) for size in (1, 2, 3) for each in combinations(range(3), size)]
    left = [sum(holds[plot] for plot in holds if suitors[plot] & each) for each in sets]
    shortages = {}
    for batch, wanted in bags.items():
        tight = [at for at, each in enumerate(sets) if target_of[batch] in each]
        room = min(left[at] for at in tight)
        if room < wanted:
            shortages[batch] = room
        else:
            for at in tight:
                left[at] -= wanted
    return shortages


def check_large_farm(count, wade, leg_step=None):
    """500 plots and 2,000 batches, which is more than they hold. Lengths are in centimetres."""
    holds = {f"p{at}": 200 + at * 37 % 900 for at in range(500)}
    grounds = {name: 100 + at * 7 % 280 for at, name in enumerate(holds)}
    bags = {f"b{at}": 20 + at * 53 % 300 for at in range(2000)}
    ages = {name: at * 11 % 49 for at, name in enumerate(bags)}
    targets = [list(map(int, line.split(","))) for line in (EXAMPLE / "targets.csv").read_text().splitlines()[1:]]
    write_farm(plots=[(name, grounds[name], 40, 100, holds[name]) for name in holds],
               targets=targets,
               batches=[(name, ages[name], bags[name]) for name in bags])
    target_of = {name: at for name in bags for at, target in enumerate(targets) if target[0] <= ages[name] <= target[1]}

    notches = range(40, 101, leg_step or 1)
    _, placements, _, _, *refusals = plan(1, wade=wade, leg_step=leg_step).split("\n\n")
    on_plot, of_batch = Counter(), Counter()
    for batch, plot, placed, height, legs, *rates in map(str.split, placements.splitlines()[1:]):
        on_plot[plot] += int(placed)
        of_batch[batch] += int(placed)
        top, ground = centimetres(height), grounds[plot]
        assert 40 <= top - ground == centimetres(legs) <= 100, (batch, plot)
        target = targets[target_of[batch]]
        suitable = [ground + legs for legs in notches if suits(count, target, ground + legs, ground, wade)]
        best = min(suitable, key=lambda each: abs(100 * count.submerged(each) - target[3] * count.minutes))
        assert top == best, (batch, plot)
        assert rates == count.rates(top, workable(count, top, ground, wade)), (batch, plot)

    refused = {text.split()[2]: int(re.search(r"room for (\d+) of", text)[1]) for text in refusals}
    assert len(of_batch) > 1000
    assert all(on_plot[name] <= holds[name] for name in holds)
    assert all(of_batch[name] == (0 if name in refused else bags[name]) for name in bags)

    suitors = {plot: {at for at, target in enumerate(targets)
                      if any(suits(count, target, ground + legs, ground, wade) for legs in notches)}
               for plot, ground in grounds.items()}
    assert refused == plain_shortages(holds, suitors, bags, target_of)


subprocess.run([sys.executable, EXAMPLE / "make_records.py", "20"], check=True)
count = Count()
count.check_every_height()
count.check_daylight_share()
assert "Placed 3 of 4 batches." in plan(1, folder=EXAMPLE)
check_large_farm(count, wade=80)
check_large_farm(count, wade=45)
check_large_farm(count, wade=80, leg_step=10)
check_large_farm(count, wade=45, leg_step=25)
