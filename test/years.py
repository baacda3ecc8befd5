#!/usr/bin/env python3
"""Runs the built program on years of records, and checks it against a plain count."""
import subprocess
import sys
from collections import Counter
from pathlib import Path

from plain import EXAMPLE, Count, run


def plan(folder, exit_code):
    sheets = [f"--{name}={folder}/{name}.csv" for name in ("plots", "targets", "batches")]
    return run(["plan", *sheets], exit_code)


def check_large_farm():
    """500 plots and 2,000 batches, which is more than they hold."""
    holds = {f"p{at}": 200 + at * 37 % 900 for at in range(500)}
    bags = {f"b{at}": 20 + at * 53 % 300 for at in range(2000)}
    Path("targets.csv").write_text((EXAMPLE / "targets.csv").read_text())
    Path("plots.csv").write_text("plot,ground_m,min_legs_m,max_legs_m,bags\n" + "".join(
        f"{name},{1 + at * 7 % 280 / 100:.2f},0.4,1,{holds[name]}\n" for at, name in enumerate(holds)))
    Path("batches.csv").write_text("batch,age_months,bags\n" + "".join(
        f"{name},{at * 11 % 49},{bags[name]}\n" for at, name in enumerate(bags)))

    _, placements, _, _, *refusals = plan(".", 1).split("\n\n")
    on_plot, of_batch = Counter(), Counter()
    for batch, plot, count, *_ in map(str.split, placements.splitlines()[1:]):
        on_plot[plot] += int(count)
        of_batch[batch] += int(count)

    refused = {text.split()[2] for text in refusals}
    assert len(of_batch) > 1000
    assert all(on_plot[name] <= holds[name] for name in holds)
    assert all(of_batch[name] == (0 if name in refused else bags[name]) for name in bags)


subprocess.run([sys.executable, EXAMPLE / "make_records.py", "20"], check=True)
count = Count()
count.check_every_height()
count.check_daylight_share()
assert "Placed 3 of 4 batches." in plan(EXAMPLE, 1)
check_large_farm()
