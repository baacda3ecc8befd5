#!/usr/bin/env python3
"""Runs the built program on years of records, and checks it against a plain count."""
import csv
import os
import subprocess
import sys
from collections import Counter
from datetime import datetime, timedelta, timezone
from pathlib import Path

EXAMPLE = Path(__file__).resolve().parent.parent / "example"
RECORDS = "--water water.csv --air air.csv --latitude 48.39 --longitude -4.49".split()


def run(arguments, exit_code):
    done = subprocess.run([os.environ["PROGRAM"], *arguments, *RECORDS], capture_output=True, text=True)
    # A development build's runtime says so when it skips a library's slow check.
    errors = [line for line in done.stderr.splitlines() if not line.startswith("note: Testing a `require`")]
    assert (done.returncode, errors) == (exit_code, []), (arguments, done.returncode, errors)
    return done.stdout


def by_minute(path, scale, max_gap):
    """Yields each known minute with its value."""
    start = first = None
    with open(path) as lines:
        for stamp, cell in list(csv.reader(lines))[1:]:
            end = int(datetime.fromisoformat(stamp.replace("Z", "+00:00")).timestamp()) // 60
            last = round(float(cell) * scale)
            if start is not None and end - start <= max_gap:
                span = end - start
                for step in range(1, span):
                    yield start + step, (2 * (first * (span - step) + last * step) + span) // (2 * span)
            yield end, last
            start, first = end, last


def check_every_height():
    air = by_minute("air.csv", 100, 180)
    seen = Counter()
    for minute, level in by_minute("water.csv", 1000, 60):
        for air_minute, temperature in air:  # The air has no gaps, but ends a little sooner.
            if air_minute == minute:
                seen[level, temperature >= 2800] += 1
                break

    rows = [line.split() for line in run(["heights", "--step", "0.01"], 0).splitlines()[3:]]
    assert len(rows) > 600
    for row in rows:
        top = round(float(row[0]) * 1000)
        submerged = sum(count for (level, _), count in seen.items() if level > top)
        hot_dry = sum(count for (level, hot), count in seen.items() if hot and level <= top)
        assert (int(row[1]), int(row[2])) == (submerged, hot_dry), row

    # The sun is up for a little over half the time, and a table above the tide is always workable.
    row = run(["heights", "--from", "9"], 0).split()[-7:]
    assert 0.505 < int(row[3]) / sum(seen.values()) < 0.515, row


def check_french_form():
    expected = run(["heights", "--step", "0.01"], 0)
    paris = timezone(timedelta(hours=1))
    for path in Path("water.csv"), Path("air.csv"):
        header, *rows = (line.split(",") for line in path.read_text().splitlines())
        with open(path, "w", newline="\r\n") as french:
            print(*header, sep=";", file=french)
            for stamp, cell in rows:
                local = datetime.fromisoformat(stamp.replace("Z", "+00:00")).astimezone(paris)
                french.write(f"{local.isoformat()};{cell.replace('.', ',')}\n")

    assert run(["heights", "--step", "0.01"], 0) == expected


def plan(folder, exit_code):
    sheets = [f"--{name}={folder}/{name}.csv" for name in ("plots", "targets", "batches")]
    return run(["plan", *sheets], exit_code)


def check_large_farm():
    """500 plots and 2,000 batches, which is more than they hold."""
    holds = {f"p{at}": 200 + at * 37 % 900 for at in range(500)}
    bags = {f"b{at}": 20 + at * 53 % 300 for at in range(2000)}
    Path("targets.csv").write_text((EXAMPLE / "targets.csv").read_text())
    Path("plots.csv").write_text("plot,ground_m,min_legs_m,max_legs_m,bags\n" + "".join(
        f"{name},{1 + at * 7 % 280 / 100:.2f},0.4,1,{holds[name]}\n" for at, name in enumerate(holds)))
    Path("batches.csv").write_text("batch,age_months,bags\n" + "".join(
        f"{name},{at * 11 % 49},{bags[name]}\n" for at, name in enumerate(bags)))

    _, placements, _, _, *refusals = plan(".", 1).split("\n\n")
    on_plot, of_batch = Counter(), Counter()
    for batch, plot, count, *_ in map(str.split, placements.splitlines()[1:]):
        on_plot[plot] += int(count)
        of_batch[batch] += int(count)

    refused = {text.split()[2] for text in refusals}
    assert len(of_batch) > 1000
    assert all(on_plot[name] <= holds[name] for name in holds)
    assert all(of_batch[name] == (0 if name in refused else bags[name]) for name in bags)


subprocess.run([sys.executable, EXAMPLE / "make_records.py", "20"], check=True)
check_every_height()
assert "Placed 3 of 4 batches." in plan(EXAMPLE, 1)
check_large_farm()

# Levels at every minute are read by other code than those at every ten.
subprocess.run([sys.executable, EXAMPLE / "make_records.py", "3", "1"], check=True)
check_every_height()
check_french_form()
