#!/usr/bin/env python3
"""Checks levels at every minute against a plain count, since they're read by code of their own."""
import subprocess
import sys
from datetime import datetime, timedelta, timezone
from pathlib import Path

from harness import EXAMPLE, run
from plain import Count


def check_french_form():
    expected = run(["heights", "--step", "0.01"], 0)
    paris = timezone(timedelta(hours=1))
    for path in Path("water.csv"), Path("air.csv"):
        header, *rows = (line.split(",") for line in path.read_text().splitlines())
        with open(path, "w", newline="\r\n") as french:
            print(*header, sep=";", file=french)
            for stamp, cell in rows:
                local = datetime.fromisoformat(stamp.replace("Z", "+00:00")).astimezone(paris)
                french.write(f"{local.isoformat()};{cell.replace('.', ',')}\n")

    assert run(["heights", "--step", "0.01"], 0) == expected


subprocess.run([sys.executable, EXAMPLE / "make_records.py", "3", "1"], check=True)
count = Count()
count.check_every_height()
count.check_daylight_share()
count.check_every_height(clearance=37)
check_french_form()
