#!/usr/bin/env python3
"""Plans for the worst cases on 500 plots, with thirty years of levels at every minute."""
import time
from datetime import date, timedelta
from itertools import groupby

from harness import plan, write_farm

FIRST, END = date(2001, 1, 1), date(2031, 1, 1)
DAYS = [FIRST + timedelta(number) for number in range((END - FIRST).days)]


def lines(cell_at):
    return "".join(f"DAYT{minute // 60:02}:{minute % 60:02}:00Z,{cell_at(minute)}\n" for minute in range(1440))


def celsius(day):
    return 30 if day.year == 2024 or day.month == 7 else 10


# The water is at 1 m from 11:00 to 13:59, and otherwise jumps about above 4 m. It doesn't go out for
# the 20 days from 1 March 2020. The air is only hot in 2024, which has 366 days, and in July.
tide = lines(lambda minute: "1.000" if 660 <= minute < 840 else f"{4 + minute * 7919 % 26000 / 1000:.3f}")
no_tide = lines(lambda minute: f"{4 + minute / 1000:.3f}")
with open("water.csv", "w") as water, open("air.csv", "w") as air:
    water.write("time,level_m\n")
    air.write("time,air_c\n")
    for day in DAYS:
        water.write((no_tide if date(2020, 3, 1) <= day <= date(2020, 3, 20) else tide).replace("DAY", str(day)))
        air.writelines(f"{day}T{hour:02}:00:00Z,{celsius(day)}\n" for hour in range(24))

# That wait is 21 days less three hours.
WORST = [str(366 * 180), "180", "20.9"]

# The air only moves in the hour before each change.
STILL = [f"oysters: warning: the air stays at {value}.00 °C from {days[0]}T00:00Z to {days[-1]}T23:00Z, "
         "so the thermometer may have failed"
         for value, days in ((value, list(group)) for value, group in groupby(DAYS, celsius))]

write_farm(plots=[(f"p{at}", 100 + at % 200, 40, 100, 4) for at in range(500)],
           targets=[(0, 99, 0, 50, 100, 525960, 0, *WORST)],
           batches=[(f"b{at}", 1, 1) for at in range(2000)])

start = time.perf_counter()
output = plan(0, STILL)
seconds = time.perf_counter() - start
rows = output.split("\n\n")[1].splitlines()[1:]
assert len(rows) == 2000 and all(row.split()[-3:] == WORST for row in rows), rows[0]

# A release takes under a second. This leaves room for a development build on a busy machine, but not
# for work that grows with the number of heights or plots.
assert seconds < 30, seconds
