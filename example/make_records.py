"""Writes made-up water.csv and air.csv, roughly like Brest's, in the current folder.

usage: make_records.py [YEARS [MINUTES_BETWEEN_LEVELS]]
"""
import math
import random
import sys
from datetime import date, timedelta

FIRST_YEAR = 2001
MEAN_LEVEL = 4.14
# Each main wave of the tide (M2, S2, N2, K2, O1 and K1): metres, degrees an hour and phase.
WAVES = [
    (2.05, 28.9841042, 330), (0.75, 30.0, 148), (0.42, 28.4397295, 90),
    (0.21, 30.0821373, 305), (0.07, 13.9430356, 328), (0.06, 15.0410686, 74),
]


def write(years, step):
    rng = random.Random(29)
    first = date(FIRST_YEAR, 1, 1)
    days = (date(FIRST_YEAR + years, 1, 1) - first).days
    weather = 0.0
    with open("water.csv", "w") as water, open("air.csv", "w") as air:
        water.write("time,level_m\n")
        air.write("time,air_c\n")
        for number in range(days):
            day = (first + timedelta(days=number)).isoformat()
            weather = 0.8 * weather + 6.5 * (rng.random() - 0.5)
            for hour in range(24):
                season = -6.0 * math.cos(2 * math.pi * (number - 25) / 365.25)
                daily = -5.0 * math.cos(2 * math.pi * (hour - 2) / 24)
                air.write(f"{day}T{hour:02}:00:00Z,{12 + season + daily + 1.2 * weather:.1f}\n")

            if number % 1000 == 999:
                continue  # The gauge is out of order.
            for minute in range(0, 1440, step):
                hours = 24 * number + minute / 60
                level = MEAN_LEVEL
                for metres, speed, phase in WAVES:
                    level += metres * math.cos(math.radians(speed * hours - phase))
                water.write(f"{day}T{minute // 60:02}:{minute % 60:02}:00Z,{level:.3f}\n")


if __name__ == "__main__":
    write(int(sys.argv[1]) if sys.argv[1:] else 10, int(sys.argv[2]) if sys.argv[2:] else 10)
