"""A plain count of water.csv and air.csv, for the scripts to check the built program against."""
import calendar
import csv
from collections import defaultdict, deque
from datetime import date, datetime, timedelta
from functools import cache
from itertools import chain, groupby
from math import acos, asin, ceil, cos, degrees, inf, radians, sin, tan

from harness import LATITUDE, LONGITUDE, centimetres, metres, run

YEAR = 525960


def by_minute(path, scale, max_gap):
    """Yields each known minute with its value. The gap is in seconds."""
    start = first = None
    with open(path) as lines:
        for stamp, cell in list(csv.reader(lines))[1:]:
            if not cell:
                continue
            end = int(datetime.fromisoformat(stamp.replace("Z", "+00:00")).timestamp())
            last = round(float(cell) * scale)
            if start is not None and end - start <= max_gap:
                span = end - start
                for step in range(60 - start % 60, span, 60):
                    yield (start + step) // 60, (2 * (first * (span - step) + last * step) + span) // (2 * span)
            if end % 60 == 0:
                yield end // 60, last
            start, first = end, last


def still_stretches(minutes, scale):
    """Looks at every minute. Minutes in a row have the same number less their place."""
    for (_, value), stretch in groupby(enumerate(minutes), lambda each: (each[1][0] - each[0], each[1][1])):
        numbers = [minute for _, (minute, _) in stretch]
        if len(numbers) >= 1440:
            first, last = (datetime(1970, 1, 1) + timedelta(minutes=numbers[at]) for at in (0, -1))
            yield value / scale, f"from {first:%Y-%m-%dT%H:%MZ} to {last:%Y-%m-%dT%H:%MZ}"


def still_warnings(levels, temperatures):
    water = [f"oysters: warning: the water stays at {level:.3f} m {when}, so the gauge may have failed"
             for level, when in still_stretches(levels, 1000)]
    air = [f"oysters: warning: the air stays at {celsius:.2f} °C {when}, so the thermometer may have failed"
           for celsius, when in still_stretches(temperatures, 100)]
    return water + air


def unused_warnings(counted, first, last):
    """The ends are the first and last minutes that have a level or a temperature."""
    dates = [date(1970, 1, 1) + timedelta(minute // 1440) for minute in (first, last)]
    warning = (f"oysters: warning: the figures use only {counted:,} of the {last + 1 - first:,} minutes "
               f"from {dates[0]} to {dates[1]}, so they may miss the worst heat")
    return [warning] if counted < 0.75 * (last + 1 - first) else []


def sun_times(day, declination, minutes_fast):
    north = radians(LATITUDE)
    half_day = 4 * degrees(acos(sin(radians(-0.833)) / (cos(north) * cos(declination)) - tan(north) * tan(declination)))
    noon = 1440 * day + 720 - 4 * LONGITUDE - minutes_fast
    return noon - half_day, noon + half_day


def almanac_sun(minute):
    """The program's own formulas, since no others would agree with it to the minute on every day."""
    days = minute / 1440 - 10957.5
    anomaly = radians(357.528 + 0.9856003 * days)
    lead = 1.915 * sin(anomaly) + 0.020 * sin(2 * anomaly)
    along = radians(280.460 + 0.9856474 * days + lead)
    declination = asin(sin(radians(23.439 - 0.0000004 * days)) * sin(along))
    return declination, 4 * (2.466 * sin(2 * along) - 0.053 * sin(4 * along) - lead)


def noaa_sun(minute):
    """NOAA's formulas, which keep those honest."""
    centuries = (minute / 1440 - 10957.5) / 36525
    mean = radians(280.46646 + 36000.76983 * centuries)
    anomaly = radians(357.52911 + 35999.05029 * centuries)
    oval = 0.016708634 - 0.000042037 * centuries
    along = mean + radians(1.914602 * sin(anomaly) + 0.019993 * sin(2 * anomaly) - 0.00569)
    tilt = radians(23.439291 - 0.0130042 * centuries)
    y = tan(tilt / 2) ** 2
    fast = (y * sin(2 * mean) - 2 * oval * sin(anomaly) + 4 * oval * y * sin(anomaly) * cos(2 * mean)
            - y * y / 2 * sin(4 * mean) - 1.25 * oval * oval * sin(2 * anomaly))
    return asin(sin(tilt) * sin(along)), 4 * degrees(fast)


@cache
def daylight(day):
    """The first minute of daylight and the first of dark. At Brest, both are within the same day in UTC."""
    times = sun_times(day, *almanac_sun(1440 * day + 720 - ceil(4 * LONGITUDE)))
    for event, time in enumerate(times):
        assert abs(time - sun_times(day, *noaa_sun(time))[event]) < 1, day
    return ceil(times[0]), ceil(times[1])


class Count:
    """Heights and depths are in centimetres, and levels in millimetres."""

    def __init__(self, water_gap=3600, air_gap=10800):
        levels, hot, lit, days = (defaultdict(int) for _ in range(4))
        first = day = None
        self.earliest, self.latest = inf, -inf
        air = self.noting_ends(by_minute("air.csv", 100, air_gap))
        air_minute, temperature = next(air)
        for minute, level in self.noting_ends(by_minute("water.csv", 1000, water_gap)):
            while air_minute < minute:
                air_minute, temperature = next(air, (inf, None))
            if air_minute != minute:
                continue
            if minute // 1440 != day:
                day = minute // 1440
                sunrise, sunset = daylight(day)
                first = minute if first is None else first
            last = minute
            levels[level] += 1
            days[day] += 1
            if temperature >= 2800:
                hot[level] += 1
            if sunrise <= minute < sunset:
                lit[level] += 1
        deque(air, maxlen=0)  # It may go on after the water.
        self.levels, self.hot, self.lit, self.days = levels, hot, lit, days
        self.minutes = sum(levels.values())
        self.missing = last + 1 - first - self.minutes

    def noting_ends(self, minutes):
        first = next(minutes)
        self.earliest = min(self.earliest, first[0])
        for last in chain([first], minutes):
            yield last
        self.latest = max(self.latest, last[0])

    @cache
    def submerged(self, top):
        return sum(count for level, count in self.levels.items() if level > 10 * top)

    @cache
    def hot_dry(self, top):
        return sum(count for level, count in self.hot.items() if level <= 10 * top)

    @cache
    def lit_up_to(self, highest):
        return sum(count for level, count in self.lit.items() if level <= 10 * highest)

    def rates(self, top, workable):
        """The last three columns of a row."""
        tenths = (2000 * self.submerged(top) + self.minutes) // (2 * self.minutes)
        hot = -(-YEAR * self.hot_dry(top) // self.minutes)
        return [f"{tenths / 10:.1f}", str(hot), str(YEAR * workable // self.minutes)]

    def warnings(self):
        covered = [0] * 12
        for number, minutes in self.days.items():
            day = date(1970, 1, 1) + timedelta(number)
            covered[day.month - 1] += minutes / calendar.monthrange(day.year, day.month)[1]
        thin = ", ".join(calendar.month_name[at + 1] for at in range(12) if covered[at] < 0.75 * max(covered))
        warning = f"oysters: warning: the records have little or nothing for {thin}, so the yearly figures may mislead"
        return ([warning] if thin else []) + unused_warnings(self.minutes, self.earliest, self.latest)

    def check_every_height(self, *options, clearance=10):
        """Checks every figure that `heights` prints."""
        arguments = ["heights", "--step", "0.01", "--to", "9", f"--clearance={metres(clearance)}", *options]
        summary, _, _, *rows = run(arguments, 0, self.warnings()).splitlines()
        assert summary.startswith(f"Counted {self.minutes:,} minutes "), summary
        assert summary.endswith(f" leaving out {self.missing:,} in gaps."), summary
        assert len(rows) > 600
        for height, *figures in map(str.split, rows):
            top = centimetres(height)
            workable = self.lit_up_to(top - clearance)
            counts = [str(self.submerged(top)), str(self.hot_dry(top)), str(workable)]
            assert figures == counts + self.rates(top, workable), (height, figures, counts)

    def check_daylight_share(self):
        """Over whole years the sun is up for a little over half the time, and a table above the tide
        is always workable."""
        row = run(["heights", "--from", "9"], 0).split()[-7:]
        assert 0.505 < int(row[3]) / self.minutes < 0.515, row
