// Lines up the water, the air and the sun. Only minutes with both a level and a temperature count.
import time
import ./series { Run }
import ./sun { Site }
import ./tally { Stretch }
import ./units { Level, Temperature }

// Consecutive minutes for which both are known.
data Overlap { first_minute: Int, levels: [Level], air: [Temperature] }

fn Overlap.end_minute(self) -> Int { @first_minute + @levels.size }

pub type Record { overlaps: List<Overlap> } where not overlaps.is_empty()

// Returns none if the two have no minute in common.
pub fn Record.of(water: [Run], air: [Run]) -> Record? {
  var overlaps = List<Overlap>(), water_at = 0, air_at = 0
  while water_at < water.size and air_at < air.size {
    levels = water[water_at]
    temperatures = air[air_at]
    first = max(levels.first_minute, temperatures.first_minute)
    end = min(levels.end_minute(), temperatures.end_minute())
    if first < end {
      overlaps.push(Overlap {
        first_minute: first,
        levels: levels.values[first - levels.first_minute..end - levels.first_minute],
        air: temperatures.values[
          first - temperatures.first_minute..end - temperatures.first_minute
        ],
      })
    }

    if levels.end_minute() == end { water_at += 1 } else { air_at += 1 }
  }

  if overlaps.is_empty() { none } else { Record { overlaps } }
}

// Cuts the record at each sunrise and sunset.
pub fn Record.stretches(self, site: Site) -> List<Stretch> {
  var stretches = List<Stretch>()
  for overlap in @overlaps {
    var start = 0
    while start < overlap.levels.size {
      light = site.light_at(overlap.first_minute + start)
      end = min(light.until - overlap.first_minute, overlap.levels.size)
      stretches.push(Stretch {
        levels: overlap.levels[start..end],
        air: overlap.air[start..end],
        is_daylight: light.is_daylight,
      })

      start = end
    }
  }

  stretches
}

// How much of the calendar the record covers, in UTC.
pub data Coverage {
  first: time.Date,
  last: time.Date,
  missing_minutes: Size,  // Those between the first minute and the last that don't count.
  thin_months: List<time.Month>,
}

pub fn Record.coverage(self) -> Coverage {
  first = @overlaps[0].first_minute
  end = @overlaps[@overlaps.size - 1].end_minute()
  Coverage {
    first: date_of(first),
    last: date_of(end - 1),
    missing_minutes: end - first - @overlaps.sum(overlap => overlap.levels.size),
    thin_months: @thin_months(),
  }
}

fn date_of(minute: Int) -> time.Date { time.Date.from_day_number(minute.floor_div(1440)) }

// The months with under three quarters of the best month's coverage. Yearly figures lean away from
// them, so a record with no summer would make every table look safe from the heat.
fn Record.thin_months(self) -> List<time.Month> {
  var covered = [0.0; 12]  // How many times over each month was recorded.
  for overlap in @overlaps {
    var minute = overlap.first_minute
    while minute < overlap.end_minute() {
      date = date_of(minute)
      days = time.days_in_month(date.year, date.month)
      end = min(1440 * (date.day_number() - date.day + 1 + days), overlap.end_minute())
      covered[date.month - 1] += F64(end - minute) / F64(1440 * days)
      minute = end
    }
  }

  var thin = List<time.Month>()
  for at, share in covered {
    if covered.any(other => share < 0.75 * other) { thin.push(at + 1) }
  }

  thin
}
