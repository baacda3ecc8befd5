import time
import ./series { Run }
import ./sun { Site }
import ./units { Sample }

const brest = Site { latitude: 48.39, longitude: -4.49 }

// Each value is its minute's number times `sign`, so that a slip in lining them up shows.
fn runs_of(gaps_and_sizes: [(u8, u8)], sign: Int) -> List<Run> {
  var runs = List<Run>(), first_minute = -1000
  for (gap, size) in gaps_and_sizes {
    first_minute += gap
    values = List.filled_by(3 * Int(size) + 1, at => Sample(sign * (first_minute + at)))
    runs.push(Run { first_minute, values })
    first_minute += values.size
  }

  runs
}

type Layout = List<(u8, u8)> where it.size <= 6

fn has_minute(runs: [Run], minute: Int) -> Bool {
  runs.any(run => run.first_minute <= minute < run.first_minute + run.values.size)
}

test "just the minutes that both have are counted, each with its own light" (a: Layout, b: Layout) {
  water = runs_of(a, 1)
  air = runs_of(b, -1)
  var expected = List<(Int, Int, Bool)>(), found = List<(Int, Int, Bool)>()
  for minute in -1000..5200 {
    if has_minute(water, minute) and has_minute(air, minute) {
      expected.push((minute, -minute, brest.light_at(minute).is_daylight))
    }
  }

  if Record.of(water, air) is some(record) {
    for stretch in record.stretches(brest) {
      for at, level in stretch.levels {
        found.push((Int(level), Int(stretch.air[at]), stretch.is_daylight))
      }
    }
  }

  expect found == expected
}

fn date(text: Str) -> time.Date { time.Date.parse(text) else panic("that's a date") }

fn days_from(first: Str, days: Int) -> Run {
  Run { first_minute: 1440 * date(first).day_number(), values: List.filled(1440 * days, Sample(0)) }
}

test "a year with no summer is noticed" {
  water = [days_from("2023-01-01", 365)]
  air = [days_from("2023-01-01", 181), days_from("2023-08-22", 140)]
  expect Record.of(water, air)?.coverage() == Coverage {
    first: date("2023-01-01"),
    last: date("2023-12-31"),
    missing_minutes: 52 * 1440,
    thin_months: [7, 8],
  }
}

test "a whole year has no thin month, wherever it starts" {
  runs = [days_from(each("2023-01-01", "2024-02-17"), 366)]
  expect Record.of(runs, runs)?.coverage().thin_months.size == 0
}

test "records of different years have nothing in common" {
  expect Record.of([days_from("2023-12-31", 1)], [days_from("2024-01-01", 1)]) is none
}
