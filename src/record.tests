import random
import time
import ./fixtures { brest }
import ./weather { Air, AirPart }
import ./series { Reading, Run, Series, Sink, Steady }
import ./tally { Bins, Counts, Segment }
import ./units { Sample }

// Gives the sink a reading for each minute.
fn replay(runs: [Run], edit sink: any Sink) {
  var series = Series.new(0)
  for run in runs {
    for at, value in run.values {
      series.add(Reading { second: 60 * (run.first_minute + at), value }, edit sink)
    }
  }
}

pub fn record_of(water: [Run], temperatures: [Run]) -> Record? {
  var air = AirPart.new(0)
  replay(temperatures, edit air)
  var counter = Counter.new(Frozen.of(Air.join([air])), brest)
  replay(water, edit counter)
  Record.of([counter])
}

pub fn runs_of(gaps_and_sizes: [(u8, u8)], value_at: fn(Int) -> Int) -> List<Run> {
  var runs = List<Run>(), first_minute = -1000
  for (gap, size) in gaps_and_sizes {
    first_minute += gap
    values = List.filled_by(3 * Int(size) + 1, at => Sample(value_at(first_minute + at)))
    runs.push(Run { first_minute, values })
    first_minute += values.size
  }

  runs
}

pub type Layout = List<(u8, u8)> where it.size <= 6

fn has_minute(runs: [Run], minute: Int) -> Bool {
  runs.any(run => run.first_minute <= minute < run.first_minute + run.values.size)
}

// For four days each minute has a bin of its own, so that a slip in lining them up shows.
pub fn level_at(minute: Int) -> Int { 10 * (minute.floor_mod(6000) - 3000) }
fn temperature_at(minute: Int) -> Int { minute.floor_mod(97) - 50 }

test "just the minutes that both have are counted, each with its own light" (a: Layout, b: Layout) {
  water = runs_of(a, level_at)
  air = runs_of(b, temperature_at)
  var counted = List<Span>(), bins = Bins.new()
  for minute in -1000..5200 {
    if not has_minute(water, minute) or not has_minute(air, minute) { continue }
    spans.add(edit counted, Span { first: minute, end: minute + 1 })
    bins.add(Segment {
      first_minute: minute,
      levels: [Sample(level_at(minute))],
      is_hot: temperature_at(minute) >= 0,
      is_daylight: brest.day_at(minute).light_at(minute).is_daylight,
    })
  }

  found = record_of(water, air)
  expect (found is none) == counted.is_empty()
  if found is some(record) {
    expect record.covered.spans == counted
    expect all_counts(record.bins) == all_counts(bins)
  }
}

// Long runs are counted where they are, and short ones wait. Each counter stands for a core.
test "it makes no difference how the levels are cut up and shared out" (
  a: Layout,
  b: Layout,
  seed: u64,
) {
  water = runs_of(a, level_at)
  temperatures = runs_of(b, temperature_at)
  var air = AirPart.new(0), rng = random.new(seed)
  replay(temperatures, edit air)

  var pieces = List<Run>()
  for run in water {
    var at: Size = 0
    while at < run.values.size {
      size = min([1, 2, min_direct - 2, min_direct - 1, 300][rng.below(5)], run.values.size - at)

      // The first reading only starts the line, so its level is never counted.
      values: List<Sample> = [30_000]
      pieces.push(Run {
        first_minute: run.first_minute + at - 1,
        values: values + copy run.values[at..at + size],
      })

      at += size
    }
  }

  if rng.below(2) == 0 { rng.shuffle(edit pieces) }
  var counters = List.filled(1 + rng.below(3), Counter.new(Frozen.of(Air.join([air])), brest))
  for piece in pieces {
    core = rng.below(counters.size)
    counters[core].add(Steady { first: 60 * piece.first_minute, step: 60, values: piece.values })
  }

  expect Record.of(counters).map(contents) == record_of(water, temperatures).map(contents)
}

fn contents(record: Record) -> (List<Span>, (Size, List<Counts>)) {
  (record.covered.spans, all_counts(record.bins))
}

fn all_counts(bins: Bins) -> (Size, List<Counts>) {
  tally = bins.add_up(0)
  (tally.minutes, List.filled_by(6001, at => tally.at(at - 3000)))
}

pub fn days_from(first: Str, days: Int) -> Run {
  date = time.Date.parse(first) else panic("that's a date")
  Run { first_minute: 1440 * date.day_number(), values: List.filled(1440 * days, Sample(0)) }
}

test "records of different years have nothing in common" {
  expect record_of([days_from("2023-12-31", 1)], [days_from("2024-01-01", 1)]) is none
}
