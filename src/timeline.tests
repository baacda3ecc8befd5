import random
import time
import ./made_up { one_of }
import ./units { highest_height }

data Counted { number: Int, level: Level, is_hot: Bool }

fn worst_of(minutes: [Counted]) -> List<Worst> {
  var timeline = Timeline.new()
  for minute in minutes { timeline.add(minute.number, minute.level, minute.is_hot) }

  timeline.worst()
}

fn new_year(year: Int) -> Int {
  1440 * (time.Date.of(year, 1, 1) else panic("that's a date")).day_number()
}

// Hot minutes with the water at zero.
fn low_tide(first: Int, end: Int) -> List<Counted> {
  List.filled_by(end - first, at => Counted { number: first + at, level: 0, is_hot: true })
}

test "a new year splits the hot minutes, but not the spell" {
  midnight = new_year(each(1, 1969, 1970, 2024, 2025, 9999))
  worst = worst_of(low_tide(midnight - 120, midnight + 30))
  expect worst[-lowest_height].hot_year == 120 and worst[-lowest_height].hot_spell == 150
  expect worst[-lowest_height - 1].hot_year == 0 and worst[-lowest_height - 1].hot_spell == 0
}

test "a hole of one minute ends a spell" {
  worst = worst_of(low_tide(0, 50) + low_tide(51, 91))[-lowest_height]
  expect worst.hot_year == 90 and worst.hot_spell == 50
}

// The positions of each whole run of minutes that pass, from its first up to its end.
fn whole_runs(minutes: [Counted], passes: fn(Counted) -> Bool) -> List<(Int, Int)> {
  var runs = List<(Int, Int)>()
  for at, minute in minutes {
    if not passes(minute) { continue }
    if at > 0 and passes(minutes[at - 1]) and minutes[at - 1].number + 1 == minute.number {
      runs[runs.size - 1].1 += 1
    } else {
      runs.push((at, at + 1))
    }
  }

  runs
}

fn is_hot_dry(minute: Counted, height: Height) -> Bool {
  minute.is_hot and minute.level <= 10 * height
}

// The plain version checks each minute against one height.
fn plain_worst(minutes: [Counted], height: Height) -> Worst {
  var by_year = Map<Int, Int>()
  for minute in minutes.filter(each => is_hot_dry(each, height)) {
    by_year.increment(time.date(Moment.from_seconds(60 * minute.number)).year)
  }

  spells = whole_runs(minutes, minute => is_hot_dry(minute, height))
  Worst {
    hot_year: by_year.values().max() else 0,
    hot_spell: spells.map(((first, end)) => end - first).max() else 0,
  }
}

// Levels within 6 cm above `bottom`, around a few new years, with holes.
fn any_minutes(edit rng: random.Rng, bottom: Height) -> List<Counted> {
  var minutes = List<Counted>(), year = one_of(edit rng, [1, 1968, 2023])
  var depth = 30, is_hot = true
  for _ in 0..1 + rng.below(3) {
    year += 1 + rng.below(2)
    var number = new_year(year) - rng.below(60)
    jump = one_of(edit rng, [1, 8, 60])
    for _ in 0..rng.below(80) {
      number += if rng.below(25) == 0 { 2 + rng.below(3) } else { 1 }
      depth = (depth + rng.below(2 * jump + 1) - jump).clamp(0, 60)
      if rng.below(12) == 0 { is_hot = rng.below(3) > 0 }
      minutes.push(Counted { number, level: Level(10 * bottom + depth), is_hot })
    }
  }

  minutes
}

test "any minutes match the plain version, even at the ends of the shore" (seed: u64) {
  var rng = random.new(seed)
  bottom = one_of(edit rng, [lowest_height, -3, 400, highest_height - 6])
  minutes = any_minutes(edit rng, bottom)
  worst = worst_of(minutes)
  for height in max(bottom - 1, lowest_height)..=min(bottom + 10, highest_height) {
    expect worst[height - lowest_height] == plain_worst(minutes, height)
  }
}
