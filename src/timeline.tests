import random
import time
import ./made_up { one_of }
import ./units { highest_height, lowest_height }

data Counted { number: Int, level: Level, is_hot: Bool, is_daylight: Bool }

fn worst_of(minutes: [Counted], visit: Visit = 60, clearance: Depth = 0) -> List<Worst> {
  var timeline = Timeline.new(visit)
  for minute in minutes {
    timeline.add(minute.number, minute.level, minute.is_hot, minute.is_daylight)
  }

  timeline.worst(clearance)
}

fn new_year(year: Int) -> Int {
  1440 * (time.Date.of(year, 1, 1) else panic("that's a date")).day_number()
}

// Minutes of hot daylight.
fn tide(level: Level, first: Int, end: Int) -> List<Counted> {
  List.filled_by(end - first, at => Counted {
    number: first + at,
    level,
    is_hot: true,
    is_daylight: true,
  })
}

fn low_tide(first: Int, end: Int) -> List<Counted> { tide(0, first, end) }
fn high_tide(first: Int, end: Int) -> List<Counted> { tide(1, first, end) }

test "a new year splits the hot minutes, but not the spell" {
  midnight = new_year(each(1, 1969, 1970, 2024, 2025, 9999))
  worst = worst_of(low_tide(midnight - 120, midnight + 30))
  expect worst[-lowest_height].hot_year == 120 and worst[-lowest_height].hot_spell == 150
  expect worst[-lowest_height - 1].hot_year == 0 and worst[-lowest_height - 1].hot_spell == 0
}

test "a hole of one minute ends a spell" {
  worst = worst_of(low_tide(0, 50) + low_tide(51, 91))[-lowest_height]
  expect worst.hot_year == 90 and worst.hot_spell == 50
}

fn wait_at_zero(minutes: [Counted]) -> Size? { worst_of(minutes)[-lowest_height].wait }

test "a wait is before the first visit, between two or after the last" {
  expect wait_at_zero(high_tide(0, 7) + low_tide(7, 67)) == 7
  expect wait_at_zero(low_tide(0, 60) + high_tide(60, 69) + low_tide(69, 200)) == 9
  expect wait_at_zero(low_tide(0, 60) + high_tide(60, 65)) == 5
  expect wait_at_zero(low_tide(0, 60)) == 0
}

test "a run that's a minute too short is part of the wait" {
  expect wait_at_zero(low_tide(0, 59)) is none
  expect wait_at_zero(low_tide(0, 60) + high_tide(60, 61) + low_tide(61, 120)) == 60
}

test "a hole ends a run, but neither ends a wait nor adds to it" {
  expect wait_at_zero(low_tide(0, 59) + low_tide(60, 119)) is none
  expect wait_at_zero(low_tide(0, 60) + low_tide(900, 960)) == 0
  expect wait_at_zero(low_tide(0, 60) + low_tide(900, 959)) == 59
  expect wait_at_zero(high_tide(0, 10) + high_tide(900, 920) + low_tide(920, 980)) == 30
}

// The positions of each whole run of minutes that pass, from its first up to its end.
fn whole_runs(minutes: [Counted], passes: fn(Counted) -> Bool) -> List<(Int, Int)> {
  var runs = List<(Int, Int)>()
  for at, minute in minutes {
    if not passes(minute) { continue }
    if at > 0 and passes(minutes[at - 1]) and minutes[at - 1].number + 1 == minute.number {
      runs[runs.size - 1].1 += 1
    } else {
      runs.push((at, at + 1))
    }
  }

  runs
}

fn is_hot_dry(minute: Counted, height: Height) -> Bool {
  minute.is_hot and minute.level <= 10 * height
}

fn plain_wait(minutes: [Counted], height: Height, visit: Visit, clearance: Depth) -> Size? {
  runs =
    whole_runs(minutes, each => each.is_daylight and 10 * height - each.level >= 10 * clearance)
  visits = runs.filter(((first, end)) => end - first >= visit)
  var longest = max((try visits.first()).0, minutes.size - (try visits.last()).1)
  for at in 1..visits.size { longest = max(longest, visits[at].0 - visits[at - 1].1) }

  longest
}

// The plain version checks each minute against one height.
fn plain_worst(minutes: [Counted], height: Height, visit: Visit, clearance: Depth) -> Worst {
  var by_year = Map<Int, Int>()
  for minute in minutes.filter(each => is_hot_dry(each, height)) {
    by_year.increment(time.date(Moment.from_seconds(60 * minute.number)).year)
  }

  spells = whole_runs(minutes, minute => is_hot_dry(minute, height))
  Worst {
    hot_year: by_year.values().max() else 0,
    hot_spell: spells.map(((first, end)) => end - first).max() else 0,
    wait: plain_wait(minutes, height, visit, clearance),
  }
}

// Levels within 6 cm above `bottom`, around a few new years, with holes.
fn any_minutes(edit rng: random.Rng, bottom: Height) -> List<Counted> {
  var minutes = List<Counted>(), year = one_of(edit rng, [1, 1968, 2023])
  var depth = 30, is_hot = true, is_daylight = true
  for _ in 0..1 + rng.below(3) {
    year += 1 + rng.below(2)
    var number = new_year(year) - rng.below(60)
    jump = one_of(edit rng, [1, 8, 60])
    for _ in 0..rng.below(80) {
      number += if rng.below(25) == 0 { 2 + rng.below(3) } else { 1 }
      depth = (depth + rng.below(2 * jump + 1) - jump).clamp(0, 60)
      if rng.below(12) == 0 { is_hot = rng.below(3) > 0 }
      if rng.below(12) == 0 { is_daylight = rng.below(4) > 0 }
      minutes.push(Counted { number, level: Level(10 * bottom + depth), is_hot, is_daylight })
    }
  }

  minutes
}

test "any minutes match the plain version, even at the ends of the shore" (seed: u64) {
  var rng = random.new(seed)
  bottom = one_of(edit rng, [lowest_height, -3, 400, highest_height - 6])
  minutes = any_minutes(edit rng, bottom)
  (visit, clearance) = (Visit(one_of(edit rng, [1, 2, 3, 7, 20])), Depth(rng.below(4)))
  worst = worst_of(minutes, visit, clearance)
  for height in max(bottom - 1, lowest_height)..=min(bottom + 10, highest_height) {
    expect worst[height - lowest_height] == plain_worst(minutes, height, visit, clearance)
  }

  for at in 1..height_count {
    (low, high) = (worst[at - 1], worst[at])
    expect high.hot_year >= low.hot_year and high.hot_spell >= low.hot_spell
    if low.wait is some(longer) { expect high.wait is some(wait) and wait <= longer }
  }
}
