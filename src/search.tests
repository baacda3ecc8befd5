import random
import ./farm { Minutes, Plot, Share, Target, Wait, WorstLimits }
import ./fixtures { even_tide, no_limits }
import ./tally { Bins, Segment, Tally }
import ./units { Days, Height, LegStep, Level, Percent, Visit }

fn best_between(bottom: Height, top: Height, target: Target) -> Height? {
  Reach.of(target, even_tide()).best_height(Notches { bottom, top, wading_level: 1000 })
}

test "the best height is the nearest to the ideal that the plot allows" {
  expect best_between(400, 600, no_limits) == 500
  expect best_between(400, 450, no_limits) == 450
  expect best_between(550, 550, no_limits) == 550
}

test "of equally good heights, the lowest is chosen" {
  expect best_between(900, 1200, Target { ..no_limits, ideal_submerged: 0 }) == 1000
}

test "a limit can be met exactly" {
  expect best_between(400, 600, Target { ..no_limits, min_submerged: 52.5 }) == 475
  expect best_between(400, 600, Target { ..no_limits, max_submerged: 47.5 }) == 525

  // 45% of a year is 236,682 minutes, and 55% is 289,278.
  expect best_between(400, 600, Target { ..no_limits, max_hot: 236_682 }) == 450
  expect best_between(400, 600, Target { ..no_limits, max_hot: 236_681 }) == 449
  expect best_between(400, 600, Target { ..no_limits, min_work: 289_278 }) == 550
  expect best_between(400, 600, Target { ..no_limits, min_work: 289_279 }) == 551
}

// The notches are at 400, 410 and so on to 600.
fn best_notch(target: Target) -> Height? {
  Reach.of(target, even_tide())
    .best_height(Notches { bottom: 400, top: 600, step: 10, wading_level: 1000 })
}

test "the best notch is the nearer to the ideal, or the lower if they're as near" {
  expect best_notch(Target { ..no_limits, ideal_submerged: 49.6 }) == 500
  expect best_notch(Target { ..no_limits, ideal_submerged: 49.5 }) == 500
  expect best_notch(Target { ..no_limits, ideal_submerged: 49.4 }) == 510
}

test "rounding to a notch never breaks a limit" {
  expect best_notch(Target { ..no_limits, ideal_submerged: 49.9, max_submerged: 49.9 }) == 510
  expect best_notch(Target { ..no_limits, ideal_submerged: 49.1, min_submerged: 49.1 }) == 500

  // Only heights from 501 to 509 would do.
  narrow = Target { ..no_limits, min_submerged: 49.1, ideal_submerged: 49.5, max_submerged: 49.9 }
  expect best_notch(narrow) is none
}

fn best_within(max_worst: WorstLimits, visit: Visit = 60, wading_level: Int = 1000) -> Height? {
  Reach.of(Target { ..no_limits, max_worst }, even_tide(visit))
    .best_height(Notches { bottom: 400, top: 600, wading_level })
}

test "a limit on a worst case can be met exactly" {
  expect best_within(WorstLimits {}) == 500
  expect best_within(WorstLimits { hot_year: 450 }) == 450
  expect best_within(WorstLimits { hot_spell: 400 }) == 400
  expect best_within(WorstLimits { hot_spell: 399 }) is none

  // 0.3 days is 432 minutes.
  expect best_within(WorstLimits { wait: 0.3 }) == 568
  expect best_within(WorstLimits { wait: 0.3 }, wading_level: 568) == 568
  expect best_within(WorstLimits { wait: 0.3 }, wading_level: 567) is none
}

test "a table with no visit meets no limit on the wait, however long" {
  longest = WorstLimits { wait: Wait(Days.units(Int.max_value())) }
  expect best_within(longest, visit: 600) == 600
  expect best_within(longest, visit: 601) is none
  expect best_within(WorstLimits {}, visit: 601) == 500
}

test "long legs don't help if the farmer can't wade out to them" {
  plot = Plot { name: "deep", ground: 450, on_min_legs: 500, on_max_legs: 600, capacity: 1 }
  target = Target { ..no_limits, min_work: 289_278 }
  expect Reach.of(target, even_tide()).best_height(Notches.on(plot, 100)) == 550
  expect Reach.of(target, even_tide()).best_height(Notches.on(plot, 99)) is none
}

// The plain version tries every notch.
fn plain_best_height(notches: Notches, target: Target, tally: Tally) -> Height? {
  var best: Height? = none
  for height in notches.bottom..=notches.top by notches.step {
    counts = notches.counts(tally, height)
    if not Limit.all.all(limit => limit.is_met(target, counts, tally.minutes)) { continue }
    if best is some(rival) and miss(target, tally, rival) <= miss(target, tally, height) {
      continue
    }

    best = height
  }

  best
}

fn up_to(edit rng: random.Rng, most: Int) -> Minutes? {
  if rng.below(2) == 0 { none } else { rng.below(most + 1) }
}

// With so few levels, many heights tie.
test "it finds the plain version's heights, even at the ends of the shore" (seed: u64) {
  var rng = random.new(seed)
  with_worst = rng.below(3) > 0
  var bins = Bins.new(if with_worst { [1, 100, 150][rng.below(3)] } else { none })
  bottom = [lowest_height, 400, highest_height - 20][rng.below(3)]
  for at in 0..1 + rng.below(10) {
    levels = List.filled(100, Level(10 * bottom + rng.below(201)))
    bins.add(Segment {
      first_minute: 100 * at - 300,
      levels,
      is_hot: rng.below(2) == 0,
      is_daylight: rng.below(4) > 0,
    })
  }

  tally = bins.add_up(rng.below(4))
  for _ in 0..50 {
    max_worst = WorstLimits {
      hot_year: up_to(edit rng, 5).map(hundreds => Minutes(100 * hundreds)),
      hot_spell: up_to(edit rng, 3).map(hundreds => Minutes(100 * hundreds)),
      wait: up_to(edit rng, 7).map(tenths => Wait(Days.units(tenths))),
    }

    target = Target {
      ..no_limits,
      max_worst: if with_worst { max_worst } else { none },
      min_submerged: Share(Percent.units(50 * rng.below(21) * rng.below(2))),
      ideal_submerged: Share(Percent.units(50 * rng.below(21))),
      max_submerged: Share(Percent.units(1000 - 50 * rng.below(21) * rng.below(2))),
      max_hot: 52_596 * rng.below(11),
      min_work: 52_596 * rng.below(11) * rng.below(2),
    }

    lowest = bottom + rng.below(21)
    step = LegStep([1, 1, 2, 3, 5, 10][rng.below(6)])
    heights =
      List.filled_by(1 + rng.below(bottom + 21 - lowest) / step, at => Height(lowest + step * at))
    notches = Notches {
      bottom: lowest,
      top: heights[heights.size - 1],
      step,
      wading_level: bottom + rng.below(25),
    }

    reach = Reach.of(target, tally)
    expect reach.best_height(notches) == plain_best_height(notches, target, tally)

    for limit in Limit.all {
      met = heights.filter(
        height => limit.is_met(target, notches.counts(tally, height), tally.minutes)
      )
      expect reach.furthest(limit, notches) == if limit.wants_lower { met.max() } else { met.min() }
    }
  }
}
