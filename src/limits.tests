import random
import ./farm { Plot, Share, Target }
import ./fixtures { even_tide, no_limits }
import ./tally { Bins, Counts, Stretch, Tally }
import ./units { Height, Level, Percent }

fn best_between(lowest: Height, highest: Height, target: Target) -> Height? {
  Reach.of(target, even_tide()).best_height(Tables { lowest, highest, wading_level: 1000 })
}

test "the best height is the nearest to the ideal that the plot allows" {
  expect best_between(400, 600, no_limits) == 500
  expect best_between(400, 450, no_limits) == 450
  expect best_between(550, 550, no_limits) == 550
}

test "of equally good heights, the lowest is chosen" {
  expect best_between(900, 1200, Target { ..no_limits, ideal_submerged: 0 }) == 1000
}

test "a limit can be met exactly" {
  expect best_between(400, 600, Target { ..no_limits, min_submerged: 52.5 }) == 475
  expect best_between(400, 600, Target { ..no_limits, max_submerged: 47.5 }) == 525

  // 45% of a year is 236,682 minutes, and 55% is 289,278.
  expect best_between(400, 600, Target { ..no_limits, max_hot: 236_682 }) == 450
  expect best_between(400, 600, Target { ..no_limits, max_hot: 236_681 }) == 449
  expect best_between(400, 600, Target { ..no_limits, min_work: 289_278 }) == 550
  expect best_between(400, 600, Target { ..no_limits, min_work: 289_279 }) == 551
}

test "long legs don't help if the farmer can't wade out to them" {
  plot = Plot { name: "deep", ground: 450, lowest: 500, highest: 600, capacity: 1 }
  target = Target { ..no_limits, min_work: 289_278 }
  expect Reach.of(target, even_tide()).best_height(Tables.on(plot, 100)) == 550
  expect Reach.of(target, even_tide()).best_height(Tables.on(plot, 99)) is none
}

test "one hot minute in a century breaks a limit of none" {
  counts = Counts { submerged: 0, hot_dry: 1, workable: 0 }
  expect not Limit.max_hot.is_met(Target { ..no_limits, max_hot: 0 }, counts, 52_596_000)
}

// The plain version tries every height.
fn plain_best_height(tables: Tables, target: Target, tally: Tally) -> Height? {
  var best: Height? = none
  for height in tables.lowest..=tables.highest {
    counts = tables.counts(tally, height)
    if not Limit.all.all(limit => limit.is_met(target, counts, tally.minutes)) { continue }
    if best is some(rival) and miss(target, tally, rival) <= miss(target, tally, height) {
      continue
    }

    best = height
  }

  best
}

// With so few minutes, many heights tie.
test "it finds the plain version's heights, even at the ends of the shore" (seed: u64) {
  var rng = random.new(seed), bins = Bins.new()
  bottom = [lowest_height, 400, highest_height - 20][rng.below(3)]
  for _ in 0..1 + rng.below(10) {
    levels = [Level(10 * bottom + rng.below(201))]
    bins.add(Stretch {
      first_minute: 0,
      levels,
      is_hot: rng.below(2) == 0,
      is_daylight: rng.below(4) > 0,
    })
  }

  tally = bins.add_up(rng.below(4))
  for _ in 0..50 {
    target = Target {
      ..no_limits,
      min_submerged: Share(Percent.units(50 * rng.below(21) * rng.below(2))),
      ideal_submerged: Share(Percent.units(50 * rng.below(21))),
      max_submerged: Share(Percent.units(1000 - 50 * rng.below(21) * rng.below(2))),
      max_hot: 52_596 * rng.below(11),
      min_work: 52_596 * rng.below(11) * rng.below(2),
    }

    lowest = bottom + rng.below(21)
    highest = lowest + rng.below(bottom + 21 - lowest)
    tables = Tables { lowest, highest, wading_level: bottom + rng.below(25) }
    reach = Reach.of(target, tally)
    expect reach.best_height(tables) == plain_best_height(tables, target, tally)

    for limit in Limit.all {
      met = List
        .filled_by(highest - lowest + 1, at => Height(lowest + at))
        .filter(height => limit.is_met(target, tables.counts(tally, height), tally.minutes))
      expect reach.furthest(limit, tables) == if limit.wants_lower { met.max() } else { met.min() }
    }
  }
}
