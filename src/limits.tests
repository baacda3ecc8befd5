import ./farm { Plot, Target }
import ./fixtures { even_tide, no_limits }
import ./tally { Counts }
import ./units { Height }

fn best_between(lowest: Height, highest: Height, target: Target) -> Height? {
  best_height(Tables { lowest, highest, wading_level: 1000 }, target, even_tide())
}

test "the best height is the nearest to the ideal that the plot allows" {
  expect best_between(400, 600, no_limits) == 500
  expect best_between(400, 450, no_limits) == 450
  expect best_between(550, 550, no_limits) == 550
}

test "of equally good heights, the lowest is chosen" {
  expect best_between(900, 1200, Target { ..no_limits, ideal_submerged: 0 }) == 1000
}

test "a limit can be met exactly" {
  expect best_between(400, 600, Target { ..no_limits, min_submerged: 52.5 }) == 475
  expect best_between(400, 600, Target { ..no_limits, max_submerged: 47.5 }) == 525

  // 45% of a year is 236,682 minutes, and 55% is 289,278.
  expect best_between(400, 600, Target { ..no_limits, max_hot: 236_682 }) == 450
  expect best_between(400, 600, Target { ..no_limits, max_hot: 236_681 }) == 449
  expect best_between(400, 600, Target { ..no_limits, min_work: 289_278 }) == 550
  expect best_between(400, 600, Target { ..no_limits, min_work: 289_279 }) == 551
}

test "long legs don't help if the farmer can't wade out to them" {
  plot = Plot { name: "deep", ground: 450, lowest: 500, highest: 600, capacity: 1 }
  target = Target { ..no_limits, min_work: 289_278 }
  expect best_height(Tables.on(plot, 100), target, even_tide()) == 550
  expect best_height(Tables.on(plot, 99), target, even_tide()) is none
}

test "one hot minute in a century breaks a limit of none" {
  counts = Counts { submerged: 0, hot_dry: 1, workable: 0 }
  expect not Limit.max_hot.is_met(Target { ..no_limits, max_hot: 0 }, counts, 52_596_000)
}
