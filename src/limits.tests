import ./fixtures { no_limits }

test "one hot minute in a century breaks a limit of none" {
  counts = Counts { submerged: 0, hot_dry: 1, workable: 0 }
  expect not Limit.max_hot.is_met(Target { ..no_limits, max_hot: 0 }, counts, 52_596_000)
}
