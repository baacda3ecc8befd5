import ./units { Sample }

fn runs_of(max_gap: Gap, readings: [(Int, Sample)]) -> List<Run> {
  var series = Series.new(max_gap), kept = Kept {}
  for (second, value) in readings { series.add(Reading { second, value }, edit kept) }
  kept.runs
}

test "minutes between two readings lie on a straight line" {
  expect runs_of(600, [(0, 100), (180, 110), (300, 95)])
    == [Run { first_minute: 0, values: [100, 103, 107, 110, 103, 95] }]
}

test "readings needn't be on the minute, or after 1970" {
  expect runs_of(600, [(-90, 0), (-80, 10), (30, 120)])
    == [Run { first_minute: -1, values: [30, 90] }]
  expect runs_of(600, [(30, 5)]).is_empty()
}

test "a gap is bridged up to the limit, and no further" {
  expect runs_of(120, [(0, 0), (120, 2), (300, 9)])
    == [Run { first_minute: 0, values: [0, 1, 2] }, Run { first_minute: 5, values: [9] }]
}

test "a reading in the far future adds only its own minute" {
  expect runs_of(86_400, [(0, 1), (253_402_300_740, 2)]).sum(run => run.values.size) == 2
}

test "the whole range can be crossed" {
  expect runs_of(120, [(0, -30_000), (120, 30_000)])[0].values == [-30_000, 0, 30_000]
}

test "a time that repeats or goes back is refused" {
  expect runs_of(600, [(60, 1), (each(60, 59), 1)]) fails OutOfOrder {}
}

// Looks for the readings on each side of one minute.
fn plain_value(readings: [(Int, Sample)], max_gap: Gap, minute: Int) -> Int? {
  second = 60 * minute
  (start, first) = try readings.last_where(reading => reading.0 <= second)
  if start == second { return Int(first) }
  (end, last) = try readings.first_where(reading => reading.0 > second)
  if end - start > max_gap { return none }
  weighted = F64(Int(first) * (end - second) + Int(last) * (second - start))
  (weighted / F64(end - start) + 0.5).floor().to_int()
}

test "each minute has the plain version's value, or none" (steps: List<(u8, Sample)>, gap: u8) {
  var readings = List<(Int, Sample)>(), second = -600
  for (step, value) in steps {
    second += 20 * (1 + Int(step) % 12)
    readings.push((second, value))
  }

  max_gap = Gap(20 * (Int(gap) % 14))
  var found = List<(Int, Int)>(), expected = List<(Int, Int)>()
  for run in runs_of(max_gap, readings) {
    for at, value in run.values { found.push((run.first_minute + at, Int(value))) }
  }

  for minute in -11..=second / 60 + 1 {
    if plain_value(readings, max_gap, minute) is some(value) { expected.push((minute, value)) }
  }

  expect found == expected
}
