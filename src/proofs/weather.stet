// Why the hot minutes on a line are one span.
part of weather

proof fn on_a_line(
  from: plain_series.Reading,
  to: plain_series.Reading,
  minute: Int,
  least: Temperature,
) {
  claim plain.times_at_least(plain_series.line(from, to), minute, least) == Int(
    from.second < 60 * minute <= to.second and plain_series.on_line(from, to, 60 * minute) >= least
  )

  plain.consecutive(plain_series.line(from, to), from.second.floor_div(60) + 1, minute)
}

proof fn crosses_once(
  from: plain_series.Reading,
  to: plain_series.Reading,
  early: Int,
  middle: Int,
  late: Int,
) {
  require early <= middle <= late

  spec (a, b, c) = (
    plain_series.on_line(from, to, early),
    plain_series.on_line(from, to, middle),
    plain_series.on_line(from, to, late),
  )
  claim a <= b <= c or a >= b >= c

  one_way(from, to, early, middle)
  one_way(from, to, middle, late)
}

proof fn one_way(from: plain_series.Reading, to: plain_series.Reading, early: Int, late: Int) {
  require early <= late

  spec a = plain_series.on_line(from, to, early)
  spec b = plain_series.on_line(from, to, late)
  claim if from.value <= to.value { a <= b } else { a >= b }

  spec span = to.second - from.second
  spec x = 2 * (from.value * (to.second - early) + to.value * (early - from.second)) + span
  spec y = 2 * (from.value * (to.second - late) + to.value * (late - from.second)) + span

  // Before rounding, the value moves at a steady rate.
  prove y - x == 2 * (to.value - from.value) * (late - early)
  if span > 0 {
    // Rounding keeps that order, whether the line rises or falls.
    if from.value <= to.value {
      division_keeps_order(x, y, 2 * span)
    } else {
      division_keeps_order(y, x, 2 * span)
    }
  }
}

proof fn division_keeps_order(low: Int, high: Int, divisor: Int) {
  require low <= high, divisor > 0
  claim low.floor_div(divisor) <= high.floor_div(divisor)
}

proof fn parts_add_up(parts: [AirPart], minute: Int) {
  require Int.min_value() <= minute <= Int.max_value()
  claim spans.times(parts.flat_map(part => part.known), minute)
    == parts.sum(part => plain.times_given(part.given(), minute))
  claim spans.times(parts.flat_map(part => part.hot), minute)
    == parts.sum(part => plain.times_at_least(part.given(), minute, part.threshold))
  decreases parts.size

  if parts.size > 0 { parts_add_up(parts[..parts.size - 1], minute) }
}

proof fn stays_mild(from: plain_series.Reading, to: plain_series.Reading, least: Temperature) {
  require from.second < to.second, from.value < least, to.value < least
  claim every minute: Int {
    plain.times_at_least(plain_series.line(from, to), minute, least) == 0
  }

  prove every point in plain_series.line(from, to) { point.value < least } by {
    crosses_once(from, to, from.second, 60 * point.minute, to.second)
    prove plain_series.on_line(from, to, from.second) == from.value
    prove plain_series.on_line(from, to, to.second) == to.value
  }
}
