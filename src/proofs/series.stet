// What evenly spaced readings make known.
part of series

pub proof fn by_minute_as_it_stands(readings: Steady, number: Int) {
  require readings.step == 60 and readings.first % 60 == 0, 0 <= number < readings.values.size
  claim readings.points_to(number)
    == plain.by_minute(readings.first / 60 + 1, readings.values[1..number + 1])
  decreases number

  if number > 0 { by_minute_as_it_stands(readings, number - 1) }
}

proof fn all_bridged(readings: Steady, number: Int, max_gap: Int) {
  require readings.step <= max_gap, 0 <= number < readings.values.size
  claim readings.points_to(number)
    == plain_series.known(readings.plain(0), readings.all()[1..number + 1], max_gap)
  decreases number

  if number > 0 { all_bridged(readings, number - 1, max_gap) }
}
