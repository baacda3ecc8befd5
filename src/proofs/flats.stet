// Why one bridge gives a minute's value, and equal readings make a flat.
part of flats

proof fn is_on_its_bridge(readings: Steady, number: Int, last: Int, minute: Int) {
  spec (from, to) = (readings.plain(number - 1), readings.plain(number))

  require 1 <= number <= last, from.second < 60 * minute <= to.second

  claim plain.is_at(readings.points_to(last), minute, plain_series.on_line(from, to, 60 * minute))

  decreases last

  if number < last {
    is_on_its_bridge(readings, number, last - 1, minute)
  } else {
    prove plain_series.line(from, to)[minute - from.second.floor_div(60) - 1].minute == minute
  }
}

proof fn stays_between(readings: Steady, earliest: Int, latest: Int, value: Int) {
  require 0 <= earliest <= latest < readings.values.size
  require every number in earliest..=latest { readings.values[number] == value }
  claim plain.stays_at(
    readings.points(),
    readings.plain(earliest).second.floor_div(60) + 1,
    readings.plain(latest).second.floor_div(60) + 1,
    value,
  )
  decreases latest

  if earliest < latest {
    stays_between(readings, earliest, latest - 1, value)
    spec (from, to) = (readings.plain(latest - 1), readings.plain(latest))
    prove every minute in from.second.floor_div(60) + 1..to.second.floor_div(60) + 1 {
      plain.is_at(readings.points(), minute, value)
    } by {
      is_on_its_bridge(readings, latest, readings.values.size - 1, minute)
      is_level(from, to, 60 * minute)
    }
  }
}

proof fn is_level(from: plain_series.Reading, to: plain_series.Reading, second: Int) {
  require from.value == to.value
  claim plain_series.on_line(from, to, second) == to.value
}
