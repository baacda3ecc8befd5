// Which minutes some readings make known, and their values. Only claims use this, and it shares no
// code with what it describes. Times and gaps are in seconds.
import ./plain { Point }

pub spec data Reading { second: Int, value: Int }

// The value on the straight line between two readings, rounded to the nearest and a half up.
pub spec fn on_line(from: Reading, to: Reading, second: Int) -> Int {
  span = to.second - from.second
  if span <= 0 { return to.value }
  weighted = from.value * (to.second - second) + to.value * (second - from.second)
  (2 * weighted + span).floor_div(2 * span)
}

// The minutes that start after one reading, up to and including the next.
pub spec fn line(from: Reading, to: Reading) -> [Point] {
  claim result.size == max(to.second.floor_div(60) - from.second.floor_div(60), 0)
  claim every at, point in result {
    point.minute == from.second.floor_div(60) + 1 + at
      and point.value == on_line(from, to, 60 * point.minute)
  }

  range_list(from.second.floor_div(60) + 1, to.second.floor_div(60) + 1)
    .map(minute => Point { minute, value: on_line(from, to, 60 * minute) })
}

// What a reading adds to those before it. After too long a gap, it only speaks for its own second.
pub spec fn step(previous: Reading?, reading: Reading, max_gap: Int) -> [Point] {
  if previous is some(from) and reading.second - from.second <= max_gap {
    return line(from, reading)
  }

  if reading.second % 60 != 0 { return [] }
  [Point { minute: reading.second / 60, value: reading.value }]
}

// What some readings add to those before them.
pub spec fn known(previous: Reading?, readings: [Reading], max_gap: Int) -> [Point] {
  decreases readings.size

  last = readings.last() else return []
  earlier = readings[..readings.size - 1]
  known(previous, earlier, max_gap) + step(earlier.last() else previous, last, max_gap)
}

pub spec fn is_rising(readings: [Reading]) -> Bool {
  every later in 0..readings.size {
    every earlier in 0..later { readings[earlier].second < readings[later].second }
  }
}

// There's a reading at this very second, or one on each side with no hole between them.
pub spec fn is_measured(second: Int, readings: [Reading], max_gap: Int) -> Bool {
  any at in 0..readings.size {
    readings[at].second == second
      or (at > 0
        and readings[at - 1].second < second < readings[at].second
        and readings[at].second - readings[at - 1].second <= max_gap)
  }
}

// A minute that was measured is known just once, and one in a hole is never known.
pub proof fn holes_stay_unknown(readings: [Reading], max_gap: Int, minute: Int) {
  require is_rising(readings)
  claim plain.times_given(known(none, readings, max_gap), minute)
    == Int(is_measured(60 * minute, readings, max_gap))
  decreases readings.size

  if readings.last() is some(last) {
    spec earlier = readings[..readings.size - 1]
    holes_stay_unknown(earlier, max_gap, minute)
    if earlier.last() is some(from) {
      plain.consecutive(line(from, last), from.second.floor_div(60) + 1, minute)
    }
  }
}

// It makes no difference how the readings are cut up.
pub proof fn pieces_add_up(previous: Reading?, first: [Reading], second: [Reading], max_gap: Int) {
  claim known(previous, first + second, max_gap)
    == known(previous, first, max_gap) + known(first.last() else previous, second, max_gap)
  decreases second.size

  if second.size > 0 {
    pieces_add_up(previous, first, second[..second.size - 1], max_gap)
  }
}
