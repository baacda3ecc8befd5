// Reads consecutive minutes as flats, without working out the value of each minute.
part proofs/flats

import ./plain { Point }
import ./plain_series
import ./series { Bridge, Steady }
import ./spans { Span }
import ./units { Sample }

// The minutes from `first` up to `end`, which isn't included, all have this value. The claims speak
// of the minute before `first`, so there has to be one.
pub data Flat { first: Int, end: Int, value: Sample } where Int.min_value() < first < end

// Consecutive minutes that all have a value.
pub trait Flats {
  spec points(self) -> [Point]

  minutes(self) -> Span
    claim are_in_a_row(@points(), result)

  // A flat that has this minute. Those beside it may have the same value.
  flat_at(self, minute: Int) -> Flat
    claim result.first <= minute < result.end
    claim plain.stays_at(@points(), result.first, result.end, result.value)
}

pub spec fn are_in_a_row(points: [Point], minutes: Span) -> Bool {
  points.size == minutes.end - minutes.first
    and every at, point in points { point.minute == minutes.first + at }
}

pub data ByMinute { first_minute: Int, values: [Sample] }

pub ByMinute is Flats {
  spec fn points(self) -> [Point] { plain.by_minute(@first_minute, @values) }

  fn minutes(self) -> Span {
    Span { first: @first_minute, end: @first_minute + @values.size }
  }

  fn flat_at(self, minute: Int) -> Flat {
    Flat { first: minute, end: minute + 1, value: @values[minute - @first_minute] }
  }
}

// The minutes on the lines that join some readings.
pub data Bridged { readings: Steady }

pub Bridged is Flats {
  spec fn points(self) -> [Point] { @readings.points() }

  fn minutes(self) -> Span { @readings.minutes() }

  fn flat_at(self, minute: Int) -> Flat {
    number = (60 * minute - @readings.first).ceil_div(@readings.step)
    bridge = @readings.bridge_to(number)
    value = bridge.to.value
    if bridge.from.value != value {
      proof is_on_its_bridge(@readings, number, @readings.values.size - 1, minute)
      return Flat { first: minute, end: minute + 1, value: bridge.value_at(minute) }
    }

    values = @readings.values
    var earliest = number - 1, latest = number
    while earliest > 0 and values[earliest - 1] == value { earliest -= 1 }
    while latest + 1 < values.size and values[latest + 1] == value { latest += 1 }

    proof stays_between(@readings, earliest, latest, value)
    Span { first, end } =
      Bridge { from: @readings.at(earliest), to: @readings.at(latest) }.minutes()
    Flat { first, end, value }
  }
}
