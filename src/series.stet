// Turns readings at any spacing into one value for each minute.
import ./units { Sample }

// The longest time between two readings that may be bridged, in seconds. A straight line across
// more than a day says nothing about either the tide or the heat.
pub type Gap = Int where 0 <= it <= 86_400

// Times count from the start of 1970, in UTC.
pub data Reading { second: Int, value: Sample }

// Consecutive minutes that all have a value. A minute's value is the one at its start.
pub data Run { first_minute: Int, values: List<Sample> }

pub fn Run.end_minute(self) -> Int { @first_minute + @values.size }

// The runs are in order of time, and none is empty.
pub type Series { pub readonly runs: List<Run> = [], max_gap: Gap, latest: Reading? = none }

pub data OutOfOrder {}

pub fn Series.new(max_gap: Gap) -> Series { Series { max_gap } }

// Adds the minutes up to this reading. Those in a gap that's too long stay unknown.
pub fn Series.add(edit self, reading: Reading) {
  from = match @latest {
    some(latest) if reading.second <= latest.second => fail OutOfOrder {}
    some(latest) if reading.second - latest.second <= @max_gap => latest
    // With nothing to bridge from, only the reading's own second is known.
    else => Reading { second: reading.second - 1, value: reading.value }
  }

  @latest = reading
  first_minute = from.second.floor_div(60) + 1
  last_minute = reading.second.floor_div(60)
  if first_minute > last_minute { return }

  if @runs.last()?.end_minute() != first_minute { @runs.push(Run { first_minute, values: [] }) }
  edit run = @runs[@runs.size - 1]
  for minute in first_minute..=last_minute {
    run.values.push(interpolate(from, reading, 60 * minute))
  }
}

// Rounds to the nearest, and a half up.
fn interpolate(from: Reading, to: Reading, second: Int) -> Sample {
  require from.second < second <= to.second

  if second == to.second { return to.value }  // This saves a division for readings every minute.
  span = to.second - from.second
  rise = Int(to.value) - Int(from.value)
  Sample(Int(from.value) + (2 * rise * (second - from.second) + span).floor_div(2 * span))
}
