// Turns readings at any spacing into one value for each minute.
import ./spans { Span }
import ./units { Sample }

// The longest time between two readings that may be bridged, in seconds. A straight line across
// more than a day says nothing about either the tide or the heat.
pub type Gap = Int where 0 <= it <= 86_400

// Times count from the start of 1970, in UTC.
pub data Reading { second: Int, value: Sample }

// A straight line between two readings. A minute's value is the one at its start.
pub data Bridge { from: Reading, to: Reading }

// The minutes that start after the first reading, up to and including the second.
pub fn Bridge.minutes(self) -> Span {
  Span { first: @from.second.floor_div(60) + 1, end: @to.second.floor_div(60) + 1 }
}

// Rounds to the nearest, and a half up.
pub fn Bridge.value_at(self, minute: Int) -> Sample {
  require @from.second < 60 * minute <= @to.second

  if 60 * minute == @to.second { return @to.value }  // This saves a division.
  span = @to.second - @from.second
  rise = Int(@to.value) - Int(@from.value)
  Sample(Int(@from.value) + (2 * rise * (60 * minute - @from.second) + span).floor_div(2 * span))
}

// Takes a series' known minutes, in order of time.
pub trait Sink {
  // The bridge has at least one minute.
  add_bridge(edit self, bridge: Bridge)
}

pub type Series { max_gap: Gap, latest: Reading? = none }

pub data OutOfOrder {}

pub fn Series.new(max_gap: Gap) -> Series { Series { max_gap } }

// Gives the sink the minutes up to this reading. Those in a gap that's too long stay unknown.
pub inline fn Series.add(edit self, reading: Reading, edit sink: any Sink) {
  from = match @latest {
    some(latest) if reading.second <= latest.second => fail OutOfOrder {}
    some(latest) if reading.second - latest.second <= @max_gap => latest
    // With nothing to bridge from, only the reading's own second is known.
    else => Reading { second: reading.second - 1, value: reading.value }
  }

  @latest = reading
  bridge = Bridge { from, to: reading }
  if bridge.minutes().first < bridge.minutes().end { sink.add_bridge(bridge) }
}

// Consecutive minutes that all have a value.
pub data Run { first_minute: Int, values: List<Sample> }

pub fn Run.end_minute(self) -> Int { @first_minute + @values.size }

// Adds the minutes of a bridge that starts where the run ends.
pub fn Run.add_bridge(edit self, bridge: Bridge) {
  for minute in @end_minute()..bridge.minutes().end { @values.push(bridge.value_at(minute)) }
}

// A sink that keeps every minute. The runs are in order of time, and none is empty.
pub data Kept { runs: List<Run> = [] }

pub Kept is Sink {
  fn add_bridge(edit self, bridge: Bridge) { @run_up_to(bridge.minutes().first).add_bridge(bridge) }
}

fn Kept.run_up_to(edit self, minute: Int) -> edit Run {
  if @runs.last()?.end_minute() != minute { @runs.push(Run { first_minute: minute, values: [] }) }
  @runs[@runs.size - 1]
}
