// Turns readings at any spacing into one value for each minute.
part proofs/series

import ./plain { Point }
import ./plain_series
import ./spans { Span }
import ./units { Sample }

// The longest time between two readings that may be bridged, in seconds. A straight line across
// more than a day says nothing about either the tide or the heat.
pub type Gap = Int where 0 <= it <= 86_400

// Times count from the start of 1970, in UTC. The range covers the years 0 to 9999.
pub type Second = Int where -(1 << 38) <= it <= 1 << 38

pub data Reading { second: Second, value: Sample }

pub spec fn Reading.plain(self) -> plain_series.Reading {
  plain_series.Reading { second: @second, value: @value }
}

// Readings that are `step` seconds apart.
pub data Steady { first: Second, step: Int, values: [Sample] } where step > 0, not values.is_empty()

pub spec fn Steady.plain(self, number: Int) -> plain_series.Reading {
  plain_series.Reading { second: @first + number * @step, value: @values.get(number) else 0 }
}

pub spec fn Steady.all(self) -> [plain_series.Reading] {
  claim result.size == @values.size and every at, reading in result { reading == @plain(at) }

  range_list(0, @values.size).map(number => @plain(number))
}

// The minutes on the lines that join the readings, as far as the one with this number.
pub spec fn Steady.points_to(self, number: Int) -> [Point] {
  decreases number
  claim if number >= 0 {
    result.size == @plain(number).second.floor_div(60) - @first.floor_div(60)
  }

  claim every at, point in result { point.minute == @first.floor_div(60) + 1 + at }

  if number <= 0 { return [] }
  @points_to(number - 1) + plain_series.line(@plain(number - 1), @plain(number))
}

pub spec fn Steady.points(self) -> [Point] { @points_to(@values.size - 1) }

pub fn Steady.at(self, number: Size) -> Reading {
  claim result.plain() == @plain(number)

  Reading { second: @first + number * @step, value: @values[number] }
}

// Each reading is a minute's value as it stands.
pub fn Steady.is_by_minute(self) -> Bool { @step == 60 and @first % 60 == 0 }

// The minutes that start after the first reading, up to and including the last.
pub fn Steady.minutes(self) -> Span {
  claim result.first == @first.floor_div(60) + 1 and result.end == result.first + @points().size

  Span { first: minute_after(@first), end: minute_after(@at(@values.size - 1).second) }
}

// The line that leads to one of the readings, from the one before it.
pub fn Steady.bridge_to(self, number: Size) -> Bridge {
  Bridge { from: @at(number - 1), to: @at(number) }
}

// A straight line between two readings. A minute's value is the one at its start.
pub data Bridge { from: Reading, to: Reading }

// The minutes that start after the first reading, up to and including the second.
pub fn Bridge.minutes(self) -> Span {
  Span { first: minute_after(@from.second), end: minute_after(@to.second) }
}

fn minute_after(second: Second) -> Int { second.floor_div(60) + 1 }

// Rounds to the nearest, and a half up.
pub inline fn Bridge.value_at(self, minute: Int) -> Sample {
  require @from.second < 60 * minute <= @to.second
  claim result == plain_series.on_line(@from.plain(), @to.plain(), 60 * minute)

  if 60 * minute == @to.second { return @to.value }  // This saves a division.
  span = @to.second - @from.second
  rise = Int(@to.value) - Int(@from.value)
  Sample(Int(@from.value) + (2 * rise * (60 * minute - @from.second) + span).floor_div(2 * span))
}

// Takes a series' known minutes, each of them once. Each part of a file comes in order of time.
pub trait Sink {
  // All that it has taken.
  spec given(self) -> [Point]

  // The readings are close enough to be bridged, and have at least one minute.
  add(edit self, readings: Steady)
    claim @given() == old @given() + readings.points()
}

pub type Series {
  pub readonly max_gap: Gap,
  pub readonly latest: Reading? = none,

  // A later part of a file can't tell what leads up to its first reading, so it holds that back.
  is_later_part: Bool = false,
  pub readonly held_back: Reading? = none,
}
  claim (@held_back is not none) == (@is_later_part and @latest is not none)
  claim every method {
    @max_gap == old @max_gap and @is_later_part == old @is_later_part
  }

spec fn Series.is_holding(self) -> Bool { @is_later_part and @latest is none }

spec fn Series.refuses(self, second: Int) -> Bool {
  @latest is some(latest) and second <= latest.second
}

// The minutes that these readings would make known, if they came next.
spec fn Series.gives(self, readings: [plain_series.Reading]) -> [Point] {
  if @is_holding() and readings.first() is some(first) {
    return plain_series.known(first, readings[1..], @max_gap)
  }

  plain_series.known(@latest?.plain(), readings, @max_gap)
}

pub data OutOfOrder {}

pub fn Series.new(max_gap: Gap) -> Series {
  claim result.max_gap == max_gap and result.latest is none and not result.is_holding()

  Series { max_gap }
}

pub fn Series.later_part(self) -> Series {
  claim result.max_gap == @max_gap and result.is_holding()

  Series { max_gap: @max_gap, is_later_part: true }
}

// Bridges to the part that comes next, and goes on from its end.
pub fn Series.join(edit self, part: Series, edit sink: any Sink) {
  require part.is_later_part, part.max_gap == @max_gap
  claim fails == (part.held_back is some(first) and (old self).refuses(first.second))
  claim if succeeds {
    @latest == (part.latest else old @latest)
      and sink.given()
        == old sink.given()
          + if part.held_back is some(first) { (old self).gives([first.plain()]) } else { [] }
  }

  @add(part.held_back else return, edit sink)
  @latest = part.latest
}

// Gives the sink the minutes up to this reading. Those in a gap that's too long stay unknown.
pub fn Series.add(edit self, reading: Reading, edit sink: any Sink) {
  claim fails == (old self).refuses(reading.second)
  claim if succeeds {
    sink.given() == old sink.given() + (old self).gives([reading.plain()])
  }

  claim if succeeds { @latest == reading }
  claim @held_back == if (old self).is_holding() { reading } else { old @held_back }

  if @is_later_part and @latest is none {
    (@held_back, @latest) = (reading, reading)
    return
  }

  from = match @latest {
    some(latest) if reading.second <= latest.second => fail OutOfOrder {}
    some(latest) if reading.second - latest.second <= @max_gap => latest
    // With nothing to bridge from, only the reading's own second is known.
    else => Reading { second: reading.second - 1, value: reading.value }
  }

  @latest = reading
  values = [from.value, reading.value]
  pair = Steady { first: from.second, step: reading.second - from.second, values }
  prove pair.points() == plain_series.line(from.plain(), reading.plain())
  prove pair.points() == plain_series.step((old @latest)?.plain(), reading.plain(), @max_gap)
  offer(pair, edit sink)
}

// Does the same as adding each in turn. Only the first can be out of order.
pub fn Series.add_steady(edit self, readings: Steady, edit sink: any Sink) {
  claim fails == (old self).refuses(readings.first)
  claim if succeeds {
    sink.given() == old sink.given() + (old self).gives(readings.all())
  }

  claim if succeeds { @latest?.plain() == readings.all().last() }
  claim @held_back?.plain()
    == if (old self).is_holding() { readings.plain(0) } else { (old @held_back)?.plain() }

  spec all = readings.all()
  proof plain_series.pieces_add_up(@latest?.plain(), [all[0]], all[1..], @max_gap)
  prove all == [all[0]] + all[1..]
  @add(readings.at(0), edit sink)
  spec before = sink.given()
  if readings.step <= @max_gap {
    proof all_bridged(readings, all.size - 1, @max_gap)
    offer(readings, edit sink)
    @latest = readings.at(readings.values.size - 1)
  } else {
    for number in 1..readings.values.size {
      invariant @latest?.plain() == all[number - 1]
        and @max_gap == old @max_gap
        and @is_later_part == old @is_later_part
      invariant @held_back?.plain()
        == if (old self).is_holding() { readings.plain(0) } else { (old @held_back)?.plain() }
      invariant sink.given() == before + plain_series.known(all[0], all[1..number], @max_gap)

      @add(readings.at(number), edit sink)
    }
  }
}

fn offer(readings: Steady, edit sink: any Sink) {
  claim sink.given() == old sink.given() + readings.points()

  if readings.minutes().first < readings.minutes().end { sink.add(readings) }
}

// Consecutive minutes that all have a value.
pub data Run { first_minute: Int, values: List<Sample> }

pub fn Run.end_minute(self) -> Int { @first_minute + @values.size }

pub spec fn Run.points(self) -> [Point] { plain.by_minute(@first_minute, @values) }

// Adds the minutes of readings that start where the run ends.
pub fn Run.add(edit self, readings: Steady) {
  proved require @first_minute + @values.size == readings.first.floor_div(60) + 1
  claim @points() == old @points() + readings.points()

  if readings.is_by_minute() {
    proof by_minute_as_it_stands(readings, readings.values.size - 1)
    @values.extend(readings.values[1..])
    return
  }

  for number in 1..readings.values.size {
    invariant @points() == old @points() + readings.points_to(number - 1)

    bridge = readings.bridge_to(number)
    spec before = @points()
    spec line = plain_series.line(bridge.from.plain(), bridge.to.plain())
    first = @end_minute()
    for minute in first..bridge.minutes().end {
      invariant @points() == before + line[..minute - first]

      @values.push(bridge.value_at(minute))
    }
  }
}

// A sink that keeps every minute. The runs are in order of time, and none is empty.
pub data Kept { runs: List<Run> = [] }

pub Kept is Sink {
  spec fn given(self) -> [Point] { @runs.flat_map(run => run.points()) }

  fn add(edit self, readings: Steady) {
    first_minute = readings.minutes().first
    if @runs.last()?.end_minute() != first_minute { @runs.push(Run { first_minute, values: [] }) }
    @runs[@runs.size - 1].add(readings)
  }
}
