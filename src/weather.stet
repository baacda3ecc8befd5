// Keeps all that's needed of the air: which minutes have a temperature, which are hot, and where
// it's still.
part proofs/weather

import ./flats { Bridged }
import ./plain { Point }
import ./plain_series
import ./series { Bridge, Sink, Steady }
import ./spans { Span, SpanSet }
import ./still { Stretch, Watch }
import ./units { Temperature }

pub data Air { known: SpanSet, hot: SpanSet, still: List<Stretch> }

// A sink for temperatures. It may be given the pieces of a file in any order.
pub type AirPart {
  pub readonly threshold: Temperature,  // Air this warm or warmer is hot.
  temperatures: ProofOnly<List<Point>> = proof_only([]),
  pub readonly known: List<Span> = [],
  pub readonly hot: List<Span> = [],
  watch: Watch = Watch.new(),
}
  claim every minute: Int {
    spans.times(@known, minute) == plain.times_given(@temperatures, minute)
  }
  claim every minute: Int {
    spans.times(@hot, minute) == plain.times_at_least(@temperatures, minute, @threshold)
  }
  claim @watch.seen == @temperatures
  claim every method { @threshold == old @threshold }

pub fn AirPart.new(threshold: Temperature) -> AirPart {
  claim result.given() == [] and result.threshold == threshold

  AirPart { threshold }
}

// Puts together the parts of one file.
pub fn Air.join(parts: [AirPart]) -> Air {
  claim every minute: Int {
    Int(result.known.has(minute)) == parts.sum(part => plain.times_given(part.given(), minute))
  } by {
    parts_add_up(parts, minute)
  }

  claim every minute: Int {
    Int(result.hot.has(minute))
      == parts.sum(part => plain.times_at_least(part.given(), minute, part.threshold))
  } by {
    parts_add_up(parts, minute)
  }

  spec temperatures = parts.flat_map(part => part.given())
  claim if plain.has_one_value_a_minute(temperatures) {
    still.are_stretches_of(result.still, temperatures)
  }

  var watch = Watch.new()
  for done, part in parts {
    invariant watch.seen == parts[..done].flat_map(each => each.given())

    watch.add_all(part.watch)
  }

  Air {
    known: SpanSet.of(parts.flat_map(part => part.known)),
    hot: SpanSet.of(parts.flat_map(part => part.hot)),
    still: watch.stretches(),
  }
}

pub AirPart is Sink {
  spec fn given(self) -> [Point] { @temperatures }

  fn add(edit self, readings: Steady) {
    spans.add(edit @known, readings.minutes())
    prove every minute: Int {
      plain.times_given(readings.points(), minute)
        == Int(readings.minutes().first <= minute < readings.minutes().end)
    } by {
      plain.consecutive(readings.points(), readings.minutes().first, minute)
    }

    for number in 1..readings.values.size {
      invariant every minute: Int {
        spans.times(@hot, minute)
          == spans.times(old @hot, minute)
            + plain.times_at_least(readings.points_to(number - 1), minute, @threshold)
      }

      if max(readings.values[number - 1], readings.values[number]) >= @threshold {
        add_hot_minutes(readings.bridge_to(number), @threshold, edit @hot)
      } else {
        proof stays_mild(readings.plain(number - 1), readings.plain(number), @threshold)
      }
    }

    @watch.add(Bridged { readings })
    @temperatures = proof_only(@temperatures + readings.points())
  }
}

// A straight line crosses the threshold only once, so this trims the mild end.
fn add_hot_minutes(bridge: Bridge, threshold: Temperature, edit hot: List<Span>) {
  spec from = bridge.from.plain()
  spec to = bridge.to.plain()
  claim every minute: Int {
    spans.times(hot, minute)
      == spans.times(old hot, minute)
        + plain.times_at_least(plain_series.line(from, to), minute, threshold)
  }

  Span { first: start, end: stop } = bridge.minutes()
  var first = start, end = stop
  while first < end and bridge.value_at(first) < threshold {
    invariant every minute in start..first {
      plain_series.on_line(from, to, 60 * minute) < threshold
    }

    first += 1
  }

  while first < end and bridge.value_at(end - 1) < threshold {
    // Like those before `first`, the minutes that have been trimmed are mild.
    invariant every minute in end..stop { plain_series.on_line(from, to, 60 * minute) < threshold }

    end -= 1
  }

  prove every minute: Int {
    plain.times_at_least(plain_series.line(from, to), minute, threshold)
      == Int(first <= minute < end)
  } by {
    on_a_line(from, to, minute, threshold)
    if first <= minute < end {
      crosses_once(from, to, 60 * first, 60 * minute, 60 * (end - 1))
    }
  }

  if first < end { spans.add(edit hot, Span { first, end }) }
}
