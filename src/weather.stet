// Keeps all that the counts need of the air: which minutes have a temperature, and which are hot.
import ./series { Bridge, Sink, Steady }
import ./spans { Span, SpanSet }
import ./units { Temperature }

pub data Air { known: SpanSet, hot: SpanSet }

// A sink for temperatures. It may be given the pieces of a file in any order.
pub type AirPart {
  threshold: Temperature,  // Air this warm or warmer is hot.
  pub readonly known: List<Span> = [],
  pub readonly hot: List<Span> = [],
}

pub fn AirPart.new(threshold: Temperature) -> AirPart { AirPart { threshold } }

// Puts together the parts of one file.
pub fn Air.join(parts: [AirPart]) -> Air {
  Air {
    known: SpanSet.of(parts.flat_map(part => part.known)),
    hot: SpanSet.of(parts.flat_map(part => part.hot)),
  }
}

pub AirPart is Sink {
  fn add(edit self, readings: Steady) {
    spans.add(edit @known, readings.minutes())
    for number in 1..readings.values.size {
      if max(readings.values[number - 1], readings.values[number]) >= @threshold {
        @add_hot_minutes(readings.bridge_to(number))
      }
    }
  }
}

// A straight line crosses the threshold only once, so this trims the mild end.
fn AirPart.add_hot_minutes(edit self, bridge: Bridge) {
  var first = bridge.minutes().first, end = bridge.minutes().end
  while first < end and bridge.value_at(first) < @threshold { first += 1 }
  while first < end and bridge.value_at(end - 1) < @threshold { end -= 1 }
  if first < end { spans.add(edit @hot, Span { first, end }) }
}
