// Keeps all that the counts need of the air: which minutes have a temperature, and which are hot.
import ./series { Bridge, Sink, Steady }
import ./spans { Span }
import ./units { Temperature }

pub type Air {
  threshold: Temperature,  // Air this warm or warmer is hot.
  pub readonly known: List<Span> = [],
  pub readonly hot: List<Span> = [],
}

pub fn Air.new(threshold: Temperature) -> Air { Air { threshold } }

// Puts together the parts of one file.
pub fn Air.join(parts: [Air]) -> Air {
  Air {
    threshold: parts[0].threshold,
    known: spans.join(parts.flat_map(part => part.known)),
    hot: spans.join(parts.flat_map(part => part.hot)),
  }
}

pub Air is Sink {
  fn add(edit self, readings: Steady) {
    spans.add(edit @known, readings.minutes())
    for number in 1..readings.values.size {
      if max(readings.values[number - 1], readings.values[number]) >= @threshold {
        @add_hot_minutes(readings.bridge_to(number))
      }
    }
  }
}

// A straight line crosses the threshold only once, so this trims the mild end.
fn Air.add_hot_minutes(edit self, bridge: Bridge) {
  var first = bridge.minutes().first, end = bridge.minutes().end
  while first < end and bridge.value_at(first) < @threshold { first += 1 }
  while first < end and bridge.value_at(end - 1) < @threshold { end -= 1 }
  if first < end { spans.add(edit @hot, Span { first, end }) }
}
