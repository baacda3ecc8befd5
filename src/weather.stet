// Keeps all that the counts need of the air: which minutes have a temperature, and which are hot.
import ./series { Bridge, Sink }
import ./spans { Span }
import ./units { Temperature }

pub type Air {
  threshold: Temperature,  // Air this warm or warmer is hot.
  pub readonly known: List<Span> = [],
  pub readonly hot: List<Span> = [],
}

pub fn Air.new(threshold: Temperature) -> Air { Air { threshold } }

pub Air is Sink {
  fn add_bridge(edit self, bridge: Bridge) {
    var minutes = bridge.minutes()
    spans.add(edit @known, minutes)

    starts_hot = bridge.from.value >= @threshold
    ends_hot = bridge.to.value >= @threshold
    if not starts_hot and not ends_hot { return }

    // A straight line crosses the threshold only once, so this trims the mild end.
    while minutes.first < minutes.end and bridge.value_at(minutes.first) < @threshold {
      minutes.first += 1
    }

    while minutes.first < minutes.end and bridge.value_at(minutes.end - 1) < @threshold {
      minutes.end -= 1
    }

    if minutes.first < minutes.end { spans.add(edit @hot, minutes) }
  }
}
