// Sets of minutes, as lists of spans that are in order and don't touch.

// The minutes from `first` up to `end`, which isn't included.
pub data Span { first: Int, end: Int }

// Adds a span after the others, and joins it to the last if they touch.
pub inline fn add(edit spans: List<Span>, span: Span) {
  if edit spans.last() is some(last) and last.end == span.first {
    last.end = span.end
  } else {
    spans.push(span)
  }
}

// Puts spans that don't overlap in order, and joins those that touch.
pub fn join(take parts: List<Span>) -> List<Span> {
  parts.sort_by(span => span.first)
  var joined = List<Span>()
  for span in parts { add(edit joined, span) }

  joined
}

// Whether a minute is in a set, which stays so up to the minute `until`.
pub data Lookup { is_inside: Bool, until: Int }

pub fn look_up(spans: [Span], minute: Int) -> Lookup {
  next = spans.get(spans.partition_point(span => span.end <= minute))
    else return Lookup { is_inside: false, until: Int.max_value() }
  is_inside = next.first <= minute
  Lookup { is_inside, until: if is_inside { next.end } else { next.first } }
}
