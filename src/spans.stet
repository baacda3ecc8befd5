// Sets of minutes, as lists of spans that are in order and don't touch.

// The minutes from `first` up to `end`, which isn't included.
pub data Span { first: Int, end: Int }

// Adds a span after the others, and joins it to the last if they touch.
pub inline fn add(edit spans: List<Span>, span: Span) {
  if edit spans.last() is some(last) and last.end == span.first {
    last.end = span.end
  } else {
    spans.push(span)
  }
}

// Puts spans that don't overlap in order, and joins those that touch.
pub fn join(take parts: List<Span>) -> List<Span> {
  parts.sort_by(span => span.first)
  var joined = List<Span>()
  for span in parts { add(edit joined, span) }

  joined
}

// Consecutive minutes that are all in a set, or all outside it.
pub data Spell { first: Int = 0, end: Int = 0, is_inside: Bool = false }

// Moves to the rest of the spell that has this minute, unless it's there already.
pub inline fn Spell.move_to(edit self, minute: Int, spans: [Span]) {
  if not @first <= minute < @end { self = spell_from(minute, spans) }
}

fn spell_from(first: Int, spans: [Span]) -> Spell {
  next = spans.get(spans.partition_point(span => span.end <= first))
    else return Spell { first, end: Int.max_value() }
  is_inside = next.first <= first
  Spell { first, end: if is_inside { next.end } else { next.first }, is_inside }
}
