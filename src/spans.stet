// Sets of minutes, as lists of spans.

// The minutes from `first` up to `end`, which isn't included.
pub data Span { first: Int, end: Int } where first <= end

// How many of the spans have this minute.
pub spec fn times(spans: [Span], minute: Int) -> Int {
  spans.count(span => span.first <= minute < span.end)
}

pub spec fn total(spans: [Span]) -> Int { spans.sum(span => span.end - span.first) }

// Adds a span to a list in any order, and joins it to the last if it starts where that ends.
pub inline fn add(edit spans: List<Span>, span: Span) {
  claim every minute: Int {
    times(spans, minute) == times(old spans, minute) + Int(span.first <= minute < span.end)
  }

  claim total(spans) == total(old spans) + span.end - span.first

  if edit spans.last() is some(last) and last.end == span.first {
    last.end = span.end
  } else {
    spans.push(span)
  }
}

// The shortest span that has both.
pub fn around(maybe: Span?, span: Span) -> Span {
  other = maybe else return span
  Span { first: min(other.first, span.first), end: max(other.end, span.end) }
}

pub type SpanSet { pub readonly spans: List<Span> }
  claim is_in_order(@spans)

// None is empty, and no two overlap or touch.
spec fn is_in_order(spans: [Span]) -> Bool {
  every later in 0..spans.size {
    spans[later].first < spans[later].end
      and every earlier in 0..later { spans[earlier].end < spans[later].first }
  }
}

pub spec fn SpanSet.has(self, minute: Int) -> Bool {
  @spans.any(span => span.first <= minute < span.end)
}

// Puts the spans in order, and joins those that touch. No minute may be in two of them.
pub fn SpanSet.of(take parts: List<Span>) -> SpanSet {
  claim every minute: Int { times(old parts, minute) == Int(result.has(minute)) }
  claim total(result.spans) == total(old parts)

  parts.sort_by(span => span.first)
  var joined = List<Span>()
  for done, span in parts {
    invariant is_in_order(joined)
    invariant every minute: Int { times(joined, minute) == times(parts[..done], minute) }
    invariant total(joined) == total(parts[..done])

    if span.first == span.end { continue }
    if joined.last() is some(last) and span.first < last.end { panic("a minute came twice") }
    add(edit joined, span)
  }

  prove every minute: Int { times(joined, minute) <= 1 }
  SpanSet { spans: joined }
}

// From its first minute to its last, if it has any.
pub fn SpanSet.extent(self) -> Span? {
  Span { first: (try @spans.first()).first, end: @spans[@spans.size - 1].end }
}

// Consecutive minutes that are all in a set, or all outside it.
pub data Spell { first: Int = 0, end: Int = 0, is_inside: Bool = false }

pub spec fn Spell.is_of(self, set: SpanSet) -> Bool {
  every minute in @first..@end { set.has(minute) == @is_inside }
}

// Moves to the rest of the spell that has this minute, unless it's there already.
pub inline fn Spell.move_to(edit self, minute: Int, set: SpanSet) {
  proved require @is_of(set) and minute < Int.max_value()
  claim @is_of(set) and @first <= minute < @end

  if not @first <= minute < @end { self = set.spell_from(minute) }
}

fn SpanSet.spell_from(self, first: Int) -> Spell {
  claim result.is_of(self) and result.first == first
  claim result.end > first or first == Int.max_value()

  next = @spans.get(@spans.partition_point(span => span.end <= first))
    else return Spell { first, end: Int.max_value() }
  is_inside = next.first <= first
  Spell { first, end: if is_inside { next.end } else { next.first }, is_inside }
}
