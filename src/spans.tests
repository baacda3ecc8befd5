fn span(first: Int, end: Int) -> Span { Span { first, end } }

test "spans are put in order, and those that touch are joined" {
  expect SpanSet.of([span(7, 9), span(3, 5), span(4, 4), span(-2, 3)]).spans
    == [span(-2, 5), span(7, 9)]
}

test "a spell can move back as well as on" {
  set = SpanSet.of([span(0, 2), span(3, 5)])
  var spell = Spell {}
  for minute in [4, 0, 1, 2, 3, 9, -1, 5, 0] {
    spell.move_to(minute, set)
    expect spell.is_inside == (minute is 0 | 1 | 3 | 4)
  }
}
