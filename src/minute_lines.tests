import ./units { Sample }

test "it takes a whole day of lines that are alike, and stops at midnight" {
  (zone, mark, ending) = each(("Z,", ".", "\n"), ("+01:00;", ",", "\n"), ("+01:00;", ",", "\r\n"))
  var text = ""
  for minute in 0..day_lines + 20 {
    clock = "{(minute / 60).zero_pad(2)}:{(minute % 60).zero_pad(2)}:00"
    level = 6 * minute
    text.add("2024-07-01T{clock}{zone}{level / 1000}{mark}{(level % 1000).zero_pad(3)}{ending}")
  }

  layout = Layout {
    line_size: text.bytes.find_or_end('\n') + 1,
    ones_at: 19 + zone.size,
    digit_count: 4,
    is_negative: false,
    tens: 0,
    has_thousandths: true,
  }

  first = each(0, 10, 1430)
  var words = List.filled(4 * day_lines, u8(0)), values = List.filled(2000, Sample(0))
  count = read(text.bytes[first * layout.line_size..], layout, first, edit words, edit values)
  expect values[..count] == List.filled_by(day_lines - first, line => Sample(6 * (first + line)))
}
