import unicode
import ./units { Metres, Percent }

fn check(rows: [(Text, i16, i32)]) {
  var table = Table.new(["name", "m", "count", "%"], name_columns: 1)
  var cells: List<List<Text>> = [["name", "m", "count", "%"]]
  for (name, units, count) in rows {
    table.add_name(Name.of(name))
    table.add_decimal(Metres.units(units))
    table.add_int(count)
    table.add_decimal(Percent.units(units))
    cells.push([name, "{Metres.units(units)}", "{count}", "{Percent.units(units)}"])
  }

  var printed = List<u8>()
  table.print(line => printed.extend(line))
  expect printed.utf8() == unicode.format_table(cells, [:left, :right, :right, :right])
}

test "any table is the library's" (rows: List<(Text, i16, i32)>) { check(rows) }

test "wide, invisible and unsafe characters are shown as the library shows them" {
  odd: List<Text> = [
    "",
    " ",
    "é",
    "e\u{301}",
    "牡蠣",
    "\u{200e}",
    "\u{202e}",
    "\t",
    "\u{7f}",
    "\u{200d}",
    "🦪",
    "\u{fe0f}",
  ]
  for first in odd {
    for second in odd {
      check([("{first}{second}", -5, 0), ("a{first}b  .{second} ", 100, -12)])
    }
  }
}
