import random
import time
import ./made_up { any_file, damage, one_of }
import ./quick_lines { QuickReader }
import ./series { Gap, Kept, Reading, Run, Series }
import ./units { Level }

fn parse(quantity: Quantity, text: Str) -> List<Run> {
  var parser = Parser.new(quantity, 600), kept = Kept {}
  parser.add_lines(text, edit kept)
  kept.runs
}

fn level(cell: Str) -> Level {
  parse(:water, "time,level_m\n1970-01-01T00:00:00Z,{cell}")[0].values[0]
}

test level {
  "4.217"              => 4217
  "4"                  => 4000
  "+.5"                => 500
  "-0.04"              => -40
  "3.1404999999999999" => 3140
  "3.1405"             => 3141
  "-3.1405"            => -3141
  "-30.000"            => -30_000
  "0030.0004"          => 30_000
}

test "every level reads back as it's written" (millimetres: Level) {
  expect level("{F64(millimetres) / 1000.0}") == millimetres
}

test "comments, blank lines, quotes and offsets are understood" {
  text = """
    # Brest
    "time","level_m"

    "1970-01-01 01:00:00+01:00", 1.0
    1970-01-01T00:02:00Z,2.0
    """
  expect parse(:water, text) == [Run { first_minute: 0, values: [1000, 1500, 2000] }]
}

test "a French spreadsheet's semicolons and decimal commas are understood" {
  expect parse(:air, "time;air_c\n1970-01-01T00:00:00Z;-1,5\n1970-01-01T00:01:00Z;21.25")
    == [Run { first_minute: 0, values: [-150, 2125] }]
}

test "an empty value is a missing reading, and not a zero" {
  text = "time,air_c\n1970-01-01T00:00:00Z,9\n1970-01-01T00:01:00Z,\n1970-01-01T00:02:00Z,11"
  expect parse(:air, text) == [Run { first_minute: 0, values: [900, 1000, 1100] }]
}

test "a file of the other quantity, or with no header, is refused" {
  header = each("time,air_c", "time", "1970-01-01T00:00:00Z,1")
  expect parse(:water, header) fails BadLine { line: 1, problem: :bad_header }
}

test "a time needs a real date and an offset" {
  stamp = each("2024-07-01T14:30:00", "2023-02-29T00:00:00Z", "2024-07-01T24:00:00Z", "")
  expect parse(:water, "time,level_m\n{stamp},1") fails BadLine { line: 2, problem: :bad_time }
}

test "what isn't one number is refused" {
  expect level(each("-", ".", "1,5", "1.2.3", "NaN", "1e2", "1 m", "--1")) fails BadLine {
    line: 2,
    problem: :bad_number,
  }
}

test "a station's marker for a missing value is refused" {
  expect level(each("-99.999", "9999", "30.001", "99999999999999999999999")) fails BadLine {
    line: 2,
    problem: :out_of_range,
  }

  expect parse(:air, "time,air_c\n2024-07-01T14:30:00Z,{each("99.9", "-99.9")}") fails BadLine {
    line: 2,
    problem: :out_of_range,
  }
}

test "the same moment twice is refused" {
  expect parse(
    :air,
    "time,air_c\n2024-07-01T14:30:00Z,1\n2024-07-01T16:30:00+02:00,1",
  ) fails BadLine { line: 3, problem: :out_of_order }
}

const padding = "#".repeat(40)

// Returns whether the fast path took the text's first line.
fn check_quick(edit reader: QuickReader, text: [u8], quantity: Quantity) -> Bool {
  padded = concat([text, "\n", padding])
  lines = reader.read(padded)
  if lines.count == 0 { return false }

  expect lines.count == 1 and lines.size == padded.find_or_end('\n') + 1
  expect parse_row(padded.lines()[0], reader.format.separator, quantity)
    == reader.readings(lines).at(0)
  true
}

test "the fast path agrees with the general one, whichever byte is changed or cut" {
  quantity = each(Quantity.all)
  sample = each(
    "2024-02-29T23:59:59Z,-12.35",
    "1970-01-01T10:00:00Z,4.2",
    "1969-12-31T09:08:07Z,0.07",
    "2024-03-31T02:00:00+01:00;-1,25\r",
    "0001-01-01 00:00:00+0330;14",
    "9998-12-31T23:59:00-11,4.",
  )
  var reader = QuickReader.new(quantity.format(if sample.has(';') { ';' } else { ',' }))
  for at in 0..sample.size {
    expect check_quick(edit reader, sample, quantity)
    _ = check_quick(edit reader, sample[..at], quantity)
    for byte in 0..256 {
      var line = copy sample.bytes
      line[at] = u8(byte)
      _ = check_quick(edit reader, line, quantity)
      line.insert(at, u8(byte))
      _ = check_quick(edit reader, line, quantity)
    }
  }
}

test "the fast path reads every second of a day" {
  var reader = QuickReader.new(Quantity.water.format(','))
  for second in 0..86_400 {
    clock = [second / 3600, second / 60 % 60, second % 60].map(part => part.zero_pad(2)).join(":")
    lines = reader.read("1970-01-02T{clock}Z,1.234\n{padding}")
    expect reader.readings(lines).at(0) == Reading { second: 86_400 + second, value: 1234 }
  }
}

// Lines a minute apart, from 23:40 to 00:20.
fn minutes_like(sample: Str) -> Text {
  var text = ""
  for minute in -20..=20 {
    stamp = time.format(Moment.from_seconds(86_400 * 19_723 + 60 * minute))[..16]
    text.add("{stamp}{sample.replace("7", "{(minute + 20) * 7 % 10}")}")
  }

  text
}

test "the vector code agrees with the plain version, whichever byte is changed" {
  (quantity, sample) = each(
    (Quantity.water, ":00Z,4.277\n"),
    (Quantity.water, ":00+01:00;7,717\r\n"),
    (Quantity.water, ":00+01:00;17,707\r\n"),
    (Quantity.water, ":30Z,-7\n"),
    (Quantity.air, ":00-03;-57,7\n"),
  )
  header = "time{if sample.has(';') { ";" } else { "," }}{quantity.column}\n"
  text = concat([header, minutes_like(sample)])
  line_size = 16 + sample.size
  start = header.size + each(0, 9, 20, 35) * line_size
  for at in start..start + line_size {
    for byte in [text[at], text[at] - 1, text[at] + 1, text[at] ^ 0x80, '/', '9', ':', '\n'] {
      var changed = copy text
      changed[at] = byte
      expect outcome(changed, quantity, 600) == plain_outcome(changed, quantity, 600)
    }
  }
}

// The runs in a file that starts with its header, or else its first mistake.
type Outcome = parsed(List<Run>) | refused(BadLine)

// The plain version gives each line to the general parser, and adds each reading by itself.
fn plain_outcome(text: [u8], quantity: Quantity, max_gap: Gap) -> Outcome {
  separator: u8 = if text.lines()[0].has(';') { ';' } else { ',' }
  var series = Series.new(max_gap), kept = Kept {}
  for at, line in text.lines()[1..] {
    row = parse_row(line, separator, quantity) catch problem {
      return :refused(BadLine { line: at + 2, problem })
    }

    series.add(row else continue, edit kept) catch _ {
      return :refused(BadLine { line: at + 2, problem: :out_of_order })
    }
  }

  :parsed(kept.runs)
}

fn outcome(text: [u8], quantity: Quantity, max_gap: Gap) -> Outcome {
  var parser = Parser.new(quantity, max_gap), kept = Kept {}
  parser.add_lines(text, edit kept) catch bad { return :refused(bad) }
  :parsed(kept.runs)
}

test "a file gives the plain version's minutes, or its first mistake" (seed: u64) {
  var rng = random.new(seed)
  quantity = one_of(edit rng, Quantity.all)
  max_gap = Gap(one_of(edit rng, [0, 59, 60, 600, 3600]))
  var text = any_file(edit rng, quantity)
  expect outcome(text, quantity, max_gap) == plain_outcome(text, quantity, max_gap)

  damage(edit rng, edit text)
  expect outcome(text, quantity, max_gap) == plain_outcome(text, quantity, max_gap)
}
