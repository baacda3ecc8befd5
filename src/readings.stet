// Reads a file of water levels or air temperatures, some lines at a time. These files run to
// millions of lines of just a time and a number, so they don't go through a general CSV reader.
import time
import ./quick_lines { Format, Places, QuickReader }
import ./series { Gap, Reading, Series, Sink }
import ./units { Sample }

// A value is kept to `places` decimals. Its range refuses markers such as -99.9 and 9999, which
// some stations write for a missing reading.
pub table Quantity | column: Str | places: Places | low: Sample | high: Sample | range: Str {
  water            | "level_m"   | 3              | -30_000     | 30_000       | "-30 to 30 m"
  air              | "air_c"     | 2              | -9000       | 6000         | "-90 to 60 °C"
}

fn Quantity.format(self, separator: u8) -> Format {
  Format { separator, places: @places, low: @low, high: @high }
}

pub type Problem = bad_header | bad_time | bad_number | out_of_range | out_of_order

pub data BadLine { line: Size, problem: Problem }

pub fn Problem.message(self, quantity: Quantity) -> Text {
  match self {
    :bad_header => "expected the header time,{quantity.column}"
    :bad_time => "expected a time with its offset, such as 2024-07-01T14:30:00Z"
    :bad_number => "expected one number after the time"
    :out_of_range => "the value is outside {quantity.range} (leave a missing value empty)"
    :out_of_order => "the time isn't later than the one before it"
  }
}

pub type Parser {
  quantity: Quantity,
  series: Series,
  line_count: Size = 0,
  first_reading_line: Size = 0,
  rows: QuickReader? = none,  // This is made once the header has given the separator.
}

pub fn Parser.new(quantity: Quantity, max_gap: Gap) -> Parser {
  Parser { quantity, series: Series.new(max_gap) }
}

pub fn Parser.has_header(self) -> Bool { @rows is not none }

// Takes a line without its ending, which is the header unless it's to be ignored.
pub fn Parser.add_before_header(edit self, line: [u8]) {
  require not @has_header()

  @line_count += 1
  _ = @parse_line(line) catch problem { fail BadLine { line: @line_count, problem } }
}

// What was found in a part of a file, whose lines count from the part's start.
pub type Part { series: Series, line_count: Size, first_reading_line: Size, mistake: BadLine? }

// Forgets all but the header, to read a part from anywhere after it.
pub fn Parser.start_part(edit self) { (@series, @line_count) = (@series.later_part(), 0) }

pub fn Parser.part(self, mistake: BadLine?) -> Part {
  Part {
    series: @series,
    line_count: @line_count,
    first_reading_line: @first_reading_line,
    mistake,
  }
}

// Goes on as if it had read the part that comes next itself.
pub fn Parser.join(edit self, part: Part, edit sink: any Sink) {
  @series.join(part.series, edit sink) catch _ {
    fail BadLine { line: @line_count + part.first_reading_line, problem: :out_of_order }
  }

  if part.mistake is some(bad) { fail BadLine { ..bad, line: @line_count + bad.line } }
  @line_count += part.line_count
}

// The text is whole lines, each of which ends with LF or CR LF unless it's the file's last.
pub fn Parser.add_lines(edit self, text: [u8], edit sink: any Sink) {
  var rest = text
  while not rest.is_empty() {
    if @series.latest is none { @first_reading_line = @line_count + 1 }
    size = @add_some_lines(rest, edit sink) catch problem {
      fail BadLine { line: @line_count + 1, problem }
    }

    rest = rest[size..]
  }
}

// Adds at least one line, and returns how many bytes it took. A problem is on the first line.
fn Parser.add_some_lines(edit self, text: [u8], edit sink: any Sink) -> Size {
  if edit @rows is some(rows) {
    lines = rows.read(text)
    if lines.count > 0 {
      @series.add_steady(rows.readings(lines), edit sink) catch _ { fail Problem.out_of_order }
      @line_count += lines.count
      return lines.size
    }
  }

  end = text.find_or_end('\n')
  has_return = end < text.size and text[..end].ends_with("\r")
  if @parse_line(text[..end - Int(has_return)]) is some(reading) {
    @series.add(reading, edit sink) catch _ { fail Problem.out_of_order }
  }

  @line_count += 1
  min(end + 1, text.size)
}

// The general parser, which takes any line without its ending.
fn Parser.parse_line(edit self, line: [u8]) -> Reading? {
  if @rows is some(rows) { return parse_row(line, rows.format.separator, @quantity) }
  if is_ignored(line) { return none }

  separator = header_separator(line, @quantity) else fail Problem.bad_header
  @rows = QuickReader.new(@quantity.format(separator))
  none
}

fn is_ignored(line: [u8]) -> Bool { line.starts_with("#") or line.trim().is_empty() }

// Returns none if the line is ignored, or its reading is missing.
fn parse_row(line: [u8], separator: u8, quantity: Quantity) -> Reading? {
  if is_ignored(line) { return none }
  (stamp, rest) = line.cut(separator)
  moment = time.parse(unwrap(stamp)) else fail Problem.bad_time
  cell = unwrap(rest else fail Problem.bad_number)
  if cell.is_empty() { return none }

  value = parse_value(cell, quantity, allows_comma: separator == ';')
  Reading { second: moment.seconds(), value }
}

fn unwrap(cell: [u8]) -> [u8] { cell.trim_chars(ascii_set(" \t\"")) }

fn header_separator(line: [u8], quantity: Quantity) -> u8? {
  separator: u8 = if line.has(';') { ';' } else { ',' }
  (first, second) = line.cut(separator)
  if unwrap(first) == "time" and unwrap(try second) == quantity.column { separator } else { none }
}

// Rounds extra decimals to the nearest, and a half away from zero.
fn parse_value(cell: [u8], quantity: Quantity, allows_comma: Bool) -> Sample {
  is_negative = cell.starts_with("-")
  digits = if is_negative or cell.starts_with("+") { cell[1..] } else { cell }
  (whole, after_mark) = digits.cut(if allows_comma and digits.has(',') { ',' } else { '.' })
  fraction = after_mark else ""
  if whole.size + fraction.size == 0 or not is_digits(whole) or not is_digits(fraction) {
    fail Problem.bad_number
  }

  var units = 0
  for digit in whole {
    units = 10 * units + Int(digit - '0')
    if units > quantity.high { fail Problem.out_of_range }
  }

  for place in 0..quantity.places {
    units = 10 * units + Int((fraction.get(place) else '0') - '0')
  }

  if fraction.get(quantity.places) is some('5'..='9') { units += 1 }
  in_range(if is_negative { -units } else { units }, quantity)
}

fn in_range(units: Int, quantity: Quantity) -> Sample {
  if not quantity.low <= units <= quantity.high { fail Problem.out_of_range }
  Sample(units)
}

fn is_digits(text: [u8]) -> Bool { text.all(byte => byte.is_digit()) }
