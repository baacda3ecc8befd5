// A fast path for the lines that gauges write, such as 2024-07-01T14:30:00Z,4.217 and
// 2024-07-01T15:30:00+01:00;4,217. It stops at any other line, including a wrong one, and leaves
// that to the general parser.
import time
import ./minute_lines { Layout, OnesAt, Tens, day_lines, group_lines }
import ./series { Second, Steady }
import ./units { Sample }

// How a file writes its values. They're kept to `places` decimals.
pub data Format { separator: u8, places: Places, low: Sample, high: Sample }

pub type Places = Int where 2 <= it <= 3

// A line is read from a window of this many bytes, so the last one or two in a text aren't taken.
const window_size = 40

const clock_at = 11
const zone_at = 19

// A line's Z or offset, and the separator after it. `mask` picks those from eight bytes.
data Zone { bytes: u64, mask: u64, value_at: ValueAt, seconds_ahead: Second }

type ValueAt = Int where zone_at < it <= zone_at + 7

// It remembers the latest date and zone, since many lines in a row have the same ones.
pub type QuickReader {
  pub readonly format: Format,
  date: (u64, u32) = date_bytes("1970-01-01T"),
  midnight: Second = 0,
  zone: Zone,
  values: List<Sample> = List.filled(max_lines, Sample(0)),
  words: List<u8> = List.filled(4 * day_lines, u8(0)),
}

// The most that are read in one call.
const max_lines = 4 * day_lines

pub fn QuickReader.new(format: Format) -> QuickReader {
  bytes = u64('Z') | (u64(format.separator) << 8)
  QuickReader { format, zone: Zone { bytes, mask: 0xffff, value_at: 21, seconds_ahead: 0 } }
}

// `count` lines that are `step` seconds apart, and take up `size` bytes.
pub data Lines { first: Second, step: Int, count: Size, size: Size }

// The readings on the lines that were read last.
pub fn QuickReader.readings(self, lines: Lines) -> Steady {
  Steady { first: lines.first, step: lines.step, values: @values[..lines.count] }
}

// Reads the lines at the start of the text, for as long as they're evenly spaced in time.
pub simd fn QuickReader.read(edit self, text: [u8]) -> Lines {
  format = @format
  var first: Second = 0, latest: Second = 0, step = 1, count: Size = 0, at: Size = 0
  while count < max_lines and at + window_size <= text.size {
    line = text[at..at + window_size]
    second = @read_time(line) else break
    (value, size) = read_value(line, @zone.value_at, format) else break
    if count < 2 {
      if count == 0 {
        first = second
      } else if second > latest {
        step = second - latest
      } else {
        break
      }
    } else if second != latest + step {
      break
    }

    // Most lines are read here, up to a day's at a time.
    if (count == 0 or step == 60) and line[15] == '0' {
      taken = @read_alike(text[at..], size, second, count)
      if taken > 0 {
        (step, latest, count, at) =
          (60, second + 60 * (taken - 1), count + taken, at + taken * size)
        continue
      }
    }

    @values[count] = value
    (latest, count, at) = (second, count + 1, at + size)
  }

  Lines { first, step, count, size: at }
}

// Gives the vector code the lines that are like the text's first, which is valid. Their values go
// after the `count` that have been read. Returns how many it took.
fn QuickReader.read_alike(edit self, text: [u8], size: Size, second: Second, count: Size) -> Size {
  layout = layout_of(text[..size], @zone.value_at, @format) else return 0
  minute = (second + @zone.seconds_ahead - @midnight) / 60
  minute_lines.read(text, layout, minute, edit @words, edit @values[count..])
}

// Returns none unless every value with the line's sign and tens digit is in range.
fn layout_of(line: [u8], value_at: ValueAt, format: Format) -> Layout? {
  is_negative = line[value_at] == '-'
  digits_at = value_at + Int(is_negative)
  has_tens = line[digits_at + 1].is_digit()
  ten = if format.places == 3 { 10_000 } else { 1000 }
  tens = try Tens.of(if has_tens { ten * Int(line[digits_at] - '0') } else { 0 })
  if -(tens + ten) < format.low or tens + ten > format.high { return none }

  ones_at = try OnesAt.of(digits_at + Int(has_tens))
  value_end = line.size - 1 - Int(line[line.size - 2] == '\r')
  Layout {
    line_size: line.size,
    ones_at,
    digit_count: max(value_end - ones_at - 1, 1),
    is_negative,
    tens,
    has_thousandths: format.places == 3,
  }
}

inline fn QuickReader.read_time(edit self, line: [u8]) -> Second? {
  require line.size == window_size

  clock = try second_of_day(line.load_le64(clock_at))
  if (line.load_le64(zone_at) & @zone.mask) != @zone.bytes {
    @zone = try read_zone(line, @format.separator)
  }

  if date_bytes(line) != @date {
    @midnight = try read_midnight(line)
    @date = date_bytes(line)
  }

  @midnight + clock - @zone.seconds_ahead
}

// The date, and the T after it.
fn date_bytes(line: [u8]) -> (u64, u32) {
  require line.size >= clock_at

  (line.load_le64(0), line.load_le32(7))
}

fn read_midnight(line: [u8]) -> Second? {
  require line.size >= clock_at

  // In the first and last years, an offset can make a time invalid.
  date = try time.Date.parse(line[..10])
  if line[10] is not 'T' | ' ' or date.year is 0 | 9999 { return none }
  86_400 * date.day_number()
}

fn read_zone(line: [u8], separator: u8) -> Zone? {
  require line.size == window_size

  if line[zone_at] is not 'Z' | '+' | '-' { return none }
  size = try line[zone_at..zone_at + 7].find(separator)
  epoch = try time.parse(concat(["1970-01-01T00:00:00", line[zone_at..zone_at + size]]))
  mask = (u64(1) << (8 * (size + 1))) - 1
  Zone {
    bytes: line.load_le64(zone_at) & mask,
    mask,
    value_at: zone_at + size + 1,
    seconds_ahead: -epoch.seconds(),
  }
}

// Reads all eight bytes of HH:MM:SS at once.
inline fn second_of_day(clock: u64) -> Int? {
  digits = clock ^ "00:00:00".load_le64(0)

  // These additions set a byte's top bit if it's above 9 for a digit, 5 for the tens of a minute or
  // a second, or 0 for a colon. A byte can only carry into the next if its own top bit was set.
  too_large = digits | (digits +% 0x76_7a_7f_76_7a_7f_76_76)
  if (too_large & 0x80_80_80_80_80_80_80_80) != 0 { return none }

  pairs = (digits *% 10) +% (digits >> 8)
  hour = Int(pairs & 0xff)
  if hour > 23 { return none }
  3600 * hour + 60 * Int((pairs >> 24) & 0xff) + Int((pairs >> 48) & 0xff)
}

// Takes one or two digits, no more decimals than are kept, and the line's end. Returns the value
// and the line's size. The bytes are read at once, so that the next line needn't wait for each.
inline fn read_value(line: [u8], value_at: ValueAt, format: Format) -> (Sample, Size)? {
  require line.size == window_size

  // A sign, a digit and a decimal mark all have this bit, and CR and LF don't.
  cell = line.load_le64(value_at)
  cell_size = (~cell & 0x20_20_20_20_20_20_20_20).trailing_zeros() / 8
  if cell_size == 8 { return none }
  var end = value_at + cell_size
  if line[end] != '\n' {
    if line.load_le16(end) != "\r\n".load_le16(0) { return none }
    end += 1
  }

  // This lines the number up as 00.000, with zeros for any digits that it lacks.
  is_negative = (cell & 0xff) == '-'
  sign_size = Int(is_negative)
  unsigned =
    ((cell ^ 0x30_30_30_30_30_30_30_30) & ((u64(1) << (8 * cell_size)) - 1)) >> (8 * sign_size)
  padding = Int(((cell >> (8 * sign_size)) & 0x10_00) == 0)  // Only a digit has this bit.
  digits = unsigned << (8 * padding)
  size = cell_size - sign_size + padding
  if size < 2 or size > 3 + format.places { return none }

  mark = u8((digits >> 16) & 0xff) ^ '0'
  if size > 2 and mark != '.' and (mark != ',' or format.separator != ';') { return none }
  if ((digits | (digits +% 0x76_76_76_00_76_76)) & 0x80_80_80_00_80_80) != 0 { return none }

  pairs = (digits *% 10) +% (digits >> 8)
  hundredths =
    100 * Int(pairs & 0xff) + 10 * Int((digits >> 24) & 0xff) + Int((digits >> 32) & 0xff)
  units = if format.places == 2 { hundredths } else { 10 * hundredths + Int((digits >> 40) & 0xff) }
  value = if is_negative { -units } else { units }
  if format.low <= value <= format.high { (Sample(value), end + 1) } else { none }
}
