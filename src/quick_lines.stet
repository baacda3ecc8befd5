// A fast path for the lines that gauges write, such as 2024-07-01T14:30:00Z,4.217 and
// 2024-07-01T15:30:00+01:00;4,217. It returns none for any other line, including a wrong one, and
// leaves that to the general parser.
import time

// `units` is the value times ten to the power of the reader's places. `size` includes the line's
// end.
pub data QuickLine { second: Int, units: Int, size: Size }

pub type Places = Int where 0 <= it <= 3

// A line is read from a window of this many bytes, so the last one or two in a text aren't taken.
const window_size = 40

const clock_at = 11
const zone_at = 19

// A line's Z or offset, and the separator after it. `mask` picks those from eight bytes.
data Zone { bytes: u64, mask: u64, value_at: ValueAt, seconds_ahead: Int }

type ValueAt = Int where zone_at < it <= zone_at + 7

// It remembers the latest date and zone, since many lines in a row have the same ones.
pub type QuickReader {
  pub readonly separator: u8,
  decimal_mark: u8,  // A point is always allowed too.
  places: Places,
  date: (u64, u32) = date_bytes("1970-01-01T"),
  midnight: Int = 0,
  zone: Zone,
}

pub fn QuickReader.new(separator: u8, places: Places) -> QuickReader {
  QuickReader {
    separator,
    decimal_mark: if separator == ';' { ',' } else { '.' },
    places,
    zone: Zone {
      bytes: u64('Z') | (u64(separator) << 8),
      mask: 0xffff,
      value_at: 21,
      seconds_ahead: 0,
    },
  }
}

// Reads the line at the start of the text.
pub inline fn QuickReader.read(edit self, text: [u8]) -> QuickLine? {
  line = try text.slice(0, window_size)
  clock = try second_of_day(line.load_le64(clock_at))
  if (line.load_le64(zone_at) & @zone.mask) != @zone.bytes {
    @zone = try read_zone(line, @separator)
  }

  if date_bytes(line) != @date {
    @midnight = try read_midnight(line)
    @date = date_bytes(line)
  }

  (units, size) = try @read_value(line)
  QuickLine { second: @midnight + clock - @zone.seconds_ahead, units, size }
}

// The date, and the T after it.
fn date_bytes(line: [u8]) -> (u64, u32) {
  require line.size >= clock_at

  (line.load_le64(0), line.load_le32(7))
}

fn read_midnight(line: [u8]) -> Int? {
  require line.size >= clock_at

  // In the first and last years, an offset can make a time invalid.
  date = try time.Date.parse(line[..10])
  if line[10] is not 'T' | ' ' or date.year is 0 | 9999 { return none }
  86_400 * date.day_number()
}

fn read_zone(line: [u8], separator: u8) -> Zone? {
  require line.size == window_size

  if line[zone_at] is not 'Z' | '+' | '-' { return none }
  size = try line[zone_at..zone_at + 7].find(separator)
  epoch = try time.parse(concat(["1970-01-01T00:00:00", line[zone_at..zone_at + size]]))
  mask = (u64(1) << (8 * (size + 1))) - 1
  Zone {
    bytes: line.load_le64(zone_at) & mask,
    mask,
    value_at: zone_at + size + 1,
    seconds_ahead: -epoch.seconds(),
  }
}

// Reads all eight bytes of HH:MM:SS at once.
inline fn second_of_day(clock: u64) -> Int? {
  digits = clock ^ "00:00:00".load_le64(0)

  // These additions set a byte's top bit if it's above 9 for a digit, 5 for the tens of a minute or
  // a second, or 0 for a colon. A byte can only carry into the next if its own top bit was set.
  too_large = digits | (digits +% 0x76_7a_7f_76_7a_7f_76_76)
  if (too_large & 0x80_80_80_80_80_80_80_80) != 0 { return none }

  pairs = (digits *% 10) +% (digits >> 8)
  hour = Int(pairs & 0xff)
  if hour > 23 { return none }
  3600 * hour + 60 * Int((pairs >> 24) & 0xff) + Int((pairs >> 48) & 0xff)
}

// Takes one or two digits, no more decimals than are kept, and the line's end. Returns the units
// and the line's size.
inline fn QuickReader.read_value(self, line: [u8]) -> (Int, Size)? {
  require line.size == window_size

  is_negative = line[@zone.value_at] == '-'
  var at = @zone.value_at + Int(is_negative)
  var units = Int(try line[at].to_digit(10))
  at += 1
  if line[at].to_digit(10) is some(digit) { (units, at) = (10 * units + Int(digit), at + 1) }

  if line[at] == @decimal_mark or line[at] == '.' {
    at += 1
  } else if line[at].is_digit() {
    return none
  }

  for _ in 0..@places {
    units *= 10
    if line[at].to_digit(10) is some(digit) { (units, at) = (units + Int(digit), at + 1) }
  }

  if line[at] != '\n' {
    if line[at] != '\r' or line[at + 1] != '\n' { return none }
    at += 1
  }

  (if is_negative { -units } else { units }, at + 1)
}
