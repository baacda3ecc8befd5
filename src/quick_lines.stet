// A fast path for the lines that gauges write, such as 2024-07-01T14:30:00Z,4.217. It returns none
// for any other line, including a wrong one, and leaves that to the general parser.
import time

// `units` is the value times ten to the power of the reader's places.
pub data QuickLine { second: Int, units: Int }

type Places = Int where 0 <= it <= 3

// It remembers the latest date, since hundreds of lines in a row have the same one.
pub type QuickReader {
  pub readonly separator: u8,
  places: Places,
  date: (u64, u16) = date_bytes("1970-01-01"),
  midnight: Int = 0,
}

pub fn QuickReader.new(separator: u8, places: Places) -> QuickReader {
  QuickReader { separator, places }
}

const value_at = 21

pub inline fn QuickReader.read(edit self, line: [u8]) -> QuickLine? {
  if line.size <= value_at or line[10] != 'T' or line[19] != 'Z' or line[20] != @separator {
    return none
  }

  if date_bytes(line) != @date {
    @midnight = 86_400 * (try time.Date.parse(line[..10])).day_number()
    @date = date_bytes(line)
  }

  QuickLine {
    second: @midnight + try second_of_day(line.load_le64(11)),
    units: try read_units(line[value_at..], @places),
  }
}

fn date_bytes(line: [u8]) -> (u64, u16) {
  require line.size >= 10

  (line.load_le64(0), line.load_le16(8))
}

// Reads all eight bytes of HH:MM:SS at once.
inline fn second_of_day(clock: u64) -> Int? {
  digits = clock ^ "00:00:00".load_le64(0)

  // These additions set a byte's top bit if it's above 9 for a digit, 5 for the tens of a minute or
  // a second, or 0 for a colon. A byte can only carry into the next if its own top bit was set.
  too_large = digits | (digits +% 0x76_7a_7f_76_7a_7f_76_76)
  if (too_large & 0x80_80_80_80_80_80_80_80) != 0 { return none }

  pairs = (digits *% 10) +% (digits >> 8)
  hour = Int(pairs & 0xff)
  if hour > 23 { return none }
  3600 * hour + 60 * Int((pairs >> 24) & 0xff) + Int((pairs >> 48) & 0xff)
}

const powers_of_ten = [1, 10, 100, 1000]

// Takes one or two digits, a point, and no more decimals than are kept.
inline fn read_units(cell: [u8], places: Places) -> Int? {
  is_negative = cell.starts_with("-")
  digits = cell[Int(is_negative)..]
  if digits.size < 3 { return none }

  point = if digits[1] == '.' { 1 } else { 2 }
  decimals = digits.size - point - 1
  if digits[point] != '.' or decimals > places { return none }

  var units = 0
  for digit in digits[..point] { units = 10 * units + Int(try digit.to_digit(10)) }
  for digit in digits[point + 1..] { units = 10 * units + Int(try digit.to_digit(10)) }

  units *= powers_of_ten[places - decimals]
  if is_negative { -units } else { units }
}
