// Vector code for the bulk of a gauge's file: lines a minute apart, which only differ in their
// clock and in their value's last digits. It checks every byte of each line against the first
// line's.
import ./units { Sample }

// Lines are taken ten at a time, starting at a minute that's a multiple of ten.
pub const group_lines = 10
pub const day_lines = 1440

const row_size = 32

// What the lines have in common. `ones_at` is where the digit before the decimal mark is, and
// `digit_count` includes that digit and the decimals. `tens` is what the digit before those is
// worth.
pub data Layout {
  line_size: LineSize,
  ones_at: OnesAt,
  digit_count: Int,
  is_negative: Bool,
  tens: Tens,
  has_thousandths: Bool,
}

pub type LineSize = Int where 23 <= it <= row_size + 2
pub type OnesAt = Int where 0 <= it <= row_size - 5
pub type Tens = Int where 0 <= it <= 10_000

// What each minute of the day adds to the bytes of a line at 00:00.
fn clock_row(minute: Int) -> [u8; row_size] {
  var row = [u8(0); row_size]
  (row[11], row[12]) = (u8(minute / 600), u8(minute / 60 % 10))
  (row[14], row[15]) = (u8(minute % 60 / 10), u8(minute % 10))
  row
}

const group_clocks: List<[u8; row_size]> =
  List.filled_by(day_lines / group_lines, group => clock_row(group_lines * group))

const line_clocks: List<[u8; row_size]> = List.filled_by(group_lines, clock_row)

// Reads the groups of lines at the start of the text that are like its first, which is valid and is
// for this minute of the day. Returns how many lines it took. `words` is scratch space.
pub simd fn read(
  text: [u8],
  layout: Layout,
  minute: Size,
  edit words: [u8],
  edit values: [Sample],
) -> Size {
  require text.size >= 40,
    minute % group_lines == 0,
    minute < day_lines,
    words.size == 4 * day_lines

  Layout { line_size, ones_at, digit_count, .. } = layout
  first_group = minute / group_lines

  // A byte has to be from the one that's expected up to `slack` above it. The subtractions are
  // meant to wrap, so that a byte that's too low comes out too high.
  var midnight = [u8(0); row_size], slack = [u8(0); row_size]
  (ones, digits_end, line_end) = (u8(ones_at), u8(ones_at + digit_count + 1), u8(line_size))
  for k in 0..row_size { midnight[k] = text[k] -% group_clocks[first_group][k] }

  for k in 0..row_size {
    is_digit = (u8(k) >= ones) & (u8(k) < digits_end) & (u8(k) != ones + 1)
    past_end: u8 = if u8(k) >= line_end { 255 } else { 0 }
    midnight[k] = if is_digit { '0' } else { midnight[k] }
    slack[k] = if is_digit { 9 } else { past_end }
  }

  // Only a line's CR or LF can be past the row.
  is_long = line_size > row_size
  ending = text.load_le16(line_size - 2)

  groups = min(min(day_lines - minute, values.size), (text.size - 16) / line_size) / group_lines
  var count: Size = 0
  for group in 0..groups {
    lines = text[count * line_size..(count + group_lines) * line_size + 16]
    edit group_words = words[4 * count..4 * (count + group_lines)]
    var expected = [u8(0); row_size], worst = [u8(0); row_size]
    for k in 0..row_size {
      expected[k] = midnight[k] +% group_clocks[first_group + group][k]
    }

    for line in 0..group_lines {
      for k in 0..row_size {
        worst[k] = max(worst[k], lines[line * line_size + k] -% expected[k] -% line_clocks[line][k])
      }

      // The ones digit is mixed into the decimal mark, which puts all four digits in four bytes.
      digits = line * line_size + ones_at
      group_words.store_le32(4 * line, lines.load_le32(digits + 1) ^ u32(lines[digits]))
    }

    var wrong: u32 = 0
    for k in 0..row_size {
      wrong |= if worst[k] > slack[k] { u32(1) << k } else { 0 }
    }

    if is_long {
      for line in 1..=group_lines { wrong |= u32(lines.load_le16(line * line_size - 2) ^ ending) }
    }

    if wrong != 0 { break }
    count += group_lines
  }

  convert(words[..4 * count], layout, text[ones_at + 1], edit values[..count])
  count
}

// Each word has the ones digit mixed with `mark`, and then the three bytes that came after those.
inline fn convert(words: [u8], layout: Layout, mark: u8, edit values: [Sample]) {
  require words.size == 4 * values.size

  scale: i16 = if layout.has_thousandths { 10 } else { 1 }
  sign: i16 = if layout.is_negative { -1 } else { 1 }
  tens = i16(layout.tens)
  tenth: u16 = if layout.digit_count > 1 { 15 } else { 0 }
  hundredth: u16 = if layout.digit_count > 2 { 15 } else { 0 }
  thousandth: u16 = if layout.digit_count > 3 { 15 } else { 0 }
  for line in 0..values.size {
    (low, high) = (words.load_le16(4 * line), words.load_le16(4 * line + 2))
    hundredths = 100 * ((low ^ u16(mark)) & 15) + 10 * ((low >> 8) & tenth) + (high & hundredth)
    values[line] = sign * (tens + scale * i16(hundredths) + i16((high >> 8) & thousandth))
  }
}
