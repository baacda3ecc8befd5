// Reads input as blocks of whole lines, with their endings. Only the input's last line may have
// none.
import io

const byte_order_mark = "\u{feff}"

// Skips a byte-order mark at the start of the input.
pub fn skip_mark(edit reader: io.Reader) {
  _ = reader.fill(byte_order_mark.size)
  if reader.buffered().starts_with(byte_order_mark) { reader.skip(byte_order_mark.size) }
}

pub fn each_block<E>(edit reader: io.Reader, handle: fn([u8]) fails E | io.Error) {
  var searched: Size = 0  // This many bytes of a line have come, without its end.
  while reader.fill(searched + 1) > searched {
    if reader.buffered()[searched..].find_last('\n') is some(last) {
      size = searched + last + 1
      handle(reader.buffered()[..size])
      reader.skip(size)
    }

    searched = reader.buffered().size
  }

  handle(reader.buffered())
}

// The lines that follow an LF from `start` up to `end`. The last of them may run on past the end.
pub data Piece { start: Size, end: Size, file_size: Size } where start <= end <= file_size

// The buffer grows if a line doesn't fit in it.
pub fn each_block_in<E>(
  file: io.File,
  piece: Piece,
  edit buffer: List<u8>,
  handle: fn([u8]) fails E | io.Error,
) {
  var at = piece.start, overshoot = min(128, buffer.size)
  while at < piece.end {
    inside = piece.end - at
    size = min(min(buffer.size, inside + overshoot), piece.file_size - at)
    if file.read_at(at, edit buffer[..size]) < size { fail file.error(:busy) }  // It has shrunk.
    bytes = buffer[..size]

    first = bytes.first_items(inside).find('\n') else {
      at += size
      continue
    }

    last = if inside < size and bytes[inside..].find('\n') is some(past_end) {
      inside + past_end
    } else if at + size == piece.file_size {
      return handle(bytes[first + 1..])
    } else {
      first + (bytes[first..].find_last('\n') else panic("it starts with one"))
    }

    handle(bytes[first + 1..last + 1])
    at += last
    if last == 0 {
      overshoot = 2 * size
      buffer.grow_to(overshoot, 0)
    }
  }
}
