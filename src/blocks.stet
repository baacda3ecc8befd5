// Reads input as blocks of whole lines, with their endings. Only the input's last line may have
// none.
import io

const byte_order_mark = "\u{feff}"

// Skips a byte-order mark at the start of the input.
pub fn skip_mark(edit reader: io.Reader) {
  _ = reader.fill(byte_order_mark.size)
  if reader.buffered().starts_with(byte_order_mark) { reader.skip(byte_order_mark.size) }
}

pub fn each_block<E>(edit reader: io.Reader, handle: fn([u8]) fails E | io.Error) {
  var searched: Size = 0  // This many bytes of a line have come, without its end.
  while reader.fill(searched + 1) > searched {
    if reader.buffered()[searched..].find_last('\n') is some(last) {
      size = searched + last + 1
      handle(reader.buffered()[..size])
      reader.skip(size)
    }

    searched = reader.buffered().size
  }

  handle(reader.buffered())
}
