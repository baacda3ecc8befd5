// Reads a file of readings. A large one is cut into pieces, which the cores take in turn and read
// into sinks of their own. The gaps between the pieces are then bridged, in order.
import cores
import io
import ./blocks { Piece }
import ./readings { Parser, Part }
import ./series { Sink }

// In bytes. A block stays in the second-level cache while it's parsed.
pub data Sizes { piece: Size = 1 << 20, block: Size = 1 << 18 } where piece > 0, block > 0

// No file is large enough to be cut up.
pub const whole_file = Sizes { piece: Size.max_items() }

// Hands out the pieces' numbers.
type Queue { next: Size = 0, count: Size }

fn Queue.take_next(edit self) -> Size? {
  if @next >= @count { return none }
  @next += 1
  @next - 1
}

fn Queue.close(edit self) { @count = 0 }

locked port Pieces = Queue { take_next, close }

// Returns new sinks, which have each been given some of the minutes. One was given them all, in
// order, if the file is small or is a pipe.
pub fn read<S: Sink + Copy + Owned>(
  file: io.File,
  take parser: Parser,
  sizes: Sizes,
  new_sink: concurrent fn() -> S,
) -> List<S> {
  var reader = file.reader()
  blocks.skip_mark(edit reader)
  size = reader.size() else 0
  if size <= sizes.piece {
    var sink = new_sink()
    blocks.each_block(edit reader, block => parser.add_lines(block, edit sink))
    return [sink]
  }

  while not parser.has_header() {
    line = reader.read_line() else return [new_sink()]
    parser.add_before_header(line)
  }

  // The header's LF is the first that a line follows.
  // A smaller file has smaller pieces, so that the cores still end together.
  body = Piece { start: reader.position() - 1, end: size, file_size: size }
  fitted = Sizes { ..sizes, piece: min(sizes.piece, max(size / 64, sizes.block / 2 + 1)) }
  count = (body.end - body.start).ceil_div(fitted.piece)
  workers = List.filled(min(cores.count(), count), 0)
  var shares = with Pieces = Queue { count } {
    cores.map(workers, _ => read_share(file, body, fitted, parser, new_sink()))
  }

  var sinks = List<S>(), parts = List<(Size, Part)>()
  for share in take shares {
    parts.append(take share.parts)
    sinks.push(take share.sink)
  }

  parts.sort_by(part => part.0)
  for (_, part) in parts { parser.join(part, edit sinks[0]) }

  sinks
}

// What one core read, with each part's number.
data Share<S> { sink: S, parts: List<(Size, Part)> }

fn read_share<S: Sink + Owned>(
  file: io.File,
  body: Piece,
  sizes: Sizes,
  take parser: Parser,
  take sink: S,
) -> Share<S> {
  var buffer = List.filled(sizes.block, u8(0)), parts = List<(Size, Part)>()
  while Pieces.take_next() is some(number) {
    start = body.start + number * sizes.piece
    piece = Piece { ..body, start, end: min(start + sizes.piece, body.end) }
    parser.start_part()
    var mistake: readings.BadLine? = none
    blocks.each_block_in(
      file,
      piece,
      edit buffer,
      block => parser.add_lines(block, edit sink),
    ) catch readings.BadLine(bad) {
      // The earlier pieces have all been taken, so the first mistake will still be found.
      Pieces.close()
      mistake = bad
    }

    parts.push((number, parser.part(mistake)))
  }

  Share { sink, parts }
}
