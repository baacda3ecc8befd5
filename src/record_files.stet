// Reads the files of water levels and air temperatures into one record.
import cli
import io
import ./pieces { Sizes }
import ./readings { BadLine, Parser, Quantity }
import ./record { Counter, Record }
import ./series { Gap, Kept, Sink }
import ./sun { Site }
import ./units { Temperature, Visit }
import ./weather { Air, AirPart }

pub data BadInput { message: Text }

pub data Source { file: cli.File, quantity: Quantity, max_gap: Gap }

// A mistake in the water is reported before one in the air. Returns none if no minute counts.
// With a `visit`, the record has the worst cases too.
pub fn read(
  water: Source,
  temperatures: Source,
  hot: Temperature,
  site: Site,
  visit: Visit?,
) -> Record? {
  file = water.open()
  if file.reader().size() is none {
    // The air may be a pipe too, which is only written once this one has been read.
    runs = water.read(file, () => Kept {}).flat_map(kept => kept.runs)
    var counter = Counter.new(read_air(temperatures, hot), site, visit)
    for run in runs { counter.count(run.first_minute, run.values) }

    return Record.of([counter])
  }

  air = read_air(temperatures, hot) catch bad {
    // Nothing is counted without any air, so this only checks the water.
    _ = water.read(file, () => Counter.new(Frozen.of(Air.join([])), site))
    fail bad
  }

  // The worst cases need the minutes in order, and reading them on one core saves keeping them.
  sizes = if visit is none { Sizes {} } else { pieces.whole_file }
  Record.of(water.read(file, () => Counter.new(air, site, visit), sizes))
}

fn read_air(source: Source, hot: Temperature) -> Frozen<Air> {
  Frozen.of(Air.join(source.read(source.open(), () => AirPart.new(hot))))
}

fn Source.open(self) -> io.File {
  io.open(@file.path()) catch e { fail BadInput { message: "{e.unquoted()}" } }
}

fn Source.read<S: Sink + Copy + Owned>(
  self,
  file: io.File,
  new_sink: concurrent fn() -> S,
  sizes: Sizes = Sizes {},
) -> List<S> {
  pieces.read(file, Parser.new(@quantity, @max_gap), sizes, new_sink) catch e {
    message = match e {
      BadLine(bad) => "{@file.text()}: line {bad.line}: {bad.problem.message(@quantity)}"
      io.Error(error) => "{error.unquoted()}"
    }

    fail BadInput { message }
  }
}
