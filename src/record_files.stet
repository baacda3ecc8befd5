// Reads the files of water levels and air temperatures into one record.
import cli
import io
import ./pieces
import ./readings { BadLine, Parser, Quantity }
import ./record { Counter, Record }
import ./series { Gap, Kept, Sink }
import ./sun { Site }
import ./units { Temperature }
import ./weather { Air, AirPart }

pub data BadInput { message: Text }

pub data Source { file: cli.File, quantity: Quantity, max_gap: Gap }

// A mistake in the water is reported before one in the air. Returns none if no minute counts.
pub fn read(water: Source, temperatures: Source, hot: Temperature, site: Site) -> Record? {
  file = water.open()
  if file.reader().size() is none {
    // The air may be a pipe too, which is only written once this one has been read.
    runs = water.read(file, () => Kept {}).flat_map(kept => kept.runs)
    var counter = Counter.new(read_air(temperatures, hot), site)
    for run in runs { counter.count(run.first_minute, run.values) }

    return Record.of([counter])
  }

  air = read_air(temperatures, hot) catch bad {
    // Nothing is counted without any air, so this only checks the water.
    _ = water.read(file, () => Counter.new(Frozen.of(Air.join([])), site))
    fail bad
  }

  Record.of(water.read(file, () => Counter.new(air, site)))
}

fn read_air(source: Source, hot: Temperature) -> Frozen<Air> {
  Frozen.of(Air.join(source.read(source.open(), () => AirPart.new(hot))))
}

fn Source.open(self) -> io.File {
  io.open(@file.path()) catch e { fail BadInput { message: "{e.unquoted()}" } }
}

fn Source.read<S: Sink + Copy + Owned>(
  self,
  file: io.File,
  new_sink: concurrent fn() -> S,
) -> List<S> {
  pieces.read(file, Parser.new(@quantity, @max_gap), pieces.Sizes {}, new_sink) catch e {
    message = match e {
      BadLine(bad) => "{@file.text()}: line {bad.line}: {bad.problem.message(@quantity)}"
      io.Error(error) => "{error.unquoted()}"
    }

    fail BadInput { message }
  }
}
