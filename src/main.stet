// The command line, and the reading of the farm's files.
import cli
import io
import system
import ./explain
import ./farm { Farm }
import ./farm_files
import ./plan
import ./record_files { BadInput, Source }
import ./report
import ./sheets { BadSheet }
import ./sun { Latitude, Longitude, Site }
import ./tally { Tally }
import ./units { Degrees, DepthInMetres, HeightInMetres, Metres }
import ./warnings

// Tallies years of water levels against the heights of oyster tables, and plans where batches go.
data Options {
  water: cli.File,                  // water levels, with the columns time,level_m
  air: cli.File,                    // air temperatures, with the columns time,air_c
  latitude: Latitude,               // the farm's degrees north, for daylight
  longitude: Longitude,             // its degrees east, which are negative in Brittany
  hot: Celsius = 28,                // air this warm or warmer is hot
  clearance: DepthInMetres = 0.10,  // a table is workable when the water is this far below its top
  water_gap: GapLength = 1h,        // the longest time between two levels to interpolate across
  air_gap: GapLength = 3h,          // the same for temperatures
  worst: Bool,                      // add each height's worst year, hot spell and wait
  visit: VisitLength = 1h,          // a wait ends with this much workable time in a row
  command: Command,
}

Options is cli.Cli {
  latitude as "--latitude DEGREES",
  longitude as "--longitude DEGREES",
  hot as "--hot CELSIUS",
  clearance as "--clearance METRES",
  command as "COMMAND"
}

type Command =
  | heights(Rows)  // print the minutes at each table height
  | plan(Sheets)   // assign batches to plots and heights

data Rows {
  from: HeightInMetres?,  // the lowest height, if not the lowest water
  to: HeightInMetres?,    // the highest, if not the highest water
  step: Step = 0.10,      // the distance between heights
} where not (from is some(low) and to is some(high) and low > high), "--from is above --to"

Rows is cli.Cli {
  from as "--from METRES", to as "--to METRES", step as "--step METRES"
}

data Sheets {
  plots: cli.File,                   // the surveyed plots
  targets: cli.File,                 // the limits for each range of ages
  batches: cli.File,                 // the batches, with the most important first
  wade: DepthInMetres = 0.80,        // the deepest water that the farmer can work in
  leg_step: LegStepInMetres = 0.01,  // the distance between the notches on the tables' legs
}

Sheets is cli.Cli { wade as "--wade METRES", leg_step as "--leg-step METRES" }

type Celsius = Degrees where -90 <= it <= 60, "has to be from -90 to 60"
type GapLength = Duration where 0s <= it <= 24h, "has to be from 0s to 24h"

type VisitLength = Duration
  where 1m <= it <= 24h and it == it.round_down(1m), "has to be whole minutes from 1m to 24h"

type Step = Metres where 0.01 <= it <= 30, "has to be from 0.01 to 30 m"
type LegStepInMetres = Metres where 0.01 <= it <= 1, "has to be from 0.01 to 1.00 m"

const exit_not_placed: u8 = 1
const exit_bad_input: u8 = 2
const exit_lost_output: u8 = 3

fn read_sheet<T: Owned>(file: cli.File, parse: fn(Str) -> T fails BadSheet) -> T {
  bytes = io.reader(file.path()).read_all() catch e { fail BadInput { message: "{e.unquoted()}" } }
  text = bytes.utf8() else fail BadInput { message: "{file.text()}: it has to be saved as UTF-8" }
  parse(text) catch bad { fail BadInput { message: "{file.text()}: {bad.message}" } }
}

fn read_farm(sheets: Sheets) -> Farm {
  plots = read_sheet(sheets.plots, text => farm_files.parse_plots(text, sheets.leg_step.units))
  targets = read_sheet(sheets.targets, farm_files.parse_targets)
  batches = read_sheet(sheets.batches, text => farm_files.parse_batches(text, targets))
  Farm { plots, targets, batches, wade: sheets.wade.units }
}

// The counts, and a line that says what they're based on.
data Counted { tally: Tally, summary: Text }

fn count_records(options: Options, with_worst: Bool) -> Counted {
  record = record_files.read(
    Source { file: options.water, quantity: :water, max_gap: options.water_gap.seconds() },
    Source { file: options.air, quantity: :air, max_gap: options.air_gap.seconds() },
    i16(options.hot.units),
    Site { latitude: options.latitude, longitude: options.longitude },
    if with_worst { options.visit / 1m } else { none },
  ) else fail BadInput { message: "no minute has both a water level and an air temperature" }

  for warning in warnings.about(record) { io.print_error("oysters: warning: {warning}") }

  Counted { tally: record.bins.add_up(options.clearance.units), summary: report.summary(record) }
}

// A file or a pipe takes a long output fastest in large writes of one size.
const write_size = 1 << 17

fn print(fill: fn(fn([u8]) fails io.Error) fails io.Error) {
  io.with_stdout(write => {
    var buffer = List<u8>()
    fill(piece => {
      var rest = piece
      while buffer.size + rest.size >= write_size {
        room = write_size - buffer.size
        buffer.extend(rest[..room])
        write(buffer)
        buffer.clear()
        rest = rest[room..]
      }

      buffer.extend(rest)
    })

    write(buffer)
  })
}

fn run_heights(options: Options, rows: Rows) -> u8 {
  counted = count_records(options, with_worst: options.worst)
  table = report.heights(counted.tally, rows.from?.units, rows.to?.units, rows.step.units)
  print(add => {
    add("{counted.summary}\n")
    table.print(add)
  })

  0
}

fn run_plan(options: Options, sheets: Sheets) -> u8 {
  stock = read_farm(sheets)
  counted = count_records(options, with_worst: options.worst or stock.needs_worst())
  chosen = plan.make(stock, counted.tally)
  print(add => {
    add("{counted.summary}\n")
    report.placements(stock, chosen, counted.tally).print(add)
    add("\n")
    report.plot_use(stock, chosen).print(add)
    add("\n{report.verdict(stock, chosen)}")
    explain.shortages(stock, chosen, counted.tally, add)
  })

  if chosen.shortages.is_empty() { 0 } else { exit_not_placed }
}

// Returns the code to exit with. Input only fails with BadInput, so an io.Error is the output's.
fn run() -> u8 {
  options = cli.read<Options>("oysters", reject_repeats: true, prints_help: false) catch e {
    if e.reason is not :help { return cli.report(e) }

    // The library would exit with 101 if it printed the help and that was lost.
    print(add => for line in e.help { add("{line}\n") })
    return 0
  }

  match options.command {
    :heights(rows) => run_heights(options, rows)
    :plan(sheets) => run_plan(options, sheets)
  }
}

fn main() -> u8 {
  run() catch e {
    match e {
      BadInput(bad) => io.report(exit_bad_input, "oysters: {system.unquoted_line(bad.message)}")
      io.Error(lost) => io.report(exit_lost_output, "oysters: the output is incomplete: {lost}")
    }
  }
}
