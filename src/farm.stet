// The farmer's plots, targets and batches, and the CSV files that they come from.
import csv
import unicode
import ./names { NameSet }
import ./units {
  Days, Depth, DepthInMetres, Height, HeightInMetres, LegStep, Percent, highest_height,
  year_minutes,
}

// The solver carries bags in 32 bits, and needs a number that's larger than any count.
pub type Bags = Int where 0 <= it <= 1_000_000_000, "has to be from 0 to a billion"
pub type Share = Percent where 0 <= it <= 100, "has to be from 0 to 100"

pub type MinutesAYear = Int
  where 0 <= it <= year_minutes, "has to be from 0 to 525960, a whole year"

pub type Minutes = Int where it >= 0, "can't be negative"
pub type Wait = Days where it >= 0, "can't be negative"

type Months = Int where it >= 0, "can't be negative"
type Name = Text where not unicode.trim(it).is_empty(), "can't be blank"

// `on_min_legs` and `on_max_legs` are the heights of a table on its shortest and longest legs. It
// can be set to the first, and to each whole step above that, so it may stop short of the second.
pub data Plot {
  name: Text,
  ground: Height,
  on_min_legs: Height,
  on_max_legs: Height,
  step: LegStep = 1,
  capacity: Bags,
} where ground <= on_min_legs <= on_max_legs

// What oysters of some ages need. Every range includes both its ends.
pub data Target {
  from_months: Months,
  to_months: Months,
  min_submerged: Share,
  ideal_submerged: Share,
  max_submerged: Share,
  max_hot: MinutesAYear,
  min_work: MinutesAYear,
  max_worst: WorstLimits? = none,  // It's none if the sheet has no column for any of them.
}

// Each is none if there's no limit.
pub data WorstLimits { hot_year: Minutes? = none, hot_spell: Minutes? = none, wait: Wait? = none }

// `target` is a position in the farm's targets.
pub data Batch { name: Text, age_months: Months, bags: Bags, target: Size } where bags > 0

// Batches are in order of priority. The farmer can work in water that's up to `wade` deep.
pub data Farm { plots: List<Plot>, targets: List<Target>, batches: List<Batch>, wade: Depth }
  where batches.all(batch => batch.target < targets.size)

pub fn Farm.needs_worst(self) -> Bool { @targets.any(target => target.max_worst is not none) }

pub data BadSheet { message: Text }

data PlotRow {
  plot: Name,
  ground_m: HeightInMetres,
  min_legs_m: DepthInMetres,
  max_legs_m: DepthInMetres,
  bags: Bags,
}

PlotRow is csv.Csv

data TargetRow {
  from_months: Months,
  to_months: Months,
  min_submerged_pct: Share,
  ideal_submerged_pct: Share,
  max_submerged_pct: Share,
  max_hot_min_per_year: MinutesAYear,
  min_work_min_per_year: MinutesAYear,
}

TargetRow is csv.Csv

// Each of these columns may be left out or say "none", so it's read by itself.
data HotYearCell { max_worst_year_hot_min: Minutes }
data HotSpellCell { max_hot_spell_min: Minutes }
data WaitCell { max_wait_days: Wait }

HotYearCell is csv.Csv
HotSpellCell is csv.Csv
WaitCell is csv.Csv

data BatchRow { batch: Name, age_months: Months, bags: Bags }

BatchRow is csv.Csv

pub fn parse_plots(text: Str, step: LegStep = 1) -> List<Plot> {
  var plots = List<Plot>(), listed = NameSet.new()
  for (line, row) in rows<PlotRow>(text) {
    list_once(edit listed, row.plot, "plot", line)
    if row.min_legs_m > row.max_legs_m { fail at(line, "min_legs_m is above max_legs_m") }

    ground = row.ground_m.units
    on_max_legs = ground + row.max_legs_m.units
    if on_max_legs > highest_height { fail at(line, "the tables would be above 30 m") }

    on_min_legs = ground + row.min_legs_m.units
    plots.push(Plot { name: row.plot, ground, on_min_legs, on_max_legs, step, capacity: row.bags })
  }

  plots
}

pub fn parse_targets(text: Str) -> List<Target> {
  var targets = List<Target>()
  for (line, target) in target_rows(text) {
    if target.from_months > target.to_months { fail at(line, "from_months is after to_months") }
    if not target.min_submerged <= target.ideal_submerged <= target.max_submerged {
      fail at(line, "ideal_submerged_pct has to be between the min and the max")
    }

    if targets.any(other => other.covers(target.from_months) or target.covers(other.from_months)) {
      fail at(line, "these ages overlap an earlier target's")
    }

    targets.push(target)
  }

  targets
}

fn target_rows(text: Str) -> List<(Int, Target)> {
  worst_columns = csv.column_names<HotYearCell>()
    + csv.column_names<HotSpellCell>()
    + csv.column_names<WaitCell>()
  columns = csv.column_names<TargetRow>() + worst_columns
  header = Header.find(text, columns)
  if header.names.first_where(name => not columns.has(name) and not is_for_notes(name))
      is some(name) {
    fail at(header.line, "{name}: there's no limit with this name")
  }

  has_worst = worst_columns.any(column => header.names.has(column))
  read_rows(text, header, reader => {
    row = header.decode<TargetRow>(reader)
    max_worst = WorstLimits {
      hot_year: header.limit<HotYearCell>(reader)?.max_worst_year_hot_min,
      hot_spell: header.limit<HotSpellCell>(reader)?.max_hot_spell_min,
      wait: header.limit<WaitCell>(reader)?.max_wait_days,
    }

    Target {
      from_months: row.from_months,
      to_months: row.to_months,
      min_submerged: row.min_submerged_pct,
      ideal_submerged: row.ideal_submerged_pct,
      max_submerged: row.max_submerged_pct,
      max_hot: row.max_hot_min_per_year,
      min_work: row.min_work_min_per_year,
      max_worst: if has_worst { max_worst } else { none },
    }
  })
}

// The targets may ignore only these columns, since any other could be meant as a limit.
fn is_for_notes(heading: Str) -> Bool {
  name = unicode.trim(heading).lower_ascii()
  name.is_empty() or name.starts_with("note")
}

// Returns none if the sheet has no such column, or the row sets no limit.
fn Header.limit<Cell: csv.Csv + Owned>(self, reader: csv.LineReader) -> Cell? {
  column = try @names.find(csv.column_names<Cell>()[0])
  if reader.row[column].trim() == "none" { return none }
  @decode<Cell>(reader) catch bad {
    fail BadSheet { message: "{bad.message} (write none for no limit)" }
  }
}

fn Target.covers(self, age_months: Int) -> Bool { @from_months <= age_months <= @to_months }

pub fn parse_batches(text: Str, targets: [Target]) -> List<Batch> {
  var batches = List<Batch>(), listed = NameSet.new()
  for (line, row) in rows<BatchRow>(text) {
    list_once(edit listed, row.batch, "batch", line)
    if row.bags == 0 { fail at(line, "a batch needs at least one bag") }
    target = targets.find_where(each => each.covers(row.age_months))
      else fail at(line, "no target covers an age of {row.age_months.with_noun("month")}")

    batches.push(Batch { name: row.batch, age_months: row.age_months, bags: row.bags, target })
  }

  batches
}

// A name that's listed twice would let a plot be filled twice, or a batch be placed twice.
fn list_once(edit listed: NameSet, name: Str, kind: Str, line: Int) {
  if not listed.add(name) { fail at(line, "there's already a {kind} called {name}") }
}

fn at(line: Int, problem: Str) -> BadSheet { BadSheet { message: "line {line}: {problem}" } }

fn unreadable(line: Int, kind: csv.ErrorKind) -> BadSheet { at(line, "{kind.message()}") }

// For some editors, a CR by itself ends a line.
fn has_line_break(text: Str) -> Bool { text.has('\n') or text.has('\r') }

// A sheet's first row, as it reads with this separator. It has no names if it can't be read so.
data Header { separator: csv.Separator, line: Int, names: List<Text> }

fn Header.read(text: Str, separator: csv.Separator) -> Header {
  var reader = csv.reader(text, separator)
  has_row = (reader.next() catch _ { false }) and not reader.row.any(cell => has_line_break(cell))
  names: List<Text> = if has_row { reader.row.map(name => Text(name.trim())) } else { [] }
  Header { separator, line: reader.line, names }
}

// The separator is the one that finds the columns, since an extra heading may contain the other.
// If neither can read the header, the commoner one will say best what's wrong with it.
fn Header.find(text: Str, columns: [Text]) -> Header {
  header = [Header.read(text, ','), Header.read(text, ';')].max_by(
    each => (
      columns.count(column => each.names.has(column)),
      each.names.size,
      if each.names.is_empty() { text.bytes.count(byte => byte == each.separator) } else { 0 },
    )
  ) else panic("there are two")

  // Only extra columns may share a name.
  if columns.any(column => header.names.count(name => name == column) > 1) {
    fail unreadable(header.line, :duplicate_column)
  }

  header
}

// Reads the current row. A French spreadsheet writes semicolons and decimal commas.
fn Header.decode<Row: csv.Csv + Owned>(self, reader: csv.LineReader) -> Row {
  options = csv.RecordOptions {
    trim_cells: true,
    decimal_mark: if @separator == ';' { :comma } else { :point },
  }

  reader.decode<Row>(options) catch e { fail at(e.line, "{e.column}: {e.message}") }
}

fn rows<Row: csv.Csv + Owned>(text: Str) -> List<(Int, Row)> {
  header = Header.find(text, csv.column_names<Row>())
  read_rows(text, header, reader => header.decode<Row>(reader))
}

// Returns each row with its line number.
fn read_rows<Row: Owned>(
  text: Str,
  header: Header,
  read: fn(csv.LineReader) -> Row fails BadSheet,
) -> List<(Int, Row)> {
  var reader = csv.named_line_reader_with(csv.Options {
    separator: header.separator,
    header_rules: csv.HeaderRules { duplicate_names: :first },
  })

  var found = List<(Int, Row)>()
  for line in text.split_inclusive('\n') {
    match reader.add_line(line) {
      :invalid(kind) => fail unreadable(reader.error_line(), kind)
      // CSV lets a quoted cell run onto other lines, but two stray quotes would then hide rows.
      _ if reader.is_mid_row() or has_line_break(line.trim_end()) =>
        fail at(reader.line, "a quote isn't closed before the end of the line")
      :need_input => {}
      :row if reader.row.all(cell => cell.is_blank()) => {}
      :row => found.push((reader.line, read(reader)))
    }
  }

  if found.is_empty() {
    fail BadSheet { message: "expected a header and at least one row" }
  }

  found
}
