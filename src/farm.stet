// The farmer's plots, targets and batches, and the CSV files that they come from.
import csv
import unicode
import ./units {
  Depth, DepthInMetres, Height, HeightInMetres, Percent, highest_height, year_minutes,
}

// The solver carries bags in 32 bits, and needs a number that's larger than any count.
pub type Bags = Int where 0 <= it <= 1_000_000_000, "has to be from 0 to a billion"
pub type Share = Percent where 0 <= it <= 100, "has to be from 0 to 100"

pub type MinutesAYear = Int
  where 0 <= it <= year_minutes, "has to be from 0 to 525960, a whole year"

type Months = Int where it >= 0, "can't be negative"
type Name = Text where not unicode.trim(it).is_empty(), "can't be blank"

// Its tables can be set to any height from `lowest` to `highest`.
pub data Plot { name: Text, ground: Height, lowest: Height, highest: Height, capacity: Bags }
  where ground <= lowest <= highest

// What oysters of some ages need. Every range includes both its ends.
pub data Target {
  from_months: Months,
  to_months: Months,
  min_submerged: Share,
  ideal_submerged: Share,
  max_submerged: Share,
  max_hot: MinutesAYear,
  min_work: MinutesAYear,
}

Target is csv.Csv {
  min_submerged as "min_submerged_pct",
  ideal_submerged as "ideal_submerged_pct",
  max_submerged as "max_submerged_pct",
  max_hot as "max_hot_min_per_year",
  min_work as "min_work_min_per_year"
}

// `target` is a position in the farm's targets.
pub data Batch { name: Text, age_months: Months, bags: Bags, target: Size } where bags > 0

// Batches are in order of priority. The farmer can work in water that's up to `wade` deep.
pub data Farm { plots: List<Plot>, targets: List<Target>, batches: List<Batch>, wade: Depth }
  where batches.all(batch => batch.target < targets.size)

pub data BadSheet { message: Text }

data PlotRow {
  plot: Name,
  ground_m: HeightInMetres,
  min_legs_m: DepthInMetres,
  max_legs_m: DepthInMetres,
  bags: Bags,
}

PlotRow is csv.Csv

data BatchRow { batch: Name, age_months: Months, bags: Bags }

BatchRow is csv.Csv

pub fn parse_plots(text: Str) -> List<Plot> {
  var plots = List<Plot>(), names = Set<Text>()
  for (line, row) in rows<PlotRow>(text) {
    if not names.add(name_key(row.plot)) {
      fail at(line, "there's already a plot called {row.plot}")
    }

    if row.min_legs_m > row.max_legs_m { fail at(line, "min_legs_m is above max_legs_m") }

    ground = row.ground_m.units
    highest = ground + row.max_legs_m.units
    if highest > highest_height { fail at(line, "the tables would be above 30 m") }

    lowest = ground + row.min_legs_m.units
    plots.push(Plot { name: row.plot, ground, lowest, highest, capacity: row.bags })
  }

  plots
}

pub fn parse_targets(text: Str) -> List<Target> {
  var targets = List<Target>()
  for (line, target) in rows<Target>(text) {
    if target.from_months > target.to_months { fail at(line, "from_months is after to_months") }
    if not target.min_submerged <= target.ideal_submerged <= target.max_submerged {
      fail at(line, "ideal_submerged_pct has to be between the min and the max")
    }

    if targets.any(other => other.covers(target.from_months) or target.covers(other.from_months)) {
      fail at(line, "these ages overlap an earlier target's")
    }

    targets.push(target)
  }

  targets
}

fn Target.covers(self, age_months: Int) -> Bool { @from_months <= age_months <= @to_months }

pub fn parse_batches(text: Str, targets: [Target]) -> List<Batch> {
  var batches = List<Batch>(), names = Set<Text>()
  for (line, row) in rows<BatchRow>(text) {
    if not names.add(name_key(row.batch)) {
      fail at(line, "there's already a batch called {row.batch}")
    }

    if row.bags == 0 { fail at(line, "a batch needs at least one bag") }
    target = targets.find_where(each => each.covers(row.age_months))
      else fail at(line, "no target covers an age of {row.age_months.with_noun("month")}")

    batches.push(Batch { name: row.batch, age_months: row.age_months, bags: row.bags, target })
  }

  batches
}

// Names are the same if they only differ in case, in spacing or in how an accent was typed.
fn name_key(name: Str) -> Text { unicode.name_key(unicode.words(name).join(" ")) }

fn at(line: Int, problem: Str) -> BadSheet { BadSheet { message: "line {line}: {problem}" } }

// Returns each row with its line number. A French spreadsheet writes semicolons and decimal commas.
fn rows<Row: csv.Csv + Owned>(text: Str) -> List<(Int, Row)> {
  is_french = text.trim().cut('\n').0.has(';')
  options = csv.RecordOptions {
    trim_cells: true,
    decimal_mark: if is_french { :comma } else { :point },
  }

  var found = List<(Int, Row)>()
  {
    var reader = csv.named_reader(text, if is_french { ';' } else { ',' })
    while reader.next() {
      if reader.row.all(cell => cell.is_blank()) { continue }
      found.push((reader.line, reader.decode<Row>(options)))
    }
  } catch e {
    fail match e {
      csv.ParseError(error) => at(error.line, "{error.kind.message()}")
      csv.RecordError(error) => at(error.line, "{error.column}: {error.message}")
    }
  }

  if found.is_empty() {
    fail BadSheet { message: "expected a header and at least one row" }
  }

  found
}
