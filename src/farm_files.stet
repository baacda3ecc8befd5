// The rules for the farm's three sheets: the columns that each has, and what's refused in them.
import csv
import unicode
import ./farm { Bags, Batch, Minutes, MinutesAYear, Months, Plot, Share, Target, Wait, WorstLimits }
import ./names { NameSet }
import ./sheets { BadSheet, Cells, Header, Sheet }
import ./units { DepthInMetres, HeightInMetres, LegStep, highest_height }

type Name = Text where not unicode.trim(it).is_empty(), "can't be blank"

data PlotRow {
  plot: Name,
  ground_m: HeightInMetres,
  min_legs_m: DepthInMetres,
  max_legs_m: DepthInMetres,
  bags: Bags,
}

PlotRow is csv.Csv

data TargetRow {
  from_months: Months,
  to_months: Months,
  min_submerged_pct: Share,
  ideal_submerged_pct: Share,
  max_submerged_pct: Share,
  max_hot_min_per_year: MinutesAYear,
  min_work_min_per_year: MinutesAYear,
}

TargetRow is csv.Csv

// Each of these columns may be left out or say "none", so it's read by itself.
data HotYearCell { max_worst_year_hot_min: Minutes }
data HotSpellCell { max_hot_spell_min: Minutes }
data WaitCell { max_wait_days: Wait }

HotYearCell is csv.Csv
HotSpellCell is csv.Csv
WaitCell is csv.Csv

const worst_columns =
  csv.column_names<HotYearCell>() + csv.column_names<HotSpellCell>() + csv.column_names<WaitCell>()

data BatchRow { batch: Name, age_months: Months, bags: Bags }

BatchRow is csv.Csv

pub fn parse_plots(text: Str, step: LegStep = 1) -> List<Plot> {
  sheet = Sheet.new(text, csv.column_names<PlotRow>())

  var plots = List<Plot>(), listed = NameSet.new()
  for (line, row) in sheet.rows(cells => cells.decode<PlotRow>()) {
    list_once(edit listed, row.plot, "plot", line)
    if row.min_legs_m > row.max_legs_m { fail BadSheet.at(line, "min_legs_m is above max_legs_m") }

    ground = row.ground_m.units
    on_max_legs = ground + row.max_legs_m.units
    if on_max_legs > highest_height { fail BadSheet.at(line, "the tables would be above 30 m") }

    on_min_legs = ground + row.min_legs_m.units
    plots.push(Plot { name: row.plot, ground, on_min_legs, on_max_legs, step, capacity: row.bags })
  }

  plots
}

pub fn parse_targets(text: Str) -> List<Target> {
  columns = csv.column_names<TargetRow>() + worst_columns
  sheet = Sheet.new(text, columns)
  refuse_unknown_limits(sheet.header, columns)

  var targets = List<Target>()
  for (line, target) in sheet.rows(read_target) {
    if target.from_months > target.to_months {
      fail BadSheet.at(line, "from_months is after to_months")
    }

    if not target.min_submerged <= target.ideal_submerged <= target.max_submerged {
      fail BadSheet.at(line, "ideal_submerged_pct has to be between the min and the max")
    }

    if targets.any(other => other.covers(target.from_months) or target.covers(other.from_months)) {
      fail BadSheet.at(line, "these ages overlap an earlier target's")
    }

    targets.push(target)
  }

  targets
}

// Any column that isn't for notes could be meant as a limit, and ignoring it would drop that limit.
fn refuse_unknown_limits(header: Header, columns: [Text]) {
  for name in header.names {
    if not columns.has(name) and not is_for_notes(name) {
      fail BadSheet.at(header.line, "{name}: there's no limit with this name")
    }
  }
}

fn is_for_notes(heading: Str) -> Bool {
  name = unicode.trim(heading).lower_ascii()
  name.is_empty() or name.starts_with("note")
}

fn read_target(cells: Cells) -> Target {
  row = cells.decode<TargetRow>()
  has_worst = worst_columns.any(column => cells.get(column) is not none)
  max_worst = WorstLimits {
    hot_year: read_limit<HotYearCell>(cells)?.max_worst_year_hot_min,
    hot_spell: read_limit<HotSpellCell>(cells)?.max_hot_spell_min,
    wait: read_limit<WaitCell>(cells)?.max_wait_days,
  }

  Target {
    from_months: row.from_months,
    to_months: row.to_months,
    min_submerged: row.min_submerged_pct,
    ideal_submerged: row.ideal_submerged_pct,
    max_submerged: row.max_submerged_pct,
    max_hot: row.max_hot_min_per_year,
    min_work: row.min_work_min_per_year,
    max_worst: if has_worst { max_worst } else { none },
  }
}

// Returns none if the sheet has no such column, or the row sets no limit.
fn read_limit<Cell: csv.Csv + Owned>(cells: Cells) -> Cell? {
  text = try cells.get(csv.column_names<Cell>()[0])
  if text == "none" { return none }
  cells.decode<Cell>() catch bad {
    fail BadSheet { message: "{bad.message} (write none for no limit)" }
  }
}

pub fn parse_batches(text: Str, targets: [Target]) -> List<Batch> {
  sheet = Sheet.new(text, csv.column_names<BatchRow>())

  var batches = List<Batch>(), listed = NameSet.new()
  for (line, row) in sheet.rows(cells => cells.decode<BatchRow>()) {
    list_once(edit listed, row.batch, "batch", line)
    if row.bags == 0 { fail BadSheet.at(line, "a batch needs at least one bag") }
    target = targets.find_where(each => each.covers(row.age_months))
      else fail BadSheet.at(line, "no target covers an age of {row.age_months.with_noun("month")}")

    batches.push(Batch { name: row.batch, age_months: row.age_months, bags: row.bags, target })
  }

  batches
}

// A name that's listed twice would let a plot be filled twice, or a batch be placed twice.
fn list_once(edit listed: NameSet, name: Str, kind: Str, line: Int) {
  if not listed.add(name) {
    fail BadSheet.at(line, "there's already a {kind} called {name}")
  }
}
