// Words the results.
import ./farm { Farm }
import ./limits { Limit }
import ./notches { Notches }
import ./plan { Plan }
import ./record { Record }
import ./spans { Span }
import ./tables { Name, Table }
import ./tally { Counts, Tally }
import ./units { Days, Height, Percent, date_of, highest_height, in_metres, lowest_height }

// What the counts are based on. The gaps are those between the first counted minute and the last.
pub fn summary(record: Record) -> Text {
  Span { first, end } = record.covered.extent() else panic("a record has a minute")
  counted = record.bins.minutes
  "Counted {counted.with_noun("minute")} from {date_of(first)} to {date_of(end - 1)}, "
    + "leaving out {(end - first - counted).with_commas()} in gaps.\n"
}

// A missing end is taken from the water, so that the rows go from always to never submerged.
pub fn heights(tally: Tally, from: Height?, to: Height?, step: Int) -> Table {
  require tally.minutes > 0, step > 0

  last = to else highest_height
  first = from else min(below_low_water(tally, step), last)

  var table = Table.new(
    ["height_m", "submerged_min", "hot_dry_min", "workable_min"] + figure_titles(tally),
    name_columns: 0,
  )
  for height in first..=last by step {
    counts = tally.at(height)
    table.add_decimal(in_metres(height))
    for minutes in [counts.submerged, counts.hot_dry, counts.workable] { table.add_int(minutes) }

    add_figures(edit table, counts, tally.minutes)
    if to is none and counts.submerged == 0 { break }
  }

  table
}

// The multiple of `step` that's just below the lowest water.
fn below_low_water(tally: Tally, step: Int) -> Height {
  var low: Height = -(-lowest_height / step * step)
  while low + step <= highest_height and tally.at(low + step).submerged == tally.minutes {
    low += step
  }

  low
}

pub fn placements(farm: Farm, plan: Plan, tally: Tally) -> Table {
  plot_names = farm.plots.map(plot => Name.of(plot.name))
  var table = Table.new(
    ["batch", "plot", "bags", "height_m", "legs_m"] + figure_titles(tally),
    name_columns: 2,
  )
  for placed in plan.placements {
    plot = farm.plots[placed.plot]
    table.add_name(Name.of(farm.batches[placed.batch].name))
    table.add_name(plot_names[placed.plot])
    table.add_int(placed.bags)
    table.add_decimal(in_metres(placed.height))
    table.add_decimal(in_metres(placed.height - plot.ground))
    add_figures(edit table, Notches.on(plot, farm.wade).counts(tally, placed.height), tally.minutes)
  }

  table
}

pub fn plot_use(farm: Farm, plan: Plan) -> Table {
  var used = List.filled(farm.plots.size, 0)
  for placed in plan.placements { used[placed.plot] += placed.bags }

  var table = Table.new(["plot", "bags", "holds"], name_columns: 1)
  for at, plot in farm.plots {
    table.add_name(Name.of(plot.name))
    table.add_int(used[at])
    table.add_int(plot.capacity)
  }

  table
}

pub fn verdict(farm: Farm, plan: Plan) -> Text {
  placed = farm.batches.size - plan.shortages.size
  "Placed {placed.with_commas()} of {farm.batches.size.with_noun("batch", "batches")}.\n"
}

const rate_titles: List<Str> = ["submerged_pct", "hot_min_per_year", "work_min_per_year"]
const worst_titles: List<Str> = ["worst_year_hot_min", "hot_spell_min", "wait_days"]

fn figure_titles(tally: Tally) -> List<Str> {
  if tally.visit is none { rate_titles } else { rate_titles + worst_titles }
}

fn add_figures(edit table: Table, counts: Counts, minutes: Size) {
  table.add_decimal(percent(counts.submerged, minutes))
  for limit in [Limit.max_hot, :min_work] { add_achieved(edit table, limit, counts, minutes) }

  if counts.worst is none { return }
  for limit in [Limit.max_hot_year, :max_hot_spell, :max_wait] {
    add_achieved(edit table, limit, counts, minutes)
  }
}

inline fn add_achieved(edit table: Table, limit: Limit, counts: Counts, minutes: Size) {
  match limit.achieved(counts, minutes) {
    some(tenths) if limit is :max_wait => table.add_decimal(Days.units(tenths))
    some(figure) => table.add_int(figure)
    none => table.add_name(Name.of("never"))
  }
}

fn percent(count: Size, minutes: Size) -> Percent {
  Percent.units((2000 * count + minutes) / (2 * minutes))
}
