// Words the results.
import time
import ./farm { Farm }
import ./limits { Limit }
import ./notches { Notches }
import ./plan { Plan }
import ./record { Coverage, date_of }
import ./spans { Span }
import ./still { Stretch }
import ./tables { Name, Table }
import ./tally { Counts, Tally }
import ./units { Days, Degrees, Height, Percent, highest_height, in_metres, lowest_height }

// What the counts are based on.
pub fn summary(coverage: Coverage, tally: Tally) -> Text {
  "Counted {tally.minutes.with_noun("minute")} from {coverage.first} to {coverage.last}, "
    + "leaving out {coverage.missing_minutes.with_commas()} in gaps.\n"
}

type ToTheMillimetre = Decimal(3)

pub fn still_water_warning(stretch: Stretch) -> Text {
  "the water stays at {ToTheMillimetre.units(stretch.value)} m {ends(stretch)}, "
    + "so the gauge may have failed"
}

pub fn still_air_warning(stretch: Stretch) -> Text {
  "the air stays at {Degrees.units(stretch.value)} °C {ends(stretch)}, "
    + "so the thermometer may have failed"
}

fn ends(stretch: Stretch) -> Text { "from {in_utc(stretch.first)} to {in_utc(stretch.end - 1)}" }

fn in_utc(minute: Int) -> Text { "{date_of(minute)}T{clock(minute.floor_mod(1440))}Z" }

// One for the months that the records mostly miss, and one for the times of day.
pub fn warnings(coverage: Coverage) -> List<Text> {
  months = coverage.thin_months.map(month => time.month_names[month - 1]).join(", ")
  hours = coverage.thin_hours.map(span => "{clock(span.first)} to {clock(span.end)}").join(", ")

  var missed = List<Text>()
  if not months.is_empty() { missed.push(months) }
  if not hours.is_empty() { missed.push("{hours} UTC") }
  missed.map(
    part => "the records have little or nothing for {part}, so the yearly figures may mislead"
  )
}

pub fn unused_warning(counted: Size, span: Span) -> Text {
  "the figures use only {counted.with_commas()} of the {(span.end - span.first).with_commas()} minutes "
    + "from {date_of(span.first)} to {date_of(span.end - 1)}, so they may miss the worst heat"
}

fn clock(minute: Int) -> Text { "{(minute / 60).zero_pad(2)}:{(minute % 60).zero_pad(2)}" }

// A missing end is taken from the water, so that the rows go from always to never submerged.
pub fn heights(tally: Tally, from: Height?, to: Height?, step: Int) -> Table {
  require tally.minutes > 0, step > 0

  last = to else highest_height
  first = from else min(below_low_water(tally, step), last)

  var table = Table.new(
    ["height_m", "submerged_min", "hot_dry_min", "workable_min"] + figure_titles(tally),
    name_columns: 0,
  )
  for height in first..=last by step {
    counts = tally.at(height)
    table.add_decimal(in_metres(height))
    for minutes in [counts.submerged, counts.hot_dry, counts.workable] { table.add_int(minutes) }

    add_figures(edit table, counts, tally.minutes)
    if to is none and counts.submerged == 0 { break }
  }

  table
}

// The multiple of `step` that's just below the lowest water.
fn below_low_water(tally: Tally, step: Int) -> Height {
  var low: Height = -(-lowest_height / step * step)
  while low + step <= highest_height and tally.at(low + step).submerged == tally.minutes {
    low += step
  }

  low
}

pub fn placements(farm: Farm, plan: Plan, tally: Tally) -> Table {
  plot_names = farm.plots.map(plot => Name.of(plot.name))
  var table = Table.new(
    ["batch", "plot", "bags", "height_m", "legs_m"] + figure_titles(tally),
    name_columns: 2,
  )
  for placed in plan.placements {
    plot = farm.plots[placed.plot]
    table.add_name(Name.of(farm.batches[placed.batch].name))
    table.add_name(plot_names[placed.plot])
    table.add_int(placed.bags)
    table.add_decimal(in_metres(placed.height))
    table.add_decimal(in_metres(placed.height - plot.ground))
    add_figures(edit table, Notches.on(plot, farm.wade).counts(tally, placed.height), tally.minutes)
  }

  table
}

pub fn plot_use(farm: Farm, plan: Plan) -> Table {
  var used = List.filled(farm.plots.size, 0)
  for placed in plan.placements { used[placed.plot] += placed.bags }

  var table = Table.new(["plot", "bags", "holds"], name_columns: 1)
  for at, plot in farm.plots {
    table.add_name(Name.of(plot.name))
    table.add_int(used[at])
    table.add_int(plot.capacity)
  }

  table
}

pub fn verdict(farm: Farm, plan: Plan) -> Text {
  placed = farm.batches.size - plan.shortages.size
  "Placed {placed.with_commas()} of {farm.batches.size.with_noun("batch", "batches")}.\n"
}

const rate_titles: List<Str> = ["submerged_pct", "hot_min_per_year", "work_min_per_year"]
const worst_titles: List<Str> = ["worst_year_hot_min", "hot_spell_min", "wait_days"]

fn figure_titles(tally: Tally) -> List<Str> {
  if tally.visit is none { rate_titles } else { rate_titles + worst_titles }
}

fn add_figures(edit table: Table, counts: Counts, minutes: Size) {
  table.add_decimal(percent(counts.submerged, minutes))
  for limit in [Limit.max_hot, :min_work] { add_achieved(edit table, limit, counts, minutes) }

  if counts.worst is none { return }
  for limit in [Limit.max_hot_year, :max_hot_spell, :max_wait] {
    add_achieved(edit table, limit, counts, minutes)
  }
}

inline fn add_achieved(edit table: Table, limit: Limit, counts: Counts, minutes: Size) {
  match limit.achieved(counts, minutes) {
    some(tenths) if limit is :max_wait => table.add_decimal(Days.units(tenths))
    some(figure) => table.add_int(figure)
    none => table.add_name(Name.of("never"))
  }
}

fn percent(count: Size, minutes: Size) -> Percent {
  Percent.units((2000 * count + minutes) / (2 * minutes))
}
