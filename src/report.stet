// Words the results.
import time
import unicode
import ./farm { Farm }
import ./limits { Limit, Tables }
import ./plan { Plan }
import ./record { Coverage }
import ./tally { Counts, Tally }
import ./units { Height, Percent, highest_height, in_metres, lowest_height }

// What the counts are based on.
pub fn summary(coverage: Coverage, tally: Tally) -> Text {
  "Counted {tally.minutes.with_noun("minute")} from {coverage.first} to {coverage.last}, "
    + "leaving out {coverage.missing_minutes.with_commas()} in gaps.\n"
}

pub fn season_warning(coverage: Coverage) -> Text? {
  if coverage.thin_months.is_empty() { return none }
  months = coverage.thin_months.map(month => time.month_names[month - 1]).join(", ")
  "the records have little or nothing for {months}, so the yearly figures may mislead"
}

// A missing end is taken from the water, so that the rows go from always to never submerged.
pub fn heights(tally: Tally, from: Height?, to: Height?, step: Int) -> Text {
  require tally.minutes > 0, step > 0

  (low_water, high_water) = water_range(tally, step)
  first = from else min(low_water, to else low_water)
  last = to else max(high_water, first)

  var rows: List<List<Text>> = [["height_m", "submerged_min", "hot_dry_min", "workable_min"]]
  rows[0].append(rate_titles())
  for height in first..=last by step {
    counts = tally.at(height)
    totals: List<Text> = [
      "{in_metres(height)}",
      "{counts.submerged}",
      "{counts.hot_dry}",
      "{counts.workable}",
    ]
    rows.push(totals + rates(counts, tally.minutes))
  }

  format_table(rows, name_columns: 0)
}

// The multiples of `step` that are just outside the lowest and the highest water.
fn water_range(tally: Tally, step: Int) -> (Height, Height) {
  var low: Height = -(-lowest_height / step * step), high: Height = low
  for height in low..=highest_height by step {
    submerged = tally.at(height).submerged
    if submerged == tally.minutes { low = height }
    high = height
    if submerged == 0 { break }
  }

  (low, high)
}

pub fn placements(farm: Farm, plan: Plan, tally: Tally) -> Text {
  var rows: List<List<Text>> = [["batch", "plot", "bags", "height_m", "legs_m"]]
  rows[0].append(rate_titles())
  for placed in plan.placements {
    plot = farm.plots[placed.plot]
    cells: List<Text> = [
      farm.batches[placed.batch].name,
      plot.name,
      "{placed.bags}",
      "{in_metres(placed.height)}",
      "{in_metres(placed.height - plot.ground)}",
    ]
    counts = Tables.on(plot, farm.wade).counts(tally, placed.height)
    rows.push(cells + rates(counts, tally.minutes))
  }

  format_table(rows, name_columns: 2)
}

pub fn plot_use(farm: Farm, plan: Plan) -> Text {
  var used = List.filled(farm.plots.size, 0)
  for placed in plan.placements { used[placed.plot] += placed.bags }

  var rows: List<List<Text>> = [["plot", "bags", "holds"]]
  for at, plot in farm.plots { rows.push([plot.name, "{used[at]}", "{plot.capacity}"]) }

  format_table(rows, name_columns: 1)
}

pub fn verdict(farm: Farm, plan: Plan) -> Text {
  placed = farm.batches.size - plan.shortages.size
  "Placed {placed.with_commas()} of {farm.batches.size.with_noun("batch", "batches")}.\n"
}

// The first columns hold names, and the rest hold numbers.
fn format_table(rows: [List<Text>], name_columns: Size) -> Text {
  numbers = List.filled(rows[0].size - name_columns, unicode.Align.right)
  unicode.format_table(rows, List.filled(name_columns, unicode.Align.left) + numbers)
}

fn rate_titles() -> List<Text> { ["submerged_pct", "hot_min_per_year", "work_min_per_year"] }

fn rates(counts: Counts, minutes: Size) -> List<Text> {
  [
    "{percent(counts.submerged, minutes)}",
    "{Limit.max_hot.achieved(counts, minutes)}",
    "{Limit.min_work.achieved(counts, minutes)}",
  ]
}

fn percent(count: Size, minutes: Size) -> Percent {
  Percent.units((2000 * count + minutes) / (2 * minutes))
}
