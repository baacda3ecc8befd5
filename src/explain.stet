// Tells the farmer why a batch wasn't placed, and so what could be relaxed.
import printf
import ./allocation { Shortage }
import ./conflicts { Conflict }
import ./farm { Farm, Plot, Target }
import ./limits { Limit, Tables }
import ./plan { Plan }
import ./tally { Tally }
import ./units { Depth, Percent, highest_height, in_metres, lowest_height }

const any_table = Tables {
  lowest: lowest_height,
  highest: highest_height,
  wading_level: highest_height,
}

// Passes `add` a paragraph for each batch that was turned away, each after a blank line. On a large
// farm these run to many megabytes that mostly repeat, so what they share is worded only once.
pub fn shortages<E>(farm: Farm, plan: Plan, tally: Tally, add: fn([u8]) fails E) {
  require tally.minutes > 0

  var by_target = Map<Size, Reasons>()
  for short in plan.shortages {
    batch = farm.batches[short.batch]
    reasons = by_target.get_or_insert_by(
      batch.target,
      () => reasons_for(farm.targets[batch.target], farm, tally),
    )

    size = "{batch.bags.with_noun("bag")}, {batch.age_months.with_noun("month")} old"
    add("\nNot placed: {printf.replace_control_chars(batch.name)} ({size})\n")
    if not reasons.is_hopeless { add(printable(lack_of_room(farm, short))) }
    add(reasons.text)
  }
}

// The conflicts that a target has. It's hopeless if the tide alone rules it out, and then no plot
// is to blame.
data Reasons { is_hopeless: Bool, text: Text }

fn reasons_for(target: Target, farm: Farm, tally: Tally) -> Reasons {
  require tally.minutes > 0

  everywhere = conflicts.find(any_table, target, tally)
  lines = if everywhere.is_empty() {
    farm.plots.flat_map(plot => plot_conflicts(plot, farm.wade, target, tally))
  } else {
    everywhere.map(conflict => "  On any plot: {describe(conflict, target)}.")
  }

  Reasons { is_hopeless: not everywhere.is_empty(), text: printable(lines) }
}

fn printable(lines: [Text]) -> Text {
  lines.map(line => "{printf.replace_control_chars(line)}\n").join("")
}

fn lack_of_room(farm: Farm, short: Shortage) -> List<Text> {
  if short.plots.is_empty() { return ["  No plot suits it."] }

  var lines: List<Text> = ["  There's room for {short.room.with_commas()} of its bags."]
  if not short.rivals.is_empty() {
    taken = short.rivals.sum(at => farm.batches[at].bags)
    rivals = short.rivals.map(at => farm.batches[at].name).join(", ")
    lines.push("  It competes with earlier batches, which need {taken.with_commas()}: {rivals}.")
  }

  whom = if short.rivals.is_empty() { "it" } else { "it or them" }
  held = short.plots.sum(at => farm.plots[at].capacity)
  plots = short.plots.map(at => farm.plots[at].name).join(", ")
  lines.push("  The plots that suit {whom} hold {held.with_commas()}: {plots}.")
  lines
}

fn plot_conflicts(plot: Plot, wade: Depth, target: Target, tally: Tally) -> List<Text> {
  require tally.minutes > 0

  is_met_without_wading = Limit.min_work.is_met(target, tally.at(plot.highest), tally.minutes)
  conflicts.find(Tables.on(plot, wade), target, tally).map(conflict => {
    is_too_deep = conflict is :out_of_reach(:min_work, _) and is_met_without_wading
    cause = if is_too_deep { ", wading in up to {in_metres(wade)} m" } else { "" }
    "  On {plot.name}: {describe(conflict, target)}{cause}."
  })
}

fn describe(conflict: Conflict, target: Target) -> Text {
  match conflict {
    :out_of_reach(limit, best) => {
      easiest = if limit.wants_lower { "lowest" } else { "highest" }
      "it needs {demand(limit, target)}, but the {easiest} table gets {amount(limit, best)}"
    }
    :clash(lower, up_to, higher, from) => {
      "{demand(lower, target)} needs {in_metres(up_to)} m or lower, "
        + "but {demand(higher, target)} needs {in_metres(from)} m or higher"
    }
  }
}

fn demand(limit: Limit, target: Target) -> Text {
  what = match limit {
    :min_submerged | :max_submerged => "submerged"
    :max_hot => "hot min/year"
    :min_work => "workable min/year"
  }

  side = if limit.is_minimum { "at least" } else { "at most" }
  "{side} {amount(limit, limit.bound(target))} {what}"
}

fn amount(limit: Limit, units: Int) -> Text {
  match limit {
    :min_submerged | :max_submerged => "{Percent.units(units)}%"
    :max_hot | :min_work => units.with_commas()
  }
}
