// Tells the farmer why a batch wasn't placed, and so what could be relaxed.
import printf
import ./admission { Bottleneck, Shortage }
import ./conflicts { Conflict }
import ./farm { Farm, Target }
import ./limits { Limit }
import ./notches { Notches }
import ./plan { Plan }
import ./search { Reach }
import ./tally { Tally }
import ./units { Days, Height, Percent, highest_height, in_metres, lowest_height }

const whole_shore = Notches {
  bottom: lowest_height,
  top: highest_height,
  wading_level: highest_height,
}

// A target that's called hopeless on any plot really is.
pub proof fn whole_shore_is_easiest(
  notches: Notches,
  target: Target,
  tally: Tally,
  height: Height,
) {
  require search.fits(notches, target, tally, height)
  claim search.fits(whole_shore, target, tally, height)
}

// Passes `add` a paragraph for each batch that was turned away, each after a blank line. On a large
// farm these run to many megabytes that mostly repeat, so what they share is worded only once.
pub fn shortages<E>(farm: Farm, plan: Plan, tally: Tally, add: fn([u8]) fails E) {
  require tally.minutes > 0

  if plan.shortages.is_empty() { return }

  names = farm.plots.map(plot => printf.replace_control_chars(plot.name))
  var by_target = Map<Size, Reasons>(), by_bottleneck = Map<Size, Crowd>()
  for short in plan.shortages {
    batch = farm.batches[short.batch]
    reasons = by_target.get_or_insert_by(
      batch.target,
      () => reasons_for(Reach.of(farm.targets[batch.target], tally), farm, names),
    )

    size = "{batch.bags.with_noun("bag")}, {batch.age_months.with_noun("month")} old"
    add("\nNot placed: {printf.replace_control_chars(batch.name)} ({size})\n")
    if not reasons.is_hopeless {
      bottleneck = plan.bottlenecks[short.bottleneck]
      edit crowd =
        by_bottleneck.get_or_insert_by(short.bottleneck, () => Crowd.on(bottleneck, farm, names))
      crowd.catch_up(bottleneck, short.batch, farm)
      lack_of_room(short, crowd, add)
    }

    add(reasons.text)
  }
}

// The conflicts that a target has. It's hopeless if the tide alone rules it out, and then no plot
// is to blame.
data Reasons { is_hopeless: Bool, text: Text }

// `names` has the plots' names, made safe to print.
fn reasons_for(reach: Reach, farm: Farm, names: [Text]) -> Reasons {
  demands = Limit.all.map(limit => demand(limit, reach.target))
  var text = ""
  for conflict in conflicts.find(whole_shore, reach) {
    text.add("  On any plot: ")
    describe(edit text, conflict, demands)
    text.add(".\n")
  }

  if not text.is_empty() { return Reasons { is_hopeless: true, text } }

  wading = ", wading in up to {in_metres(farm.wade)} m"
  for at, plot in farm.plots {
    notches = Notches.on(plot, farm.wade)
    for conflict in conflicts.find(notches, reach) {
      text.add("  On {names[at]}: ")
      describe(edit text, conflict, demands)
      if is_too_deep(conflict, notches, reach) { text.add(wading) }
      text.add(".\n")
    }
  }

  Reasons { is_hopeless: false, text }
}

// The plot would give enough time to work, or visits often enough, if the farmer could wade out to
// it.
fn is_too_deep(conflict: Conflict, notches: Notches, reach: Reach) -> Bool {
  conflict is :out_of_reach(limit, _)
    and limit is :min_work | :max_wait
    and limit.is_met(reach.target, reach.tally.at(notches.top), reach.tally.minutes)
}

// A bottleneck's plots, and the batches that have been accepted on them so far.
data Crowd {
  plot_names: Text,
  held: Int,
  rival_count: Size = 0,
  rival_names: Text = "",
  taken: Int = 0,
}

fn Crowd.on(bottleneck: Bottleneck, farm: Farm, names: [Text]) -> Crowd {
  var plot_names = ""
  for at in bottleneck.plots { add_name(edit plot_names, names[at]) }

  Crowd { plot_names, held: bottleneck.plots.sum(at => farm.plots[at].capacity) }
}

// Adds the rivals that come before this batch.
fn Crowd.catch_up(edit self, bottleneck: Bottleneck, batch: Size, farm: Farm) {
  while bottleneck.batches.get(@rival_count) is some(at) and at < batch {
    add_name(edit @rival_names, printf.replace_control_chars(farm.batches[at].name))
    @taken += farm.batches[at].bags
    @rival_count += 1
  }
}

fn add_name(edit names: Text, name: Str) {
  if not names.is_empty() { names.add(", ") }
  names.add(name)
}

fn lack_of_room<E>(short: Shortage, crowd: Crowd, add: fn([u8]) fails E) {
  if crowd.plot_names.is_empty() {
    add("  No plot suits it.\n")
    return
  }

  add("  There's room for {short.room.with_commas()} of its bags.\n")
  if crowd.rival_count > 0 {
    add("  It competes with earlier batches, which need {crowd.taken.with_commas()}: ")
    add(crowd.rival_names)
    add(".\n")
  }

  whom = if crowd.rival_count == 0 { "it" } else { "it or them" }
  add("  The plots that suit {whom} hold {crowd.held.with_commas()}: ")
  add(crowd.plot_names)
  add(".\n")
}

// `demands` has the words for each limit.
fn describe(edit text: Text, conflict: Conflict, demands: [Text]) {
  match conflict {
    :out_of_reach(limit, best) => {
      easiest = if limit.wants_lower { "lowest" } else { "highest" }
      text.add("it needs {demands[Int(limit)]}, but the {easiest} table gets ")
      text.add(best.map(units => amount(limit, units)) else "no visit")
    }
    :clash(lower, up_to, higher, from) => {
      text.add("{demands[Int(lower)]} needs {in_metres(up_to)} m or lower, ")
      text.add("but {demands[Int(higher)]} needs {in_metres(from)} m or higher")
    }
  }
}

fn demand(limit: Limit, target: Target) -> Text {
  bound = limit.bound(target) else return "no limit"
  what = match limit {
    :min_submerged | :max_submerged => "submerged"
    :max_hot => "hot min/year"
    :min_work => "workable min/year"
    :max_hot_year => "hot min in any year"
    :max_hot_spell => "hot min in a spell"
    :max_wait => "days between visits"
  }

  side = if limit.is_minimum { "at least" } else { "at most" }
  "{side} {amount(limit, bound)} {what}"
}

fn amount(limit: Limit, units: Int) -> Text {
  match limit {
    :min_submerged | :max_submerged => "{Percent.units(units)}%"
    :max_hot | :min_work | :max_hot_year | :max_hot_spell => units.with_commas()
    :max_wait => "{Days.units(units)}"
  }
}
