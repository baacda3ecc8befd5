// Assigns batches to plots and table heights.
part proofs/plan

import ./admission { Bottleneck, Shortage }
import ./allocation { Problem }
import ./cheapest { Choice }
import ./farm { Bags, Batch, Farm, Plot, Target, WorstLimits }
import ./notches { Notches }
import ./plain
import ./plain_worst
import ./search { Reach }
import ./shortages { adds_up, is_turned_away, turned_away }
import ./tally { Tally, wading_is_plain }
import ./units { Depth, Height }

// `batch` and `plot` are positions in the farm's lists.
pub data Placement { batch: Size, plot: Size, height: Height, bags: Bags }

pub data Plan {
  placements: List<Placement>,
  shortages: List<Shortage>,
  bottlenecks: List<Bottleneck>,
}

pub fn make(farm: Farm, tally: Tally) -> Plan {
  require tally.minutes > 0
  claim every placed in result.placements { meets_its_limits(placed, farm, tally) }
  claim every placed in result.placements { is_at_best_height(placed, farm, tally) }
  claim every at, plot in farm.plots { bags_on(at, result.placements) <= plot.capacity }
  claim every at, batch in farm.batches {
    bags_of(at, result.placements)
      == if is_turned_away(at, result.shortages) { 0 } else { batch.bags }
  }

  // The report counts the batches that are turned away, and explains them in order.
  claim shortages.is_rising(result.shortages.map(short => short.batch), farm.batches.size)

  // A batch is only turned away if it can't fit, and what's blamed is real.
  claim every short in result.shortages { cannot_fit(short, result.shortages, farm, tally) }
  claim every short in result.shortages {
    result.bottlenecks.get(short.bottleneck) is some(found)
      and is_to_blame(found, short, result.shortages, farm, tally)
  }

  options = find_options(farm, tally)
  capacities = farm.plots.map(plot => plot.capacity)
  choices = options.map(option => option.choice)
  problem = Problem { batches: farm.batches, capacities, choices, target_count: farm.targets.size }
  allocated = allocation.allocate(problem)
  prove every short in allocated.shortages {
    is_to_blame(allocated.bottlenecks[short.bottleneck], short, allocated.shortages, farm, tally)
      and cannot_fit(short, allocated.shortages, farm, tally)
  } by {
    // A shortage among the solver's choices is one on the farm, and so rules out every plan.
    spec bottleneck = allocated.bottlenecks[short.bottleneck]
    blame_carries_over(bottleneck, short, allocated.shortages, problem, options, farm, tally)
    no_plan_does_better(bottleneck, short, allocated.shortages, farm, tally)
  }

  var placements = List<Placement>()
  for lot in allocated.lots {
    option = options[lot.choice]
    placements.push(Placement {
      batch: lot.batch,
      plot: option.choice.plot,
      height: option.height,
      bags: lot.bags,
    })
  }

  if not fits_the_plots(placements, farm.plots) { panic("the solver overfilled a plot") }
  if not has_every_bag(placements, allocated.shortages, farm.batches) {
    panic("the solver lost count of a batch's bags")
  }

  Plan { placements, shortages: allocated.shortages, bottlenecks: allocated.bottlenecks }
}

spec fn meets_its_limits(placed: Placement, farm: Farm, tally: Tally) -> Bool {
  plot = farm.plots.get(placed.plot) else return false
  batch = farm.batches.get(placed.batch) else return false
  target = farm.targets.get(batch.target) else return false
  suits(plot, placed.height, target, farm.wade, tally)
}

spec fn is_at_best_height(placed: Placement, farm: Farm, tally: Tally) -> Bool {
  plot = farm.plots.get(placed.plot) else return false
  batch = farm.batches.get(placed.batch) else return false
  target = farm.targets.get(batch.target) else return false
  is_nearest(plot, placed.height, target, farm.wade, tally)
}

// No notch on the plot that suits the target is nearer to its ideal, and no lower one is as near.
spec fn is_nearest(plot: Plot, height: Height, target: Target, wade: Depth, tally: Tally) -> Bool {
  opaque

  every other: Height {
    if suits(plot, other, target, wade, tally) {
      gain = search.off_ideal(target, tally, other) - search.off_ideal(target, tally, height)
      if other < height { gain > 0 } else { gain >= 0 }
    }
  }
}

// The plot's tables can be set to this height, and there the minutes themselves meet every limit.
// It calls none of the code that chooses heights. Percentages are in tenths.
spec fn suits(plot: Plot, height: Height, target: Target, wade: Depth, tally: Tally) -> Bool {
  opaque

  minutes = tally.counted
  submerged = plain.submerged(minutes, height)
  workable = plain.workable_on_foot(minutes, height, tally.clearance, plot.ground, wade)
  plot.on_min_legs <= height <= plot.on_max_legs
    and (height - plot.on_min_legs) % plot.step == 0
    and 1000 * submerged >= target.min_submerged.units * minutes.size
    and 1000 * submerged <= target.max_submerged.units * minutes.size
    and 525_960 * plain.hot_dry(minutes, height) <= target.max_hot * minutes.size
    and 525_960 * workable >= target.min_work * minutes.size
    and if target.max_worst is some(most) {
      is_never_worse(most, height, plot.ground + wade, tally)
    } else {
      true
    }
}

// A wait with no visit at all meets no limit. The limit on it is in tenths of a day.
spec fn is_never_worse(most: WorstLimits, height: Height, wading_level: Int, tally: Tally) -> Bool {
  visit = tally.visit else return false
  wait = plain_worst.longest_wait(tally.counted, visit, min(height - tally.clearance, wading_level))
  (if most.hot_year is some(limit) { plain_worst.worst_year(tally.counted, height) <= limit })
    and (if most.hot_spell is some(limit) { plain_worst.hot_spell(tally.counted, height) <= limit })
    and (if most.wait is some(limit) {
      wait is some(minutes) and 10 * minutes <= 1440 * limit.units
    })
}

// Returns the notch that's nearest to the ideal, or none if no notch suits the target.
fn height_on(plot: Plot, wade: Depth, reach: Reach) -> Height? {
  claim if result is some(height) { suits(plot, height, reach.target, wade, reach.tally) }
  claim if result is some(height) { is_nearest(plot, height, reach.target, wade, reach.tally) }
  claim every other: Height {
    if suits(plot, other, reach.target, wade, reach.tally) { result is not none }
  }

  prove every height: Height {
    suits(plot, height, reach.target, wade, reach.tally)
      == search.fits(Notches.on(plot, wade), reach.target, reach.tally, height)
  } by {
    wading_is_plain(reach.tally, height, plot.ground, wade)
  }

  reach.best_height(Notches.on(plot, wade))
}

// No way of placing the earlier accepted batches, at any heights that meet their limits, leaves
// room for more of this one than is stated, and that's less than all of it.
spec fn cannot_fit(short: Shortage, shortages: [Shortage], farm: Farm, tally: Tally) -> Bool {
  opaque

  batch = farm.batches.get(short.batch) else return false
  short.room < batch.bags and every other: List<Placement> {
    if is_allowed(other, farm, tally) and keeps_earlier(other, short.batch, shortages, farm) {
      bags_of(short.batch, other) <= short.room
    }
  }
}

spec fn is_allowed(placements: [Placement], farm: Farm, tally: Tally) -> Bool {
  (every placed in placements { meets_its_limits(placed, farm, tally) })
    and every at, plot in farm.plots { bags_on(at, placements) <= plot.capacity }
}

spec fn keeps_earlier(
  placements: [Placement],
  end: Int,
  shortages: [Shortage],
  farm: Farm,
) -> Bool {
  every at, batch in farm.batches {
    if at < end and not is_turned_away(at, shortages) { bags_of(at, placements) == batch.bags }
  }
}

// The batch and its rivals can only use the bottleneck's plots, and the figures add up.
spec fn is_to_blame(
  bottleneck: Bottleneck,
  short: Shortage,
  shortages: [Shortage],
  farm: Farm,
  tally: Tally,
) -> Bool {
  opaque

  adds_up(short, bottleneck, shortages, farm.batches, farm.plots.map(plot => plot.capacity))
    and only_suits(short.batch, bottleneck.plots, farm, tally)
    and every rival in bottleneck.batches { only_suits(rival, bottleneck.plots, farm, tally) }
}

spec fn only_suits(batch: Int, plots: [Size], farm: Farm, tally: Tally) -> Bool {
  every placed: Placement {
    if placed.batch == batch and meets_its_limits(placed, farm, tally) { plots.has(placed.plot) }
  }
}

spec fn bags_on(plot: Int, placements: [Placement]) -> Int {
  placements.sum(placed => if placed.plot == plot { placed.bags } else { 0 })
}

spec fn bags_of(batch: Int, placements: [Placement]) -> Int {
  placements.sum(placed => if placed.batch == batch { placed.bags } else { 0 })
}

// The solver's answers aren't proved, so these two check every plan before it's shown.
fn fits_the_plots(placements: [Placement], plots: [Plot]) -> Bool {
  claim result == every at, plot in plots { bags_on(at, placements) <= plot.capacity }

  var used = List.filled(plots.size, 0)
  for done, placed in placements {
    invariant every at, bags in used { bags == bags_on(at, placements[..done]) }

    used[placed.plot] += placed.bags
  }

  for at, plot in plots {
    if used[at] > plot.capacity { return false }
  }

  true
}

fn has_every_bag(placements: [Placement], shortages: [Shortage], batches: [Batch]) -> Bool {
  claim result == every at, batch in batches {
    bags_of(at, placements) == if is_turned_away(at, shortages) { 0 } else { batch.bags }
  }

  var counted = List.filled(batches.size, 0)
  for done, placed in placements {
    invariant every at, bags in counted { bags == bags_of(at, placements[..done]) }

    counted[placed.batch] += placed.bags
  }

  is_refused = turned_away(shortages, batches.size)
  for at, batch in batches {
    due = if is_refused[at] { 0 } else { batch.bags }
    if counted[at] != due { return false }
  }

  true
}

// A plot that suits a target, with its tables at this height.
data Option { choice: Choice, height: Height }

spec fn is_suitable(option: Option, farm: Farm, tally: Tally) -> Bool {
  plot = farm.plots.get(option.choice.plot) else return false
  target = farm.targets.get(option.choice.target) else return false
  suits(plot, option.height, target, farm.wade, tally)
    and is_nearest(plot, option.height, target, farm.wade, tally)
}

// If any height on the plot suits the target, that's one of the options.
spec fn is_offered(target: Int, plot: Int, options: [Option], farm: Farm, tally: Tally) -> Bool {
  require 0 <= target < farm.targets.size, 0 <= plot < farm.plots.size

  options.any(option => option.choice.target == target and option.choice.plot == plot)
    or every height: Height {
      not suits(farm.plots[plot], height, farm.targets[target], farm.wade, tally)
    }
}

fn find_options(farm: Farm, tally: Tally) -> List<Option> {
  require tally.minutes > 0
  claim every option in result { is_suitable(option, farm, tally) }
  claim every target in 0..farm.targets.size {
    every plot in 0..farm.plots.size { is_offered(target, plot, result, farm, tally) }
  }

  var options = List<Option>()
  for target_at, target in farm.targets {
    reach = Reach.of(target, tally)
    spec before = options
    for plot_at, plot in farm.plots {
      invariant every option in options { is_suitable(option, farm, tally) }
      invariant before.is_prefix_of(options)
      invariant every done in 0..plot_at { is_offered(target_at, done, options, farm, tally) }

      height = height_on(plot, farm.wade, reach) else continue

      // A bag costs its distance from the ideal time submerged, in millionths of all the time.
      cost = u32(1000 * search.miss(target, tally, height) / tally.minutes)
      options.push(Option { choice: Choice { target: target_at, plot: plot_at, cost }, height })
    }
  }

  options
}
