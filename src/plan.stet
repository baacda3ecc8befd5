// Assigns batches to plots and table heights.
import ./admission { Bottleneck, Shortage }
import ./allocation { Problem }
import ./cheapest { Choice }
import ./farm { Bags, Batch, Farm, Plot, Target }
import ./limits { Reach, Tables }
import ./plain
import ./shortages { turned_away }
import ./tally { Tally, wading_is_plain }
import ./units { Depth, Height }

// `batch` and `plot` are positions in the farm's lists.
pub data Placement { batch: Size, plot: Size, height: Height, bags: Bags }

pub data Plan {
  placements: List<Placement>,
  shortages: List<Shortage>,
  bottlenecks: List<Bottleneck>,
}

pub fn make(farm: Farm, tally: Tally) -> Plan {
  require tally.minutes > 0
  claim every placed in result.placements { meets_its_limits(placed, farm, tally) }
  claim every at, plot in farm.plots { bags_on(at, result.placements) <= plot.capacity }
  claim every at, batch in farm.batches {
    is_turned_away = result.shortages.any(short => short.batch == at)
    bags_of(at, result.placements) == if is_turned_away { 0 } else { batch.bags }
  }

  options = find_options(farm, tally)
  allocated = allocation.allocate(Problem {
    batches: farm.batches,
    capacities: farm.plots.map(plot => plot.capacity),
    choices: options.map(option => option.choice),
    target_count: farm.targets.size,
  })

  var placements = List<Placement>()
  for lot in allocated.lots {
    option = options[lot.choice]
    placements.push(Placement {
      batch: lot.batch,
      plot: option.choice.plot,
      height: option.height,
      bags: lot.bags,
    })
  }

  if not fits_the_plots(placements, farm.plots) { panic("the solver overfilled a plot") }
  if not has_every_bag(placements, allocated.shortages, farm.batches) {
    panic("the solver lost count of a batch's bags")
  }

  Plan { placements, shortages: allocated.shortages, bottlenecks: allocated.bottlenecks }
}

spec fn meets_its_limits(placed: Placement, farm: Farm, tally: Tally) -> Bool {
  plot = farm.plots.get(placed.plot) else return false
  batch = farm.batches.get(placed.batch) else return false
  target = farm.targets.get(batch.target) else return false
  suits(plot, placed.height, target, farm.wade, tally)
}

// The plot's tables can be set to this height, and there the minutes themselves meet every limit.
// It calls none of the code that chooses heights. Percentages are in tenths.
spec fn suits(plot: Plot, height: Height, target: Target, wade: Depth, tally: Tally) -> Bool {
  opaque

  minutes = tally.counted
  submerged = plain.submerged(minutes, height)
  workable = plain.workable_on_foot(minutes, height, tally.clearance, plot.ground, wade)
  plot.lowest <= height <= plot.highest
    and 1000 * submerged >= target.min_submerged.units * minutes.size
    and 1000 * submerged <= target.max_submerged.units * minutes.size
    and 525_960 * plain.hot_dry(minutes, height) <= target.max_hot * minutes.size
    and 525_960 * workable >= target.min_work * minutes.size
}

// Returns the height that's nearest to the ideal, or none if no height suits the target.
fn height_on(plot: Plot, wade: Depth, reach: Reach) -> Height? {
  claim if result is some(height) { suits(plot, height, reach.target, wade, reach.tally) }
  claim if result is none {
    every height: Height { not suits(plot, height, reach.target, wade, reach.tally) }
  }

  prove every height: Height {
    suits(plot, height, reach.target, wade, reach.tally)
      == limits.fits(Tables.on(plot, wade), reach.target, reach.tally, height)
  } by {
    wading_is_plain(reach.tally, height, plot.ground, wade)
  }

  reach.best_height(Tables.on(plot, wade))
}

spec fn bags_on(plot: Int, placements: [Placement]) -> Int {
  placements.sum(placed => if placed.plot == plot { placed.bags } else { 0 })
}

spec fn bags_of(batch: Int, placements: [Placement]) -> Int {
  placements.sum(placed => if placed.batch == batch { placed.bags } else { 0 })
}

// The solver's answers aren't proved, so these two check every plan before it's shown.
fn fits_the_plots(placements: [Placement], plots: [Plot]) -> Bool {
  claim result == every at, plot in plots { bags_on(at, placements) <= plot.capacity }

  var used = List.filled(plots.size, 0)
  for done, placed in placements {
    invariant every at, bags in used { bags == bags_on(at, placements[..done]) }

    used[placed.plot] += placed.bags
  }

  for at, plot in plots {
    if used[at] > plot.capacity { return false }
  }

  true
}

fn has_every_bag(placements: [Placement], shortages: [Shortage], batches: [Batch]) -> Bool {
  claim result == every at, batch in batches {
    bags_of(at, placements)
      == if shortages.any(short => short.batch == at) { 0 } else { batch.bags }
  }

  var counted = List.filled(batches.size, 0)
  for done, placed in placements {
    invariant every at, bags in counted { bags == bags_of(at, placements[..done]) }

    counted[placed.batch] += placed.bags
  }

  is_turned_away = turned_away(shortages, batches.size)
  for at, batch in batches {
    due = if is_turned_away[at] { 0 } else { batch.bags }
    if counted[at] != due { return false }
  }

  true
}

// A plot that suits a target, with its tables at this height.
data Option { choice: Choice, height: Height }

spec fn is_suitable(option: Option, farm: Farm, tally: Tally) -> Bool {
  plot = farm.plots.get(option.choice.plot) else return false
  target = farm.targets.get(option.choice.target) else return false
  suits(plot, option.height, target, farm.wade, tally)
}

fn find_options(farm: Farm, tally: Tally) -> List<Option> {
  require tally.minutes > 0
  claim every option in result { is_suitable(option, farm, tally) }

  var options = List<Option>()
  for target_at, target in farm.targets {
    reach = Reach.of(target, tally)
    for plot_at, plot in farm.plots {
      height = height_on(plot, farm.wade, reach) else continue

      // A bag costs its distance from the ideal time submerged, in millionths of all the time.
      cost = u32(1000 * limits.miss(target, tally, height) / tally.minutes)
      options.push(Option { choice: Choice { target: target_at, plot: plot_at, cost }, height })
    }
  }

  options
}
