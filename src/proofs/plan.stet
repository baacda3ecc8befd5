// Why a batch with a real shortage can't fit in any plan.
part of plan

// The solver was offered every plot that suits a target, so what confines a batch there confines it
// on the farm.
proof fn blame_carries_over(
  bottleneck: Bottleneck,
  short: Shortage,
  all: [Shortage],
  problem: Problem,
  options: [Option],
  farm: Farm,
  tally: Tally,
) {
  require shortages.is_real(short, bottleneck, all, problem)
  require problem.batches == farm.batches
  require problem.capacities == farm.plots.map(plot => plot.capacity)
  require problem.choices == options.map(option => option.choice)
  require every target in 0..farm.targets.size {
    every plot in 0..farm.plots.size { is_offered(target, plot, options, farm, tally) }
  }

  claim is_to_blame(bottleneck, short, all, farm, tally)

  prove every placed: Placement {
    if meets_its_limits(placed, farm, tally) {
      problem.choices.any(
        choice => choice.target == farm.batches[placed.batch].target and choice.plot == placed.plot
      )
    }
  } by {
    prove is_offered(farm.batches[placed.batch].target, placed.plot, options, farm, tally)
  }
}

// The plots hold all that the batch and its earlier rivals place, and the rivals place everything.
proof fn no_plan_does_better(
  bottleneck: Bottleneck,
  short: Shortage,
  all: [Shortage],
  farm: Farm,
  tally: Tally,
) {
  require is_to_blame(bottleneck, short, all, farm, tally)
  claim cannot_fit(short, all, farm, tally)

  spec rivals = bottleneck.batches
  spec plots = bottleneck.plots
  prove every other: List<Placement> {
    if is_allowed(other, farm, tally) and keeps_earlier(other, short.batch, all, farm) {
      bags_of(short.batch, other) <= short.room
    }
  } by {
    all_land_there(other, short.batch, rivals, plots, farm.batches.size)
  }
}

spec fn on_plots(plots: [Size], placements: [Placement]) -> Int {
  plots.sum(at => bags_on(at, placements))
}

spec fn of_earlier(rivals: [Size], batch: Int, placements: [Placement]) -> Int {
  rivals.sum(at => if at < batch { bags_of(at, placements) } else { 0 })
}

// Each bag of the batch or of an earlier rival takes a place on one of the plots.
proof fn all_land_there(
  placements: [Placement],
  batch: Int,
  rivals: [Size],
  plots: [Size],
  end: Int,
) {
  require shortages.is_rising(rivals, end)
  require every placed in placements {
    if placed.batch == batch or rivals.has(placed.batch) { plots.has(placed.plot) }
  }

  claim bags_of(batch, placements) + of_earlier(rivals, batch, placements)
    <= on_plots(plots, placements)
  decreases placements.size

  if placements.last() is some(last) {
    spec rest = placements[..placements.size - 1]
    all_land_there(rest, batch, rivals, plots, end)
    one_more_on_plots(plots, rest, last)
  }
}

proof fn one_more_on_plots(plots: [Size], rest: [Placement], last: Placement) {
  claim on_plots(plots, rest + [last])
    >= on_plots(plots, rest) + if plots.has(last.plot) { last.bags } else { 0 }
  decreases plots.size

  if plots.size > 0 { one_more_on_plots(plots[..plots.size - 1], rest, last) }
}
