import ./farm { Bags, Farm, Plot, Share, Target }
import ./fixtures { batch, even_tide, no_limits }
import ./units { Height, LegStep, Percent }

fn plot(ground: Height, capacity: Bags, step: LegStep = 1) -> Plot {
  Plot { name: "", ground, on_min_legs: ground + 40, on_max_legs: ground + 80, step, capacity }
}

test "young oysters go low to feed, and old ones high to harden" {
  farm = Farm {
    plots: [plot(600, 100), plot(200, 50), plot(300, 100)],
    targets: [
      Target { ..no_limits, min_submerged: 60, ideal_submerged: 75 },
      Target { ..no_limits, ideal_submerged: 35, max_submerged: 40 },
    ],
    batches: [batch(0, 80), batch(1, 100)],
    wade: 80,
  }

  expect make(farm, even_tide()) == Plan {
    placements: [
      Placement { batch: 0, plot: 1, height: 250, bags: 50 },
      Placement { batch: 0, plot: 2, height: 340, bags: 30 },
      Placement { batch: 1, plot: 0, height: 650, bags: 100 },
    ],
    shortages: [],
    bottlenecks: [],
  }
}

type Tenth = Int where 0 <= it <= 9
type Plots = List<(Tenth, Tenth)> where it.size <= 6
type Orders = List<(Bool, Tenth)> where it.size <= 6

// On the even tide, a table at h cm is submerged for 1,000 - h minutes of 1,000.
fn is_good(site: Plot, height: Height, target: Target, wade: Int) -> Bool {
  target.min_submerged.units <= 1000 - height <= target.max_submerged.units
    and 525_960 * height <= 1000 * target.max_hot
    and 525_960 * min(height, site.ground + wade) >= 1000 * target.min_work
}

fn notches(site: Plot) -> List<Height> {
  var heights = List<Height>()
  for height in site.on_min_legs..=site.on_max_legs by site.step { heights.push(height) }
  heights
}

// The room on the plots that suit any of these targets.
fn room_for(targets: [Target], farm: Farm) -> Int {
  var room = 0
  for site in farm.plots {
    if notches(site)
        .any(height => targets.any(target => is_good(site, height, target, farm.wade))) {
      room += site.capacity
    }
  }

  room
}

fn target_of(tenths: [Tenth; 4]) -> Target {
  Target {
    ..no_limits,
    min_submerged: Share(Percent.units(50 * tenths[0])),
    max_submerged: Share(Percent.units(1000 - 50 * tenths[1])),
    max_hot: 525_960 - 30_000 * tenths[2],
    min_work: 30_000 * tenths[3],
  }
}

test "any plan keeps within every limit and every plot, and loses or refuses no bag that fits" (
  plots: Plots,
  orders: Orders,
  young: [Tenth; 4],
  old_stock: [Tenth; 4],
  wade: Tenth,
  step: LegStep,
) {
  farm = Farm {
    plots: plots.map(((ground, room)) => plot(100 * ground, 2 * room, step)),
    targets: [target_of(young), target_of(old_stock)],
    batches: orders.map(((is_old, extra)) => batch(Int(is_old), 1 + extra)),
    wade: 10 * wade,
  }

  plan = make(farm, even_tide())
  for placed in plan.placements {
    site = farm.plots[placed.plot]
    target = farm.targets[farm.batches[placed.batch].target]
    expect notches(site).has(placed.height)
    expect target.min_submerged.units <= 1000 - placed.height <= target.max_submerged.units
    expect 525_960 * placed.height <= 1000 * target.max_hot
    expect 525_960 * min(placed.height, site.ground + farm.wade) >= 1000 * target.min_work
  }

  for at, site in farm.plots {
    expect plan.placements.filter(each => each.plot == at).sum(each => each.bags) <= site.capacity
  }

  for at, order in farm.batches {
    placed = plan.placements.filter(each => each.batch == at).sum(each => each.bags)
    expect placed == if plan.shortages.any(each => each.batch == at) { 0 } else { order.bags }
  }

  // With two targets, bags fit just when each target's do, and both together do.
  var accepted = [0, 0]
  for at, order in farm.batches {
    room = min(
      room_for([farm.targets[order.target]], farm) - accepted[order.target],
      room_for(farm.targets, farm) - accepted.sum(),
    )
    expect plan.shortages.first_where(each => each.batch == at)?.room
      == if room < order.bags { room } else { none }
    if room >= order.bags { accepted[order.target] += order.bags }
  }
}
