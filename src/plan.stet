// Assigns batches to plots and table heights.
import ./allocation { Choice, Problem, Shortage }
import ./farm { Bags, Farm }
import ./limits { Tables }
import ./tally { Tally }
import ./units { Height }

// `batch` and `plot` are positions in the farm's lists.
pub data Placement { batch: Size, plot: Size, height: Height, bags: Bags }

pub data Plan { placements: List<Placement>, shortages: List<Shortage> }

pub fn make(farm: Farm, tally: Tally) -> Plan {
  require tally.minutes > 0

  options = find_options(farm, tally)
  allocated = allocation.allocate(Problem {
    batches: farm.batches,
    capacities: farm.plots.map(plot => plot.capacity),
    choices: options.map(option => option.choice),
    target_count: farm.targets.size,
  })

  var placements = List<Placement>()
  for lot in allocated.lots {
    option = options[lot.choice]
    placements.push(Placement {
      batch: lot.batch,
      plot: option.choice.plot,
      height: option.height,
      bags: lot.bags,
    })
  }

  Plan { placements, shortages: allocated.shortages }
}

// A plot that suits a target, with its tables at this height.
data Option { choice: Choice, height: Height }

fn find_options(farm: Farm, tally: Tally) -> List<Option> {
  require tally.minutes > 0

  var options = List<Option>()
  for target_at, target in farm.targets {
    for plot_at, plot in farm.plots {
      height = limits.best_height(Tables.on(plot, farm.wade), target, tally) else continue

      // A bag costs its distance from the ideal time submerged, in millionths of all the time.
      cost = u32(1000 * limits.miss(target, tally, height) / tally.minutes)
      options.push(Option { choice: Choice { target: target_at, plot: plot_at, cost }, height })
    }
  }

  options
}
