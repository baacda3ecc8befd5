import graph { Network }
import random
import ./farm { Bags, Batch }
import ./fixtures { batch }

fn choice(target: Size, plot: Size, cost: u32) -> Choice { Choice { target, plot, cost } }

// A shortage with its own plots and rivals, as the farmer is shown it.
data Blame { batch: Size, room: Bags, plots: List<Size>, rivals: List<Size> }

data Solution { lots: List<Lot>, shortages: List<Blame> }

fn solution(problem: Problem) -> Solution {
  allocated = allocate(problem)
  shortages = allocated.shortages.map(short => {
    bottleneck = allocated.bottlenecks[short.bottleneck]
    rivals = bottleneck.batches.filter(at => at < short.batch)
    Blame { batch: short.batch, room: short.room, plots: bottleneck.plots, rivals }
  })

  Solution { lots: allocated.lots, shortages }
}

fn solve(batches: [Batch], capacities: [Bags], choices: [Choice]) -> Solution {
  solution(Problem { batches, capacities, choices, target_count: 3 })
}

test "an earlier batch moves to make room for a fussier one" {
  choices = [choice(0, 0, 0), choice(0, 1, 9), choice(1, 0, 0)]
  expect solve([batch(0, 10), batch(1, 6)], [10, 10], choices).lots == [
    Lot { batch: 0, choice: 0, bags: 4 },
    Lot { batch: 0, choice: 1, bags: 6 },
    Lot { batch: 1, choice: 2, bags: 6 },
  ]
}

test "of two batches with one target, the earlier gets the better plot" {
  expect solve([batch(0, 5), batch(0, 5)], [5, 5], [choice(0, 0, 7), choice(0, 1, 2)]).lots
    == [Lot { batch: 0, choice: 1, bags: 5 }, Lot { batch: 1, choice: 0, bags: 5 }]
}

test "a batch that doesn't fit takes no room from a later one" {
  expect solve([batch(0, 6), batch(0, 5), batch(0, 4)], [10], [choice(0, 0, 0)]) == Solution {
    lots: [Lot { batch: 0, choice: 0, bags: 6 }, Lot { batch: 2, choice: 0, bags: 4 }],
    shortages: [Blame { batch: 1, room: 4, plots: [0], rivals: [0] }],
  }
}

test "a shortage follows a chain of batches, and leaves out the bystanders" {
  choices = [choice(0, 0, 0), choice(0, 1, 0), choice(1, 1, 0), choice(2, 0, 0), choice(2, 2, 0)]
  expect solve([batch(0, 8), batch(2, 5), batch(1, 3)], [5, 5, 9], choices).shortages
    == [Blame { batch: 2, room: 2, plots: [0, 1], rivals: [0] }]
}

test "the bags of one target can add up to more than 32 bits" {
  most: Bags = 1_000_000_000
  choices = List.filled_by(5, plot => choice(0, plot, u32.max_value()))
  result = solve(List.filled(6, batch(0, most)), List.filled(5, most), choices)
  expect result.lots.map(lot => lot.bags) == List.filled(5, most)
  expect result.shortages.map(shortage => (shortage.batch, shortage.room)) == [(5, 0)]
}

// Tries every plot for every bag, where `bags` has each one's target. Returns the least cost.
fn plain_cost(bags: [Size], room: [Bags], choices: [Choice]) -> Int? {
  target = bags.first() else return 0
  var costs = List<Int>()
  for option in choices {
    if option.target != target or room[option.plot] == 0 { continue }
    var left = copy room
    left[option.plot] -= 1
    if plain_cost(bags[1..], left, choices) is some(rest) { costs.push(rest + option.cost) }
  }

  costs.min()
}

type Few = Int where 0 <= it <= 2
type Orders = List<(Few, Few)> where it.size <= 5

test "it agrees with trying every way to place the bags" (
  orders: Orders,
  sizes: [Few; 3],
  prices: [Few?; 9],
) {
  batches = orders.map(((target, extra)) => batch(target, 1 + extra))
  capacities = List.filled_by(3, plot => Bags(sizes[plot] + plot % 2))
  var choices = List<Choice>()
  for at, price in prices {
    if price is some(cost) { choices.push(choice(at / 3, at % 3, u32(cost))) }
  }

  result = solve(batches, capacities, choices)
  var accepted = List<Size>()
  for at, order in batches {
    lots = result.lots.filter(lot => lot.batch == at)
    shortage = result.shortages.first_where(each => each.batch == at)
    fits = plain_cost(accepted + List.filled(order.bags, order.target), capacities, choices) != none
    expect (shortage is none) == fits
    expect lots.sum(lot => lot.bags) == if fits { order.bags } else { 0 }
    expect lots.all(lot => choices[lot.choice].target == order.target)
    if fits { accepted.append(List.filled(order.bags, order.target)) }

    if shortage is some(why) {
      expect plain_cost(accepted + List.filled(why.room, order.target), capacities, choices) != none
      expect why.plots.sum(plot => capacities[plot])
        == why.rivals.sum(rival => batches[rival].bags) + why.room
      for stuck in why.rivals + [at] {
        expect choices.all(each => each.target != batches[stuck].target or why.plots.has(each.plot))
      }
    }
  }

  for plot, capacity in capacities {
    expect result.lots.filter(lot => choices[lot.choice].plot == plot).sum(lot => lot.bags)
      <= capacity
  }

  expect result.lots.sum(lot => lot.bags * choices[lot.choice].cost)
    == plain_cost(accepted, capacities, choices)
}

// The plain version finds a whole maximum flow for each batch, and blames its minimum cut. The
// nodes are the source, the sink, the targets and the plots.
fn plain_solution(problem: Problem) -> Solution {
  Problem { batches, capacities, choices, target_count } = problem
  first_plot = 2 + target_count
  var edges = choices.map(each => (2 + Int(each.target), first_plot + each.plot))
  for plot in 0..capacities.size { edges.push((first_plot + plot, 1)) }
  for order in batches { edges.push((0, 2 + order.target)) }
  network = Network.from_edges(first_plot + capacities.size, edges) else panic("it's a network")

  var limits = List.filled(choices.size, u32.max_value()) + capacities.map(bags => u32(bags))
  first_batch = limits.size
  limits.grow_by(batches.size, 0)
  var shortages = List<Blame>(), accepted = 0
  for at, order in batches {
    limits[first_batch + at] = u32(order.bags)
    flow = network.max_flow(0, 1, limits)
    if flow.total == accepted + order.bags {
      accepted = flow.total
      continue
    }

    limits[first_batch + at] = 0
    shortages.push(Blame {
      batch: at,
      room: flow.total - accepted,
      plots: positions(capacities.size).filter(plot => flow.is_source_side[first_plot + plot]),
      rivals: positions(at).filter(other => {
        limits[first_batch + other] > 0 and flow.is_source_side[2 + batches[other].target]
      }),
    })
  }

  var costs = choices.map(each => each.cost)
  costs.grow_to(limits.size, 0)
  flows = network.min_cost_flow(0, 1, limits, costs, accepted).edge_flows.map(bags => Bags(bags))
  Solution { lots: problem.deal(limits[first_batch..].map(bags => bags > 0), flows), shortages }
}

fn positions(count: Size) -> List<Size> { List.filled_by(count, at => Size(at)) }

// There are few prices, so most farms have many plans that are equally good.
test "it gives the plain version's very plan and reasons, on larger farms" (seed: u64) {
  var rng = random.new(seed)
  target_count = if rng.below(8) == 0 { 63 + rng.below(4) } else { 1 + rng.below(8) }
  capacities = List.filled_by(1 + rng.below(25), _ => Bags(rng.below(30)))
  largest = 1 + rng.below(25)
  batches =
    List.filled_by(rng.below(50), _ => batch(rng.below(target_count), 1 + rng.below(largest)))
  (odds, prices) = (1 + rng.below(4), 1 + rng.below(6))
  var choices = List<Choice>()
  for target in 0..target_count {
    for plot in 0..capacities.size {
      if rng.below(odds) == 0 { choices.push(choice(target, plot, u32(rng.below(prices)))) }
    }
  }

  problem = Problem { batches, capacities, choices, target_count }
  expect solution(problem) == plain_solution(problem)
}
