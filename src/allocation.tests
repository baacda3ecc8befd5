import ./farm { Bags, Batch }

fn batch(target: Size, bags: Bags) -> Batch { Batch { name: "", age_months: 0, bags, target } }
fn choice(target: Size, plot: Size, cost: u32) -> Choice { Choice { target, plot, cost } }

fn solve(batches: [Batch], capacities: [Bags], choices: [Choice]) -> Allocation {
  allocate(Problem { batches, capacities, choices, target_count: 3 })
}

test "an earlier batch moves to make room for a fussier one" {
  choices = [choice(0, 0, 0), choice(0, 1, 9), choice(1, 0, 0)]
  expect solve([batch(0, 10), batch(1, 6)], [10, 10], choices).lots == [
    Lot { batch: 0, choice: 0, bags: 4 },
    Lot { batch: 0, choice: 1, bags: 6 },
    Lot { batch: 1, choice: 2, bags: 6 },
  ]
}

test "of two batches with one target, the earlier gets the better plot" {
  expect solve([batch(0, 5), batch(0, 5)], [5, 5], [choice(0, 0, 7), choice(0, 1, 2)]).lots
    == [Lot { batch: 0, choice: 1, bags: 5 }, Lot { batch: 1, choice: 0, bags: 5 }]
}

test "a batch that doesn't fit takes no room from a later one" {
  expect solve([batch(0, 6), batch(0, 5), batch(0, 4)], [10], [choice(0, 0, 0)]) == Allocation {
    lots: [Lot { batch: 0, choice: 0, bags: 6 }, Lot { batch: 2, choice: 0, bags: 4 }],
    shortages: [Shortage { batch: 1, room: 4, plots: [0], rivals: [0] }],
  }
}

test "a shortage follows a chain of batches, and leaves out the bystanders" {
  choices = [choice(0, 0, 0), choice(0, 1, 0), choice(1, 1, 0), choice(2, 0, 0), choice(2, 2, 0)]
  expect solve([batch(0, 8), batch(2, 5), batch(1, 3)], [5, 5, 9], choices).shortages
    == [Shortage { batch: 2, room: 2, plots: [0, 1], rivals: [0] }]
}

test "the bags of one target can add up to more than 32 bits" {
  most: Bags = 1_000_000_000
  choices = List.filled_by(5, plot => choice(0, plot, u32.max_value()))
  result = solve(List.filled(6, batch(0, most)), List.filled(5, most), choices)
  expect result.lots.map(lot => lot.bags) == List.filled(5, most)
  expect result.shortages.map(shortage => (shortage.batch, shortage.room)) == [(5, 0)]
}

// Tries every plot for every bag, where `bags` has each one's target. Returns the least cost.
fn plain_cost(bags: [Size], room: [Bags], choices: [Choice]) -> Int? {
  target = bags.first() else return 0
  var costs = List<Int>()
  for option in choices {
    if option.target != target or room[option.plot] == 0 { continue }
    var left = copy room
    left[option.plot] -= 1
    if plain_cost(bags[1..], left, choices) is some(rest) { costs.push(rest + option.cost) }
  }

  costs.min()
}

type Few = Int where 0 <= it <= 2
type Orders = List<(Few, Few)> where it.size <= 5

test "it agrees with trying every way to place the bags" (
  orders: Orders,
  sizes: [Few; 3],
  prices: [Few?; 9],
) {
  batches = orders.map(((target, extra)) => batch(target, 1 + extra))
  capacities = List.filled_by(3, plot => Bags(sizes[plot] + plot % 2))
  var choices = List<Choice>()
  for at, price in prices {
    if price is some(cost) { choices.push(choice(at / 3, at % 3, u32(cost))) }
  }

  result = solve(batches, capacities, choices)
  var accepted = List<Size>()
  for at, order in batches {
    lots = result.lots.filter(lot => lot.batch == at)
    shortage = result.shortages.first_where(each => each.batch == at)
    fits = plain_cost(accepted + List.filled(order.bags, order.target), capacities, choices) != none
    expect (shortage is none) == fits
    expect lots.sum(lot => lot.bags) == if fits { order.bags } else { 0 }
    expect lots.all(lot => choices[lot.choice].target == order.target)
    if fits { accepted.append(List.filled(order.bags, order.target)) }

    if shortage is some(why) {
      expect plain_cost(accepted + List.filled(why.room, order.target), capacities, choices) != none
      expect why.plots.sum(plot => capacities[plot])
        == why.rivals.sum(rival => batches[rival].bags) + why.room
      for stuck in why.rivals + [at] {
        expect choices.all(each => each.target != batches[stuck].target or why.plots.has(each.plot))
      }
    }
  }

  for plot, capacity in capacities {
    expect result.lots.filter(lot => choices[lot.choice].plot == plot).sum(lot => lot.bags)
      <= capacity
  }

  expect result.lots.sum(lot => lot.bags * choices[lot.choice].cost)
    == plain_cost(accepted, capacities, choices)
}
