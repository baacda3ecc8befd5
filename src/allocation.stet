// Shares the plots' room between batches, as a flow of bags from targets to the plots that suit
// them.
import ./admission { Bottleneck, Shortage }
import ./cheapest { Choice, Order }
import ./farm { Bags, Batch }
import ./shortages

// Some of a batch's bags, on the plot of one of the choices.
pub data Lot { batch: Size, choice: Size, bags: Bags }

// The lots and the shortages are in the order of the batches.
pub data Allocation { lots: List<Lot>, shortages: List<Shortage>, bottlenecks: List<Bottleneck> }

pub data Problem { batches: [Batch], capacities: [Bags], choices: [Choice], target_count: Size }

// Accepts each batch in turn if it fits beside the earlier ones, which may move to make room. Then
// it places those at the least total cost.
pub fn allocate(problem: Problem) -> Allocation {
  claim every lot in result.lots { problem.allows(lot) }
  claim shortages.is_rising(result.shortages.map(short => short.batch), problem.batches.size)
  claim every short in result.shortages {
    result.bottlenecks.get(short.bottleneck) is some(found)
      and shortages.is_real(short, found, result.shortages, problem)
  }

  var suitors = List.filled(problem.capacities.size, List<Size>())
  for choice in problem.choices { suitors[choice.plot].push(choice.target) }

  verdicts = admission.decide(problem.batches, problem.capacities, suitors, problem.target_count)
  if not shortages.are_real(verdicts.shortages, verdicts.bottlenecks, problem) {
    panic("the solver turned a batch away without a real reason")
  }

  var orders = List<Order>()
  for at, batch in problem.batches {
    if verdicts.is_accepted[at] {
      orders.push(Order { target: batch.target, bags: batch.bags })
    }
  }

  flows = cheapest.flows(orders, problem.capacities, problem.choices, problem.target_count)
  Allocation {
    lots: problem.deal(verdicts.is_accepted, flows),
    shortages: verdicts.shortages,
    bottlenecks: verdicts.bottlenecks,
  }
}

// The lot is on a plot that suits its batch's target.
pub spec fn Problem.allows(self, lot: Lot) -> Bool {
  batch = @batches.get(lot.batch) else return false
  @is_for(lot.choice, batch.target)
}

pub spec fn Problem.is_for(self, choice: Int, target: Int) -> Bool {
  @choices.get(choice) is some(found) and found.target == target
}

// Divides each target's flow between its batches. The earlier ones get the cheaper plots.
fn Problem.deal(self, is_accepted: [Bool], flows: [Bags]) -> List<Lot> {
  claim every lot in result { @allows(lot) }

  var places = @places(flows), lots = List<Lot>()
  for at, batch in @batches {
    invariant @are_by_target(places) and every lot in lots { @allows(lot) }

    var left = if is_accepted[at] { Int(batch.bags) } else { 0 }
    while left > 0 {
      (choice, room) = places[batch.target].pop() else panic("what flows into a target flows out")
      bags = min(left, room)
      lots.push(Lot { batch: at, choice, bags })
      left -= bags
      if bags < room { places[batch.target].push((choice, room - bags)) }
    }
  }

  lots
}

// Where each target's bags flow, as a choice and its bags, with the cheapest last.
fn Problem.places(self, flows: [Bags]) -> List<List<(Size, Bags)>> {
  claim @are_by_target(result)

  var places = List.filled(@target_count, List<(Size, Bags)>())
  for at, choice in reverse @choices {
    if flows[at] > 0 { places[choice.target].push((at, flows[at])) }
  }

  for target in 0..places.size {
    places[target].sort_by(place => -Int(@choices[place.0].cost))
  }

  places
}

spec fn Problem.are_by_target(self, places: [List<(Size, Bags)>]) -> Bool {
  every target, list in places {
    every place in list { @is_for(place.0, target) }
  }
}
