// Shares the plots' room between batches, as a flow of bags from targets to the plots that suit
// them.
import graph { Flow, Network }
import ./admission { Bottleneck, Shortage }
import ./farm { Bags, Batch }

// A plot that suits a target, and the cost of each bag that's put there.
pub data Choice { target: Size, plot: Size, cost: u32 }

// Some of a batch's bags, on the plot of one of the choices.
pub data Lot { batch: Size, choice: Size, bags: Bags }

// The lots and the shortages are in the order of the batches.
pub data Allocation { lots: List<Lot>, shortages: List<Shortage>, bottlenecks: List<Bottleneck> }

pub data Problem { batches: [Batch], capacities: [Bags], choices: [Choice], target_count: Size }

// Accepts each batch in turn if it fits beside the earlier ones, which may move to make room. Then
// it places those at the least total cost.
pub fn allocate(problem: Problem) -> Allocation {
  claim every lot in result.lots { problem.allows(lot) }

  var suitors = List.filled(problem.capacities.size, List<Size>())
  for choice in problem.choices { suitors[choice.plot].push(choice.target) }

  verdicts = admission.decide(problem.batches, problem.capacities, suitors, problem.target_count)
  var limits = problem.edge_limits(), accepted = 0
  for at, batch in problem.batches {
    if not verdicts.is_accepted[at] { continue }
    limits[problem.batch_edge(at)] = u32(batch.bags)
    accepted += batch.bags
  }

  var costs = problem.choices.map(choice => choice.cost)
  costs.grow_to(limits.size, 0)
  cheapest = problem.network().min_cost_flow(source, sink, limits, costs, accepted)
  Allocation {
    lots: problem.deal(cheapest),
    shortages: verdicts.shortages,
    bottlenecks: verdicts.bottlenecks,
  }
}

// The lot is on a plot that suits its batch's target.
pub spec fn Problem.allows(self, lot: Lot) -> Bool {
  batch = @batches.get(lot.batch) else return false
  @is_for(lot.choice, batch.target)
}

pub spec fn Problem.is_for(self, choice: Int, target: Int) -> Bool {
  @choices.get(choice) is some(found) and found.target == target
}

// The nodes are the source, the sink, the targets and the plots.
const source = 0
const sink = 1

fn target_node(target: Size) -> Int { 2 + target }
fn Problem.plot_node(self, plot: Size) -> Int { 2 + @target_count + plot }

// The edges are the choices, the plots' ways to the sink, and the batches' ways from the source.
fn Problem.batch_edge(self, batch: Size) -> Int { @choices.size + @capacities.size + batch }

fn Problem.network(self) -> Network {
  var edges = @choices.map(choice => (target_node(choice.target), @plot_node(choice.plot)))
  for plot in 0..@capacities.size { edges.push((@plot_node(plot), sink)) }
  for batch in @batches { edges.push((source, target_node(batch.target))) }
  Network.from_edges(@plot_node(@capacities.size), edges) else panic("each edge joins two nodes")
}

// A choice is never full. No batch is accepted yet.
fn Problem.edge_limits(self) -> List<u32> {
  List.filled(@choices.size, u32.max_value())
    + @capacities.map(bags => u32(bags))
    + List.filled(@batches.size, u32(0))
}

// Divides each target's flow between its batches. The earlier ones get the cheaper plots.
fn Problem.deal(self, flow: Flow) -> List<Lot> {
  claim every lot in result { @allows(lot) }

  var places = @places(flow), lots = List<Lot>()
  for at, batch in @batches {
    invariant @are_by_target(places) and every lot in lots { @allows(lot) }

    var left = Int(flow.edge_flows[@batch_edge(at)])
    while left > 0 {
      (choice, room) = places[batch.target].pop() else panic("what flows into a target flows out")
      bags = min(left, room)
      lots.push(Lot { batch: at, choice, bags })
      left -= bags
      if bags < room { places[batch.target].push((choice, room - bags)) }
    }
  }

  lots
}

// Where each target's bags flow, as a choice and its bags, with the cheapest last.
fn Problem.places(self, flow: Flow) -> List<List<(Size, Bags)>> {
  claim @are_by_target(result)

  var places = List.filled(@target_count, List<(Size, Bags)>())
  for at, choice in reverse @choices {
    if flow.edge_flows[at] > 0 { places[choice.target].push((at, flow.edge_flows[at])) }
  }

  for target in 0..places.size {
    places[target].sort_by(place => -Int(@choices[place.0].cost))
  }

  places
}

spec fn Problem.are_by_target(self, places: [List<(Size, Bags)>]) -> Bool {
  every target, list in places {
    every place in list { @is_for(place.0, target) }
  }
}
