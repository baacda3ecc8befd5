// Finds the cheapest way to share out the accepted bags, by sending them along the cheapest path to
// a plot with room, again and again. A path may have other targets' bags move out of the way.
//
// There are far fewer targets than plots, so this keeps the best way for each target to displace
// each other, and only searches among the targets. Of equally cheap paths it takes the shortest,
// and then the earliest batch and choices. That gives the very flow that the graph library finds.
import graph { Network }
import ./farm { Bags }

// A plot that suits a target, and the cost of each bag that's put there.
pub data Choice { target: Size, plot: Size, cost: u32 }

// An accepted batch.
pub data Order { target: Size, bags: Bags }

// `find_distances` keeps a bit for each target in a u64, so this can't be raised. Little would be
// gained, since the search takes the square of the number of targets, and the library is then
// faster.
const max_targets = 64

claim max_targets <= 64

// Returns the bags on each choice. The orders have to fit.
pub fn flows(
  orders: [Order],
  capacities: [Bags],
  choices: [Choice],
  target_count: Size,
) -> List<Bags> {
  if target_count > max_targets {
    return library_flows(orders, capacities, choices, target_count)
  }

  var solver = Solver.new(orders, capacities, choices, target_count)
  solver.find_distances()
  while solver.next_sender() is some(target) {
    if solver.send(target) { solver.find_distances() }
  }

  solver.bags
}

// The nodes are the source, the sink, the targets and the plots.
fn library_flows(
  orders: [Order],
  capacities: [Bags],
  choices: [Choice],
  target_count: Size,
) -> List<Bags> {
  (source, sink, first_target, first_plot) = (0, 1, 2, 2 + target_count)
  var edges = choices.map(choice => (first_target + choice.target, first_plot + choice.plot))
  for plot in 0..capacities.size { edges.push((first_plot + plot, sink)) }
  for order in orders { edges.push((source, first_target + order.target)) }

  network =
    Network.from_edges(first_plot + capacities.size, edges) else panic("each edge joins two nodes")
  limits = List.filled(choices.size, u32.max_value())
    + capacities.map(bags => u32(bags))
    + orders.map(order => u32(order.bags))
  var costs = choices.map(choice => choice.cost)
  costs.grow_to(limits.size, 0)
  flow = network.min_cost_flow(source, sink, limits, costs, orders.sum(order => order.bags))
  flow.edge_flows[..choices.size].map(bags => Bags(bags))
}

// A shortest path meets each target at most once.
const max_swaps = max_targets - 1

// A path's length is its cost times this, plus its number of swaps. It has to be more than any such
// number, so that swaps only break ties in cost, and `send` can read them back as the remainder.
const cost_unit = max_swaps + 1

const no_path = 1 << 60

// One target's bags on the choice `enter` take the place of another's on `leave`.
data Swap { length: Int = no_path, enter: Size = 0, leave: Size = 0 }

// What's left of an order, and its place in the list.
data Waiting { number: Size, bags: Bags }

type Solver {
  choices: [Choice],
  room: List<Bags>,           // By plot.
  on_plot: List<List<Size>>,  // The choices.
  bags: List<Bags>,           // By choice.

  // These are by target.
  waiting: List<List<Waiting>>,  // The earliest is last.
  open: List<List<Size>>,        // The choices that may have room, with the cheapest last.
  used: List<List<Size>>,        // The choices that have bags.
  swaps: List<List<Swap>>,       // `swaps[a][b]` is the best in which a makes way for b.
  distances: List<Int>,          // The length of the shortest path to room.

  path: List<Swap> = [],
}

fn Solver.new(
  orders: [Order],
  capacities: [Bags],
  choices: [Choice],
  target_count: Size,
) -> Solver {
  var solver = Solver {
    choices,
    room: copy capacities,
    on_plot: List.filled(capacities.size, List<Size>()),
    bags: List.filled(choices.size, Bags(0)),
    waiting: List.filled(target_count, List<Waiting>()),
    open: List.filled(target_count, List<Size>()),
    used: List.filled(target_count, List<Size>()),
    swaps: List.filled(target_count, List.filled(target_count, Swap {})),
    distances: List.filled(target_count, 0),
  }

  for number, order in reverse orders {
    solver.waiting[order.target].push(Waiting { number, bags: order.bags })
  }

  for at, choice in reverse choices {
    solver.on_plot[choice.plot].push(at)
    solver.open[choice.target].push(at)
  }

  for edit open in solver.open { open.sort_by_int(at => -Int(choices[at].cost)) }

  solver
}

// Dijkstra's search, back from the plots with room. A swap's length can be negative, but no
// distance ever shrinks, so it settles the targets in order of how much theirs have grown.
fn Solver.find_distances(edit self) {
  count = @distances.size
  var found = [no_path; max_targets]
  var unsettled: u64 = 0  // A bit for each target.
  for target in 0..count {
    edit open = @open[target]
    while open.last() is some(at) and @room[@choices[at].plot] == 0 { _ = open.pop() }
    if open.last() is some(at) { found[target] = cost_unit * Int(@choices[at].cost) }
    if @distances[target] < no_path { unsettled |= u64(1) << target }
  }

  while unsettled != 0 {
    var nearest: Size = 0, least_growth = Int.max_value()
    for target in 0..count {
      growth = if (unsettled >> target) & 1 == 1 {
        found[target] - @distances[target]
      } else {
        Int.max_value()
      }

      if growth < least_growth { (nearest, least_growth) = (target, growth) }
    }

    if found[nearest] == no_path { break }
    unsettled &= ~(u64(1) << nearest)
    for target, swap in @swaps[nearest] {
      if swap.length < no_path {
        found[target] = min(found[target], swap.length + found[nearest])
      }
    }
  }

  @distances.copy_from(found[..count])
}

// Of the targets that are nearest to room, the one with the earliest order that's waiting.
fn Solver.next_sender(self) -> Size? {
  var sender: Size? = none, best = (no_path, 0)
  for target, waiting in @waiting {
    order = waiting.last() else continue
    if (@distances[target], Int(order.number)) < best {
      (sender, best) = (target, (@distances[target], Int(order.number)))
    }
  }

  sender
}

// Sends as much of the target's earliest order as its path takes. Returns whether that blocked it.
fn Solver.send(edit self, sender: Size) -> Bool {
  @path.clear()
  var target = sender
  while @distances[target].floor_mod(cost_unit) > 0 {
    swap = @next_swap(target)
    @path.push(swap)
    target = @choices[swap.leave].target
  }

  last = @open[target].last() else panic("a path ends at a plot with room")
  plot = @choices[last].plot
  var capacity = @room[plot]
  for swap in @path { capacity = min(capacity, @bags[swap.leave]) }

  edit order = @waiting[sender].last() else panic("a sender has an order")
  bags = min(capacity, order.bags)
  order.bags -= bags
  if order.bags == 0 { _ = @waiting[sender].pop() }

  @room[plot] -= bags
  @put(last, bags)
  for at in 0..@path.size {
    @put(@path[at].enter, bags)
    @remove(@path[at].leave, bags)
  }

  bags == capacity
}

// The first step on the target's shortest path.
fn Solver.next_swap(self, target: Size) -> Swap {
  var best: Swap? = none
  for rival, swaps in @swaps {
    swap = swaps[target]
    if swap.length + @distances[rival] != @distances[target] { continue }
    if best is some(other) and (other.enter, other.leave) < (swap.enter, swap.leave) { continue }
    best = swap
  }

  best else panic("a distance is that of some path")
}

fn Solver.put(edit self, choice: Size, bags: Bags) {
  if @bags[choice] == 0 {
    @used[@choices[choice].target].push(choice)
    @offer_swaps(choice)
  }

  @bags[choice] += bags
}

fn Solver.remove(edit self, choice: Size, bags: Bags) {
  @bags[choice] -= bags
  if @bags[choice] > 0 { return }

  target = @choices[choice].target
  @used[target].retain(other => other != choice)
  if @swaps[target].any(swap => swap.leave == choice) {
    @swaps[target].fill(Swap {})
    for at in 0..@used[target].size { @offer_swaps(@used[target][at]) }
  }
}

// Lets the other targets that suit this choice's plot displace the bags there.
fn Solver.offer_swaps(edit self, leave: Size) {
  leaving = @choices[leave]
  edit swaps = @swaps[leaving.target]
  for enter in @on_plot[leaving.plot] {
    entering = @choices[enter]
    length = cost_unit * (Int(entering.cost) - Int(leaving.cost)) + 1
    edit best = swaps[entering.target]
    if (length, enter) < (best.length, best.enter) { best = Swap { length, enter, leave } }
  }
}
