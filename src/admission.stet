// Decides which batches fit, by keeping one flow of bags from targets to plots and adding to it.
// Plots that suit the same targets are interchangeable here, so they're merged into one pool.
import ./farm { Bags, Batch }

// Why a batch was turned away. It's stuck on the plots of one of the bottlenecks, where the earlier
// batches leave room for only `room` of its bags.
pub data Shortage { batch: Size, room: Bags, bottleneck: Size }

// Some plots, and all the accepted batches that can only use those. Both are in order.
pub data Bottleneck { plots: List<Size>, batches: List<Size> }

// The shortages are in the order of the batches. Many of them can share a bottleneck.
pub data Verdicts {
  is_accepted: List<Bool>,
  shortages: List<Shortage>,
  bottlenecks: List<Bottleneck>,
}

// Accepts each batch in turn if it fits beside the earlier ones, which may move to make room.
// `suitors` has the targets that each plot suits.
pub fn decide(
  batches: [Batch],
  capacities: [Bags],
  suitors: [List<Size>],
  target_count: Size,
) -> Verdicts {
  var shore = Shore.new(capacities, suitors, target_count)
  var is_accepted = List<Bool>(), shortages = List<Shortage>(), numbers = Map<List<Bool>, Size>()
  for at, batch in batches {
    room = shore.add(batch.target, batch.bags)
    is_accepted.push(room == batch.bags)
    if room < batch.bags {
      next_number = numbers.size
      bottleneck = numbers.get_or_insert(shore.is_reached, next_number)
      shortages.push(Shortage { batch: at, room, bottleneck })
      shore.remove(batch.target, room)
    }
  }

  bottlenecks = numbers.map((is_stuck, _) => {
    var found = Bottleneck { plots: [], batches: [] }
    for plot, targets in suitors {
      if targets.any(target => is_stuck[target]) { found.plots.push(plot) }
    }

    for at, batch in batches {
      if is_accepted[at] and is_stuck[batch.target] { found.batches.push(at) }
    }

    found
  })

  Verdicts { is_accepted, shortages, bottlenecks }
}

// A target's bags in a pool that suits it.
data Link { target: Size, pool: Size, bags: Size = 0 }

data Pool { room: Size, links: List<Size> }

// A way for a target to make room: its bags on the link `leave` give way to those on `enter`.
data Swap { enter: Size, leave: Size }

type Shore {
  links: List<Link> = [],
  pools: List<Pool> = [],
  links_of_target: List<List<Size>>,

  // What the latest search came to, and how.
  is_reached: List<Bool>,
  is_pool_reached: List<Bool> = [],
  swaps: List<Swap>,
  queue: List<Size> = [],
}

fn Shore.new(capacities: [Bags], suitors: [List<Size>], target_count: Size) -> Shore {
  var rooms = Map<List<Size>, Size>()
  for plot, targets in suitors { rooms.get_or_insert(targets, 0) += capacities[plot] }

  var shore = Shore {
    links_of_target: List.filled(target_count, List<Size>()),
    is_reached: List.filled(target_count, false),
    is_pool_reached: List.filled(rooms.size, false),
    swaps: List.filled(target_count, Swap { enter: 0, leave: 0 }),
  }

  for targets, room in rooms {
    var pool = Pool { room, links: [] }
    for target in targets {
      pool.links.push(shore.links.size)
      shore.links_of_target[target].push(shore.links.size)
      shore.links.push(Link { target, pool: shore.pools.size })
    }

    shore.pools.push(pool)
  }

  shore
}

// Adds as many of the bags as fit, and returns how many that is. If it's not all of them, the last
// search found no room, so `is_reached` has the targets whose plots are all full.
fn Shore.add(edit self, target: Size, bags: Bags) -> Bags {
  var added: Size = 0
  while added < bags {
    more = @search(target, bags - added)
    if more == 0 { break }
    added += more
  }

  added
}

// Searches breadth first for pools with room, and sends each one what it can. Returns the total.
fn Shore.search(edit self, start: Size, wanted: Size) -> Size {
  @is_reached.fill(false)
  @is_pool_reached.fill(false)
  @queue.clear()
  @is_reached[start] = true
  @queue.push(start)

  var sent: Size = 0, next: Size = 0
  while next < @queue.size {
    target = @queue[next]
    next += 1
    for nth in 0..@links_of_target[target].size {
      enter = @links_of_target[target][nth]
      pool = @links[enter].pool
      if @pools[pool].room > 0 { sent += @send(start, enter, wanted - sent) }
      if sent == wanted { return sent }
    }

    for enter in @links_of_target[target] {
      pool = @links[enter].pool
      if replace(edit @is_pool_reached[pool], true) { continue }
      for leave in @pools[pool].links {
        rival = @links[leave].target
        if @is_reached[rival] or @links[leave].bags == 0 { continue }
        @is_reached[rival] = true
        @swaps[rival] = Swap { enter, leave }
        @queue.push(rival)
      }
    }
  }

  sent
}

// Moves bags along the swaps that lead from `start` to the link `last`, and returns how many.
fn Shore.send(edit self, start: Size, last: Size, wanted: Size) -> Size {
  pool = @links[last].pool
  var bags = min(wanted, @pools[pool].room), target = @links[last].target
  while target != start {
    bags = min(bags, @links[@swaps[target].leave].bags)
    target = @links[@swaps[target].enter].target
  }

  @pools[pool].room -= bags
  @links[last].bags += bags
  target = @links[last].target
  while target != start {
    Swap { enter, leave } = @swaps[target]
    @links[leave].bags -= bags
    @links[enter].bags += bags
    target = @links[enter].target
  }

  bags
}

fn Shore.remove(edit self, target: Size, bags: Size) {
  var left = bags
  for at in @links_of_target[target] {
    taken = min(left, @links[at].bags)
    @links[at].bags -= taken
    @pools[@links[at].pool].room += taken
    left -= taken
  }
}
