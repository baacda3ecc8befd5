// Checks the solver's reasons for turning batches away. A reason is real if the batch and its
// rivals can only use some plots, and need more than those hold. It shares no code with the solver.
import ./admission { Bottleneck, Shortage }
import ./allocation { Problem }
import ./farm { Bags, Batch }

pub spec fn is_turned_away(batch: Int, shortages: [Shortage]) -> Bool {
  shortages.any(short => short.batch == batch)
}

// The rivals were accepted, and the earlier ones leave just the room that's stated, which is too
// little. No plot or rival is named twice.
pub spec fn adds_up(
  short: Shortage,
  bottleneck: Bottleneck,
  shortages: [Shortage],
  batches: [Batch],
  capacities: [Bags],
) -> Bool {
  is_rising(bottleneck.plots, capacities.size)
    and is_rising(bottleneck.batches, batches.size)
    and (every rival in bottleneck.batches { not is_turned_away(rival, shortages) })
    and short.room
      == held(bottleneck.plots, capacities) - needed(bottleneck.batches, short.batch, batches)
    and short.room < bags(short.batch, batches)
}

pub spec fn is_rising(positions: [Size], end: Int) -> Bool {
  every later in 0..positions.size {
    positions[later] < end and every earlier in 0..later { positions[earlier] < positions[later] }
  }
}

pub spec fn held(plots: [Size], capacities: [Bags]) -> Int {
  plots.sum(at => capacities.get(at) else 0)
}

// The bags of the rivals that come before this batch.
pub spec fn needed(rivals: [Size], batch: Int, batches: [Batch]) -> Int {
  rivals.sum(at => if at < batch { bags(at, batches) } else { 0 })
}

pub spec fn bags(batch: Int, batches: [Batch]) -> Int { batches.get(batch)?.bags else 0 }

// All the batch's choices are on these plots.
pub spec fn is_confined(batch: Int, plots: [Size], problem: Problem) -> Bool {
  problem.batches.get(batch) is some(found) and every choice in problem.choices {
    if choice.target == found.target { plots.has(choice.plot) }
  }
}

pub spec fn is_real(
  short: Shortage,
  bottleneck: Bottleneck,
  shortages: [Shortage],
  problem: Problem,
) -> Bool {
  adds_up(short, bottleneck, shortages, problem.batches, problem.capacities)
    and is_confined(short.batch, bottleneck.plots, problem)
    and every rival in bottleneck.batches { is_confined(rival, bottleneck.plots, problem) }
}

pub fn are_real(shortages: [Shortage], bottlenecks: [Bottleneck], problem: Problem) -> Bool {
  claim if result {
    is_rising(shortages.map(short => short.batch), problem.batches.size)
  }

  claim if result {
    every short in shortages {
      bottlenecks.get(short.bottleneck) is some(found) and is_real(short, found, shortages, problem)
    }
  }

  if not rises(shortages.map(short => short.batch), problem.batches.size) { return false }
  if shortages.any(short => short.bottleneck >= bottlenecks.size) { return false }
  is_refused = turned_away(shortages, problem.batches.size)
  for number, bottleneck in bottlenecks {
    invariant every short in shortages {
      if short.bottleneck < number {
        is_real(short, bottlenecks[short.bottleneck], shortages, problem)
      }
    }

    if bottleneck.batches.any(rival => is_refused[rival]) { return false }
    if not explains(number, bottleneck, shortages, problem) { return false }
  }

  true
}

// By batch.
pub fn turned_away(shortages: [Shortage], batch_count: Size) -> List<Bool> {
  claim result.size == batch_count
  claim every at, is_listed in result { is_listed == is_turned_away(at, shortages) }

  var listed = List.filled(batch_count, false)
  for short in shortages { listed[short.batch] = true }

  listed
}

// Checks the shortages that name the bottleneck with this number.
fn explains(number: Size, bottleneck: Bottleneck, shortages: [Shortage], problem: Problem) -> Bool {
  proved require every rival in bottleneck.batches { not is_turned_away(rival, shortages) }
  claim if result {
    every short in shortages {
      if short.bottleneck == number { is_real(short, bottleneck, shortages, problem) }
    }
  }

  Bottleneck { plots, batches: rivals } = bottleneck
  batches = problem.batches
  if not rises(plots, problem.capacities.size) or not rises(rivals, batches.size) { return false }
  has_way_out = ways_out(plots, problem)
  if rivals.any(rival => has_way_out[batches[rival].target]) { return false }

  rooms = rooms_left(bottleneck, problem)
  for short in shortages {
    if short.bottleneck != number { continue }
    batch = batches[short.batch]
    earlier = rivals.partition_point(rival => rival < short.batch)
    if has_way_out[batch.target] or short.room != rooms[earlier] or short.room >= batch.bags {
      return false
    }

    proof only_earlier_count(rivals, earlier, short.batch, batches)
  }

  true
}

proof fn only_earlier_count(rivals: [Size], earlier: Int, batch: Int, batches: [Batch]) {
  require 0 <= earlier <= rivals.size
  require every at, rival in rivals { (rival < batch) == (at < earlier) }
  claim needed(rivals, batch, batches) == rivals[..earlier].sum(at => bags(at, batches))
}

fn rises(positions: [Size], end: Size) -> Bool {
  claim result == is_rising(positions, end)

  for at, position in positions {
    if position >= end or (at > 0 and positions[at - 1] >= position) { return false }
  }

  true
}

// By target: whether a plot other than these suits it.
fn ways_out(plots: [Size], problem: Problem) -> List<Bool> {
  claim every target, has_way_out in result {
    has_way_out
      == problem.choices.any(choice => choice.target == target and not plots.has(choice.plot))
  }

  var is_named = List.filled(problem.capacities.size, false)
  for done, plot in plots {
    invariant every at, named in is_named { named == plots[..done].has(at) }

    is_named[plot] = true
  }

  var found = List.filled(problem.target_count, false)
  for choice in problem.choices {
    if not is_named[choice.plot] { found[choice.target] = true }
  }

  found
}

// The room on the plots after none of the rivals, one of them, and so on.
fn rooms_left(bottleneck: Bottleneck, problem: Problem) -> List<Int> {
  claim result.size == bottleneck.batches.size + 1
  claim every count, room in result {
    room
      == held(bottleneck.plots, problem.capacities)
        - bottleneck.batches[..count].sum(at => bags(at, problem.batches))
  }

  var room = 0
  for done, plot in bottleneck.plots {
    invariant room == held(bottleneck.plots[..done], problem.capacities)

    room += problem.capacities[plot]
  }

  var rooms: List<Int> = [room]
  for done, rival in bottleneck.batches {
    invariant rooms.size == done + 1 and rooms[done] == room

    room -= problem.batches[rival].bags
    rooms.push(room)
  }

  rooms
}
