// Says why no table height meets a target.
import ./farm { Target }
import ./limits { Limit, Tables }
import ./tally { Tally }
import ./units { Height }

pub type Conflict =
  // No height meets this limit, even by itself. `best` is the nearest that any comes.
  | out_of_reach(limit: Limit, best: Int)
  // One limit is only met up to a height, and the other only from a greater one.
  | clash(lower: Limit, up_to: Height, higher: Limit, from: Height)

// Each limit cuts off the heights either above or below some point. So if no height meets them all,
// either one limit or a pair is to blame, and this returns each such limit and pair.
pub fn find(tables: Tables, target: Target, tally: Tally) -> List<Conflict> {
  require tally.minutes > 0

  var found = List<Conflict>()
  var ceilings = List<(Limit, Height)>(), floors = List<(Limit, Height)>()
  for limit in Limit.all {
    if furthest_height(limit, tables, target, tally) is some(height) {
      if limit.wants_lower { ceilings.push((limit, height)) } else { floors.push((limit, height)) }
    } else {
      easiest = if limit.wants_lower { tables.lowest } else { tables.highest }
      found.push(:out_of_reach(limit, limit.achieved(tables.counts(tally, easiest), tally.minutes)))
    }
  }

  for (lower, up_to) in ceilings {
    for (higher, from) in floors {
      if up_to < from { found.push(:clash(lower, up_to, higher, from)) }
    }
  }

  found
}

// The highest height that meets a limit that wants lower tables, or else the lowest that meets it.
fn furthest_height(limit: Limit, tables: Tables, target: Target, tally: Tally) -> Height? {
  require tally.minutes > 0

  var furthest: Height? = none
  for height in tables.lowest..tables.highest + 1 {
    if not limit.is_met(target, tables.counts(tally, height), tally.minutes) { continue }
    if not limit.wants_lower { return height }
    furthest = height
  }

  furthest
}
