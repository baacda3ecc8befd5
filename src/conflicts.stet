// Says why no table height meets a target.
import ./farm { Target }
import ./limits { Limit, Reach, Tables }
import ./tally { Tally }
import ./units { Height }

pub type Conflict =
  // No height meets this limit, even by itself. `best` is the nearest that any comes.
  | out_of_reach(limit: Limit, best: Int)
  // One limit is only met up to a height, and the other only from a greater one.
  | clash(lower: Limit, up_to: Height, higher: Limit, from: Height)

// Each limit cuts off the heights either above or below some point. So if no height meets them all,
// either one limit or a pair is to blame, and this returns each such limit and pair.
pub fn find(tables: Tables, reach: Reach) -> List<Conflict> {
  claim every conflict in result { is_real(conflict, tables, reach.target, reach.tally) }

  target = reach.target
  tally = reach.tally
  var found = List<Conflict>()
  var ceilings = List<(Limit, Height)>(), floors = List<(Limit, Height)>()
  for limit in Limit.all {
    invariant every conflict in found { is_real(conflict, tables, target, tally) }
    invariant every end in ceilings { needs(end.0, tables.lowest, end.1, tables, target, tally) }
    invariant every end in floors { needs(end.0, end.1, tables.highest, tables, target, tally) }

    if reach.furthest(limit, tables) is some(height) {
      if limit.wants_lower { ceilings.push((limit, height)) } else { floors.push((limit, height)) }
    } else {
      easiest = if limit.wants_lower { tables.lowest } else { tables.highest }
      found.push(:out_of_reach(limit, limit.achieved(tables.counts(tally, easiest), tally.minutes)))
    }
  }

  for (lower, up_to) in ceilings {
    invariant every conflict in found { is_real(conflict, tables, target, tally) }

    for (higher, from) in floors {
      invariant every conflict in found { is_real(conflict, tables, target, tally) }

      if up_to < from { found.push(:clash(lower, up_to, higher, from)) }
    }
  }

  found
}

spec fn is_real(conflict: Conflict, tables: Tables, target: Target, tally: Tally) -> Bool {
  match conflict {
    :out_of_reach(limit, _) => every height: Height {
      not meets(limit, height, tables, target, tally)
    }
    :clash(lower, up_to, higher, from) => {
      up_to < from
        and needs(lower, tables.lowest, up_to, tables, target, tally)
        and needs(higher, from, tables.highest, tables, target, tally)
    }
  }
}

// The tables can be set to this height, and it meets this limit.
spec fn meets(limit: Limit, height: Height, tables: Tables, target: Target, tally: Tally) -> Bool {
  tables.lowest <= height <= tables.highest
    and limit.holds(target, tables.counts(tally, height), tally.minutes)
}

// Only heights from `low` to `high` meet the limit.
spec fn needs(
  limit: Limit,
  low: Int,
  high: Int,
  tables: Tables,
  target: Target,
  tally: Tally,
) -> Bool {
  every height: Height {
    if meets(limit, height, tables, target, tally) { low <= height <= high }
  }
}
