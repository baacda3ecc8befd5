// Says why no table height meets a target.
part proofs/conflicts

import ./farm { Target }
import ./limits { Limit }
import ./notches { Notches }
import ./search { Reach }
import ./tally { Tally }
import ./units { Height }

pub type Conflict =
  // No height meets this limit, even by itself. `best` is the nearest that any comes, or none
  // if no height gets a visit.
  | out_of_reach(limit: Limit, best: Int?)
  // One limit is only met up to a notch, and the other only from a higher one.
  | clash(lower: Limit, up_to: Height, higher: Limit, from: Height)

// Each limit cuts off the heights either above or below some point. So if no height meets them all,
// either one limit or a pair is to blame, and this returns each such limit and pair.
pub fn find(notches: Notches, reach: Reach) -> List<Conflict> {
  claim every conflict in result { is_real(conflict, notches, reach.target, reach.tally) }

  // A plot is never ruled out without a reason, nor blamed if it suits.
  claim result.is_empty()
    == any height: Height { search.fits(notches, reach.target, reach.tally, height) }

  // Nothing that's to blame is left out.
  claim every limit: Limit {
    if reach.furthest(limit, notches) is none { blames(result, limit) }
  }

  claim every lower: Limit {
    every higher: Limit {
      if clashes(lower, higher, notches, reach) { blames_both(result, lower, higher) }
    }
  }

  var found = List<Conflict>()
  var ceilings = List<(Limit, Height)>(), floors = List<(Limit, Height)>()
  for at, limit in Limit.all {
    invariant every end in ceilings {
      end.0.wants_lower and reach.furthest(end.0, notches) == end.1
    }

    invariant every end in floors {
      not end.0.wants_lower and reach.furthest(end.0, notches) == end.1
    }

    invariant every done: Limit {
      if Int(done) < at {
        if reach.furthest(done, notches) is some(height) {
          if done.wants_lower { ceilings.has((done, height)) } else { floors.has((done, height)) }
        } else {
          blames(found, done)
        }
      }
    }

    if reach.furthest(limit, notches) is some(height) {
      if limit.wants_lower { ceilings.push((limit, height)) } else { floors.push((limit, height)) }
    } else {
      found.push(:out_of_reach(limit, best_on(notches, limit, reach.tally)))
    }
  }

  for done, (lower, up_to) in ceilings {
    invariant every ceiling in ceilings[..done] {
      every floor in floors {
        if ceiling.1 < floor.1 { blames_both(found, ceiling.0, floor.0) }
      }
    }

    for tried, (higher, from) in floors {
      invariant every floor in floors[..tried] {
        if up_to < floor.1 { blames_both(found, lower, floor.0) }
      }

      if up_to < from { found.push(:clash(lower, up_to, higher, from)) }
    }
  }

  proof empty_if_one_fits(found, notches, reach)
  found
}

fn best_on(notches: Notches, limit: Limit, tally: Tally) -> Int? {
  require tally.minutes > 0
  claim is_best(result, limit, notches, tally)

  easiest = if limit.wants_lower { notches.bottom } else { notches.top }
  limit.achieved(notches.counts(tally, easiest), tally.minutes)
}

spec fn is_real(conflict: Conflict, notches: Notches, target: Target, tally: Tally) -> Bool {
  match conflict {
    :out_of_reach(limit, best) => is_best(best, limit, notches, tally)
      and every height: Height { not meets(limit, height, notches, target, tally) }
    :clash(lower, up_to, higher, from) => {
      notches.has(up_to)
        and notches.has(from)
        and up_to < from
        and needs(lower, notches.bottom, up_to, notches, target, tally)
        and needs(higher, from, notches.top, notches, target, tally)
    }
  }
}

// The lowest or the highest table would meet the limit if its bound were `best`, and no table would
// if it were any stricter. If there's no best, no table would meet any bound.
spec fn is_best(best: Int?, limit: Limit, notches: Notches, tally: Tally) -> Bool {
  opaque

  easiest = if limit.wants_lower { notches.bottom } else { notches.top }
  limit.is_strictest(best, notches.counts(tally, easiest), tally.minutes) and every height: Height {
    if notches.has(height) {
      counts = notches.counts(tally, height)
      match best {
        some(bound) => not limit.allows(limit.stricter(bound), counts, tally.minutes)
        none => limit.is_strictest(none, counts, tally.minutes)
      }
    }
  }
}

spec fn blames(conflicts: [Conflict], limit: Limit) -> Bool {
  any conflict in conflicts { conflict is :out_of_reach(named, _) and named == limit }
}

spec fn blames_both(conflicts: [Conflict], lower: Limit, higher: Limit) -> Bool {
  any conflict in conflicts {
    conflict is :clash(first, _, second, _) and first == lower and second == higher
  }
}

// Each is met at some notch, but never at the same one.
spec fn clashes(lower: Limit, higher: Limit, notches: Notches, reach: Reach) -> Bool {
  lower.wants_lower
    and not higher.wants_lower
    and reach.furthest(lower, notches) is some(up_to)
    and reach.furthest(higher, notches) is some(from)
    and up_to < from
}

// The tables can be set to this height, and it meets this limit.
spec fn meets(
  limit: Limit,
  height: Height,
  notches: Notches,
  target: Target,
  tally: Tally,
) -> Bool {
  notches.has(height) and limit.holds(target, notches.counts(tally, height), tally.minutes)
}

// Just the notches from `low` to `high` meet the limit.
spec fn needs(
  limit: Limit,
  low: Int,
  high: Int,
  notches: Notches,
  target: Target,
  tally: Tally,
) -> Bool {
  every height: Height {
    meets(limit, height, notches, target, tally) == (notches.has(height) and low <= height <= high)
  }
}
