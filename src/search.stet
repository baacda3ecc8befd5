// Finds which notches meet a target's limits, and which of them is best.
import ./farm { Target }
import ./limits { Limit, is_within }
import ./notches { Notches }
import ./tally { Tally }
import ./units { Height, LegStep, highest_height, lowest_height }

// The tables can be set to this height, and it's within every limit.
pub spec fn fits(notches: Notches, target: Target, tally: Tally, height: Height) -> Bool {
  notches.has(height) and is_within(target, notches.counts(tally, height), tally.minutes)
}

// How far the time submerged is from the ideal, in thousandths of a minute.
pub spec fn off_ideal(target: Target, tally: Tally, height: Height) -> Int {
  excess = 1000 * tally.at(height).submerged - target.ideal_submerged.units * tally.minutes
  max(excess, -excess)
}

pub fn miss(target: Target, tally: Tally, height: Height) -> Int {
  claim result == off_ideal(target, tally, height)

  (1000 * tally.at(height).submerged - target.ideal_submerged.units * tally.minutes).abs()
}

// Where a target's limits are met on the whole shore, if wading is no object. The counts only move
// one way as a table rises, so each limit has one end, and no plot needs a search of its own.
pub type Reach {
  pub readonly target: Target,
  pub readonly tally: read Tally,
  ends: [End; 7],  // By limit: the highest height that meets it if it wants lower, else the lowest.
  ideal: Height,   // The lowest of the heights that are nearest to the ideal.
} where tally.minutes > 0, target.max_worst is none or tally.visit is not none
  claim every limit: Limit { is_end(@ends[Int(limit)], limit, @target, @tally) }
  claim every height: Height {
    off_ideal(@target, @tally, @ideal) <= off_ideal(@target, @tally, height)
  }
  claim every height in lowest_height..@ideal {
    off_ideal(@target, @tally, @ideal) < off_ideal(@target, @tally, height)
  }

// The limit is met at just the heights on its own side of `end`, including that one.
spec fn is_end(end: Int, limit: Limit, target: Target, tally: Tally) -> Bool {
  every height: Height {
    limit.holds(target, tally.at(height), tally.minutes)
      == if limit.wants_lower { height <= end } else { height >= end }
  }
}

// It's just off the shore for a limit that's met nowhere.
type End = Int where lowest_height - 1 <= it <= highest_height + 1

pub fn Reach.of(target: Target, tally: read Tally) -> Reach {
  require tally.minutes > 0

  ends = [
    end_of(:min_submerged, target, tally),
    end_of(:max_submerged, target, tally),
    end_of(:max_hot, target, tally),
    end_of(:min_work, target, tally),
    end_of(:max_hot_year, target, tally),
    end_of(:max_hot_spell, target, tally),
    end_of(:max_wait, target, tally),
  ]
  Reach { target, tally, ends, ideal: nearest_to_ideal(target, tally) }
}

fn end_of(limit: Limit, target: Target, tally: Tally) -> End {
  require tally.minutes > 0
  claim is_end(result, limit, target, tally)

  change = first_height(
    height => limit.is_met(target, tally.at(height), tally.minutes) != limit.wants_lower
  )
  prove change > highest_height
    or limit.holds(target, tally.at(change), tally.minutes) != limit.wants_lower

  prove change == lowest_height
    or limit.holds(target, tally.at(change - 1), tally.minutes) == limit.wants_lower

  prove every height: Height {
    (limit.holds(target, tally.at(height), tally.minutes) != limit.wants_lower)
      == (height >= change)
  } by {
    if height >= change { is_one_way(limit, target, tally, change, height) }
  }

  change - Int(limit.wants_lower)
}

// A limit that's met at one height is met at all those on its easier side.
proof fn is_one_way(limit: Limit, target: Target, tally: Tally, low: Height, high: Height) {
  require low <= high

  spec is_met_low = limit.holds(target, tally.at(low), tally.minutes)
  spec is_met_high = limit.holds(target, tally.at(high), tally.minutes)
  claim if limit.wants_lower {
    is_met_low or not is_met_high
  } else {
    is_met_high or not is_met_low
  }
}

// It's on one side or the other of where the time submerged passes the ideal.
fn nearest_to_ideal(target: Target, tally: Tally) -> Height {
  claim every height: Height {
    off_ideal(target, tally, result) <= off_ideal(target, tally, height)
  }

  claim every height in lowest_height..result {
    off_ideal(target, tally, result) < off_ideal(target, tally, height)
  }

  ideal = target.ideal_submerged.units * tally.minutes
  above = min(first_height(height => 1000 * tally.at(height).submerged <= ideal), highest_height)
  below = max(above - 1, lowest_height)
  lowest_like(nearer(below, above, target, tally), lowest_height, 1, tally)
}

// Whichever is nearer to the ideal, or the lower if they're as near.
fn nearer(below: Height, above: Height, target: Target, tally: Tally) -> Height {
  if miss(target, tally, below) <= miss(target, tally, above) { below } else { above }
}

// The first height that passes a test which all the higher ones pass too, or else one past the
// last.
inline fn first_height(passes: fn(Height) -> Bool) -> Int {
  var low = lowest_height, high = highest_height + 1
  while low < high {
    invariant lowest_height <= low <= high <= highest_height + 1
    invariant low == lowest_height or not passes(low - 1)
    invariant high > highest_height or passes(high)

    middle = low + (high - low) / 2
    if passes(middle) { high = middle } else { low = middle + 1 }
  }

  low
}

// Goes down in steps, to the lowest height from `floor` up that's submerged just as long as this
// one.
fn lowest_like(height: Height, floor: Height, step: LegStep, tally: Tally) -> Height {
  require floor <= height
  claim floor <= result <= height and tally.at(result).submerged == tally.at(height).submerged
  claim (height - result) % step == 0
  claim result - step < floor or tally.at(result - step).submerged > tally.at(height).submerged

  var lowest = height
  while lowest - step >= floor and tally.at(lowest - step).submerged == tally.at(height).submerged {
    lowest -= step
  }

  lowest
}

// The highest notch that meets a limit that wants lower tables, or else the lowest that meets it.
pub inline fn Reach.furthest(self, limit: Limit, notches: Notches) -> Height? {
  claim never panics
  claim if result is some(end) { notches.has(end) }
  claim every height: Height {
    if notches.has(height) {
      limit.holds(@target, notches.counts(@tally, height), @tally.minutes)
        == (result is some(end) and if limit.wants_lower { height <= end } else { height >= end })
    }
  }

  end = @ends[Int(limit)]
  if limit.wants_lower {
    return if end >= notches.bottom { notches.round_down(min(end, notches.top)) } else { none }
  }

  if end > notches.top { return none }
  if limit is :min_work | :max_wait and end > notches.wading_level + @tally.clearance {
    return none
  }

  notches.round_up(max(end, notches.bottom))
}

// Of the notches that meet every limit, returns the lowest that's nearest to the ideal.
pub fn Reach.best_height(self, notches: Notches) -> Height? {
  claim is_nearest_fit(result, notches, @target, @tally)
  claim if result is some(chosen) { is_lowest_so_near(chosen, notches, @target, @tally) }

  access = max(try @furthest(:min_work, notches), try @furthest(:max_wait, notches))
  worst_heat = min(try @furthest(:max_hot_year, notches), try @furthest(:max_hot_spell, notches))
  heat = min(try @furthest(:max_hot, notches), worst_heat)
  low = max(try @furthest(:max_submerged, notches), access)
  high = min(try @furthest(:min_submerged, notches), heat)

  // Just the notches from `low` to `high` meet every limit, so rounding among them can't break one.
  prove every height: Height {
    fits(notches, @target, @tally, height) == (notches.has(height) and low <= height <= high)
  }

  if low > high { none } else { @nearest_notch(low, high, notches) }
}

// Of the notches from `low` to `high`, returns the lowest that's nearest to the ideal.
fn Reach.nearest_notch(self, low: Height, high: Height, notches: Notches) -> Height {
  proved require notches.has(low) and notches.has(high) and low <= high
  claim notches.has(result) and low <= result <= high
  claim every other: Height {
    if notches.has(other) and low <= other <= high {
      off_ideal(@target, @tally, result) <= off_ideal(@target, @tally, other)
    }
  }

  claim every other: Height {
    if notches.has(other) and low <= other < result {
      off_ideal(@target, @tally, result) < off_ideal(@target, @tally, other)
    }
  }

  wanted = min(max(@ideal, low), high)
  nearest = nearer(notches.round_down(wanted), notches.round_up(wanted), @target, @tally)
  lowest = lowest_like(nearest, low, notches.step, @tally)
  prove notches.has(lowest)
  prove every other: Height {
    if notches.has(other) and other < lowest { other <= lowest - notches.step }
  }

  lowest
}

// Every lower notch that fits is further from the ideal.
pub spec fn is_lowest_so_near(
  chosen: Height,
  notches: Notches,
  target: Target,
  tally: Tally,
) -> Bool {
  every other: Height {
    if other < chosen and fits(notches, target, tally, other) {
      off_ideal(target, tally, chosen) < off_ideal(target, tally, other)
    }
  }
}

// `best` fits, and no notch that fits is nearer the ideal. It's none if none fits.
pub spec fn is_nearest_fit(best: Height?, notches: Notches, target: Target, tally: Tally) -> Bool {
  (if best is some(chosen) { fits(notches, target, tally, chosen) }) and every other: Height {
    if fits(notches, target, tally, other) {
      best is some(chosen) and off_ideal(target, tally, chosen) <= off_ideal(target, tally, other)
    }
  }
}
