// Decides which table heights meet a target's limits, and which of them is best.
import ./farm { Plot, Target }
import ./tally { Counts, Tally }
import ./units { Depth, Height, lowest_height, year_minutes }

// Each limit is easier to meet with a lower table, or else with a higher one.
pub table Limit | wants_lower: Bool | is_minimum: Bool {
  min_submerged | true              | true
  max_submerged | false             | false
  max_hot       | true              | false
  min_work      | false             | true
}

// In tenths of a percent for time submerged, and otherwise in minutes a year.
pub fn Limit.bound(self, target: Target) -> Int {
  match self {
    :min_submerged => target.min_submerged.units
    :max_submerged => target.max_submerged.units
    :max_hot => target.max_hot
    :min_work => target.min_work
  }
}

// In the bound's units. It's rounded against the limit, so that rounding never lets a table pass.
pub fn Limit.achieved(self, counts: Counts, minutes: Size) -> Int {
  require minutes > 0

  match self {
    :min_submerged => 1000 * counts.submerged / minutes
    :max_submerged => (1000 * counts.submerged).ceil_div(minutes)
    :max_hot => (year_minutes * counts.hot_dry).ceil_div(minutes)
    :min_work => year_minutes * counts.workable / minutes
  }
}

pub fn Limit.is_met(self, target: Target, counts: Counts, minutes: Size) -> Bool {
  require minutes > 0
  claim result == @holds(target, counts, minutes)

  achieved = @achieved(counts, minutes)
  if @is_minimum { achieved >= @bound(target) } else { achieved <= @bound(target) }
}

// The heights to choose from, and the highest water at which the farmer can get to them.
pub data Tables { lowest: Height, highest: Height, wading_level: Int }
  where lowest <= highest, wading_level >= lowest_height

pub fn Tables.on(plot: Plot, wade: Depth) -> Tables {
  Tables { lowest: plot.lowest, highest: plot.highest, wading_level: plot.ground + wade }
}

pub fn Tables.counts(self, tally: Tally, height: Height) -> Counts {
  tally.when_wading(height, @wading_level)
}

// The limit as the farmer states it, with no rounding. Percentages are in tenths.
pub spec fn Limit.holds(self, target: Target, counts: Counts, minutes: Int) -> Bool {
  match self {
    :min_submerged => 1000 * counts.submerged >= target.min_submerged.units * minutes
    :max_submerged => 1000 * counts.submerged <= target.max_submerged.units * minutes
    :max_hot => 525_960 * counts.hot_dry <= target.max_hot * minutes
    :min_work => 525_960 * counts.workable >= target.min_work * minutes
  }
}

pub spec fn is_within(target: Target, counts: Counts, minutes: Int) -> Bool {
  Limit.min_submerged.holds(target, counts, minutes)
    and Limit.max_submerged.holds(target, counts, minutes)
    and Limit.max_hot.holds(target, counts, minutes)
    and Limit.min_work.holds(target, counts, minutes)
}

// The tables can be set to this height, and it's within every limit.
pub spec fn fits(tables: Tables, target: Target, tally: Tally, height: Height) -> Bool {
  tables.lowest <= height <= tables.highest
    and is_within(target, tables.counts(tally, height), tally.minutes)
}

// How far the time submerged is from the ideal, in thousandths of a minute.
pub fn miss(target: Target, tally: Tally, height: Height) -> Int {
  (1000 * tally.at(height).submerged - target.ideal_submerged.units * tally.minutes).abs()
}

// Of the heights that meet every limit, returns the lowest that's nearest to the ideal.
pub fn best_height(tables: Tables, target: Target, tally: Tally) -> Height? {
  require tally.minutes > 0
  claim is_best_below(tables.highest + 1, result, tables, target, tally)

  var best: Height? = none
  for height in tables.lowest..tables.highest + 1 {
    invariant is_best_below(height, best, tables, target, tally)

    if not meets_all(target, tables.counts(tally, height), tally.minutes) { continue }
    if best is some(rival) and miss(target, tally, rival) <= miss(target, tally, height) {
      continue
    }

    best = height
  }

  best
}

// `best` fits, and no height below `end` that fits is nearer the ideal. It's none if none fits.
pub spec fn is_best_below(
  end: Int,
  best: Height?,
  tables: Tables,
  target: Target,
  tally: Tally,
) -> Bool {
  (if best is some(chosen) { fits(tables, target, tally, chosen) }) and every other: Height {
    if other < end and fits(tables, target, tally, other) {
      best is some(chosen) and miss(target, tally, chosen) <= miss(target, tally, other)
    }
  }
}

fn meets_all(target: Target, counts: Counts, minutes: Size) -> Bool {
  require minutes > 0
  claim result == is_within(target, counts, minutes)

  Limit.all.all(limit => limit.is_met(target, counts, minutes))
}
