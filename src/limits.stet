// The seven limits that a target can set, and whether a table's counts meet them.
import ./farm { Target }
import ./tally { Counts }
import ./timeline { Worst }
import ./units { tenths_of_a_day, year_minutes }

// Each limit is easier to meet with a lower table, or else with a higher one.
pub table Limit | wants_lower: Bool | is_minimum: Bool {
  min_submerged | true              | true
  max_submerged | false             | false
  max_hot       | true              | false
  min_work      | false             | true
  max_hot_year  | true              | false
  max_hot_spell | true              | false
  max_wait      | false             | false
}

// In tenths of a percent for time submerged, in tenths of a day for the wait, and otherwise in
// minutes. It's none if the target sets no limit.
pub fn Limit.bound(self, target: Target) -> Int? {
  match self {
    :min_submerged => target.min_submerged.units
    :max_submerged => target.max_submerged.units
    :max_hot => target.max_hot
    :min_work => target.min_work
    :max_hot_year => target.max_worst?.hot_year
    :max_hot_spell => target.max_worst?.hot_spell
    :max_wait => target.max_worst?.wait?.units
  }
}

// In the bound's units. It's rounded against the limit, so that rounding never lets a table pass.
// It's none for a wait with no visit at all.
pub fn Limit.achieved(self, counts: Counts, minutes: Size) -> Int? {
  require minutes > 0
  claim @is_strictest(result, counts, minutes)

  match self {
    :min_submerged => 1000 * counts.submerged / minutes
    :max_submerged => (1000 * counts.submerged).ceil_div(minutes)
    :max_hot => (year_minutes * counts.hot_dry).ceil_div(minutes)
    :min_work => year_minutes * counts.workable / minutes
    :max_hot_year => worst_of(counts).hot_year
    :max_hot_spell => worst_of(counts).hot_spell
    :max_wait => tenths_of_a_day(try worst_of(counts).wait)
  }
}

fn worst_of(counts: Counts) -> Worst { counts.worst else panic("the worst cases were asked for") }

pub fn Limit.is_met(self, target: Target, counts: Counts, minutes: Size) -> Bool {
  require minutes > 0
  claim result == @holds(target, counts, minutes)

  bound = @bound(target) else return true
  achieved = @achieved(counts, minutes) else return false
  if @is_minimum { achieved >= bound } else { achieved <= bound }
}

// The limit as the farmer states it. This is what `is_met` is checked against, so it reads the
// target for itself, and doesn't call `bound`.
pub spec fn Limit.holds(self, target: Target, counts: Counts, minutes: Int) -> Bool {
  stated: Int? = match self {
    :min_submerged => target.min_submerged.units
    :max_submerged => target.max_submerged.units
    :max_hot => target.max_hot
    :min_work => target.min_work
    :max_hot_year => target.max_worst?.hot_year
    :max_hot_spell => target.max_worst?.hot_spell
    :max_wait => target.max_worst?.wait?.units
  }

  if stated is some(bound) { @allows(bound, counts, minutes) } else { true }
}

// The counts are within this bound, with no rounding. Percentages and days are in tenths.
pub spec fn Limit.allows(self, bound: Int, counts: Counts, minutes: Int) -> Bool {
  match self {
    :min_submerged => 1000 * counts.submerged >= bound * minutes
    :max_submerged => 1000 * counts.submerged <= bound * minutes
    :max_hot => 525_960 * counts.hot_dry <= bound * minutes
    :min_work => 525_960 * counts.workable >= bound * minutes
    :max_hot_year => counts.worst is some(worst) and worst.hot_year <= bound
    :max_hot_spell => counts.worst is some(worst) and worst.hot_spell <= bound
    :max_wait => counts.worst?.wait is some(wait) and 10 * wait <= 1440 * bound
  }
}

// This is the strictest bound that the counts would meet, or none if they'd meet no bound at all.
pub spec fn Limit.is_strictest(self, figure: Int?, counts: Counts, minutes: Int) -> Bool {
  bound =
    figure else return self is :max_wait and counts.worst is some(worst) and worst.wait is none
  @allows(bound, counts, minutes) and not @allows(@stricter(bound), counts, minutes)
}

pub spec fn Limit.stricter(self, bound: Int) -> Int {
  if self is :min_submerged | :min_work { bound + 1 } else { bound - 1 }
}

pub spec fn is_within(target: Target, counts: Counts, minutes: Int) -> Bool {
  Limit.min_submerged.holds(target, counts, minutes)
    and Limit.max_submerged.holds(target, counts, minutes)
    and Limit.max_hot.holds(target, counts, minutes)
    and Limit.min_work.holds(target, counts, minutes)
    and Limit.max_hot_year.holds(target, counts, minutes)
    and Limit.max_hot_spell.holds(target, counts, minutes)
    and Limit.max_wait.holds(target, counts, minutes)
}
