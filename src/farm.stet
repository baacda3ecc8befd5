// The farmer's plots, targets and batches.
import ./units { Days, Depth, Height, LegStep, Percent, year_minutes }

// The solver carries bags in 32 bits, and needs a number that's larger than any count.
pub type Bags = Int where 0 <= it <= 1_000_000_000, "has to be from 0 to a billion"
pub type Share = Percent where 0 <= it <= 100, "has to be from 0 to 100"

pub type MinutesAYear = Int
  where 0 <= it <= year_minutes, "has to be from 0 to 525960, a whole year"

pub type Minutes = Int where it >= 0, "can't be negative"
pub type Wait = Days where it >= 0, "can't be negative"

pub type Months = Int where it >= 0, "can't be negative"

// `on_min_legs` and `on_max_legs` are the heights of a table on its shortest and longest legs. It
// can be set to the first, and to each whole step above that, so it may stop short of the second.
pub data Plot {
  name: Text,
  ground: Height,
  on_min_legs: Height,
  on_max_legs: Height,
  step: LegStep = 1,
  capacity: Bags,
} where ground <= on_min_legs <= on_max_legs

// What oysters of some ages need. Every range includes both its ends.
pub data Target {
  from_months: Months,
  to_months: Months,
  min_submerged: Share,
  ideal_submerged: Share,
  max_submerged: Share,
  max_hot: MinutesAYear,
  min_work: MinutesAYear,
  max_worst: WorstLimits? = none,  // It's none if the sheet has no column for any of them.
}

pub fn Target.covers(self, age_months: Int) -> Bool { @from_months <= age_months <= @to_months }

// Each is none if there's no limit.
pub data WorstLimits { hot_year: Minutes? = none, hot_spell: Minutes? = none, wait: Wait? = none }

// `target` is a position in the farm's targets.
pub data Batch { name: Text, age_months: Months, bags: Bags, target: Size } where bags > 0

// Batches are in order of priority. The farmer can work in water that's up to `wade` deep.
pub data Farm { plots: List<Plot>, targets: List<Target>, batches: List<Batch>, wade: Depth }
  where batches.all(batch => batch.target < targets.size)

pub fn Farm.needs_worst(self) -> Bool { @targets.any(target => target.max_worst is not none) }
