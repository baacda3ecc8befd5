// What several modules' tests share, such as a shore that's easy to work out by hand.
import ./farm { Bags, Batch, Target }
import ./sun { Site }
import ./tally { Bins, Segment, Tally }
import ./units { Level, Visit }

// The water spends one minute at each centimetre from 1 to 1,000, always in hot daylight. So a
// table at h cm is submerged for 1,000 - h minutes, and is hot and workable for the other h.
// Those are one spell and one run, so if it's long enough for a visit, the wait is 1,000 - h.
pub fn even_tide(visit: Visit? = none) -> Tally {
  levels = List.filled_by(1000, minute => Level(10 * (minute + 1)))
  var bins = Bins.new(visit)
  bins.add(Segment { first_minute: 0, levels, is_hot: true, is_daylight: true })
  bins.add_up(clearance: 0)
}

pub const no_limits = Target {
  from_months: 0,
  to_months: 99,
  min_submerged: 0,
  ideal_submerged: 50,
  max_submerged: 100,
  max_hot: 525_960,
  min_work: 0,
}

pub fn batch(target: Size, bags: Bags) -> Batch { Batch { name: "", age_months: 0, bags, target } }

pub const brest = Site { latitude: 48.39, longitude: -4.49 }

pub const plot_header = "plot,ground_m,min_legs_m,max_legs_m,bags\n"
pub const batch_header = "batch,age_months,bags\n"

pub const target_header = "from_months,to_months,min_submerged_pct,ideal_submerged_pct,"
  + "max_submerged_pct,max_hot_min_per_year,min_work_min_per_year\n"
