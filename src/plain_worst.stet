// What the worst cases mean, by checking each minute against a height. Only claims use this, and it
// shares no code with what it describes, apart from the library's calendar. The minutes are the
// counted ones, in order of time, so there's a hole wherever their numbers skip.
part proofs/plain_worst

import time
import ./plain { Minute }

pub spec fn is_in_time_order(minutes: [Minute]) -> Bool {
  every later in 0..minutes.size {
    every earlier in 0..later { minutes[earlier].number < minutes[later].number }
  }
}

// There's no hole between these minutes and the next.
pub spec fn lead_to(minutes: [Minute], next: Minute) -> Bool {
  minutes.last() is some(last) and last.number + 1 == next.number
}

pub spec fn is_hot_dry(minute: Minute, height: Int) -> Bool {
  minute.is_hot and minute.level <= 10 * height
}

pub spec fn year_of(minute: Minute) -> Int {
  time.date_of_epoch_day(minute.number.floor_div(1440)).year
}

pub spec fn hot_dry_in(year: Int, minutes: [Minute], height: Int) -> Int {
  minutes.count(minute => is_hot_dry(minute, height) and year_of(minute) == year)
}

pub spec fn worst_year(minutes: [Minute], height: Int) -> Int {
  claim every year: Int { hot_dry_in(year, minutes, height) <= result }

  last = minutes.last() else return 0
  max(worst_year(minutes[..minutes.size - 1], height), hot_dry_in(year_of(last), minutes, height))
}

// The hot dry minutes in a row, up to and including the last.
pub spec fn spell_so_far(minutes: [Minute], height: Int) -> Int {
  claim result >= 0

  last = minutes.last() else return 0
  earlier = minutes[..minutes.size - 1]
  if not is_hot_dry(last, height) { return 0 }
  if lead_to(earlier, last) { spell_so_far(earlier, height) + 1 } else { 1 }
}

pub spec fn hot_spell(minutes: [Minute], height: Int) -> Int {
  claim result >= 0

  if minutes.size == 0 { return 0 }
  max(hot_spell(minutes[..minutes.size - 1], height), spell_so_far(minutes, height))
}

// No hot spell is hidden: any hot dry minutes in a row are within the figure.
pub proof fn no_spell_is_longer(minutes: [Minute], height: Int, first: Int, end: Int) {
  require 0 <= first <= end <= minutes.size
  require every at in first..end {
    is_hot_dry(minutes[at], height) and minutes[at].number == minutes[first].number + at - first
  }

  claim end - first <= hot_spell(minutes, height)
  claim end < minutes.size or end - first <= spell_so_far(minutes, height)
  decreases minutes.size

  if first < end {
    no_spell_is_longer(minutes[..minutes.size - 1], height, first, min(end, minutes.size - 1))
  }
}

pub proof fn raising_never_lowers_the_heat(minutes: [Minute], low: Int, high: Int) {
  require low <= high
  claim worst_year(minutes, low) <= worst_year(minutes, high)
  claim spell_so_far(minutes, low) <= spell_so_far(minutes, high)
  claim hot_spell(minutes, low) <= hot_spell(minutes, high)
}

// `highest_water` is the highest that allows work, in centimetres.
pub spec fn is_workable(minute: Minute, highest_water: Int) -> Bool {
  minute.is_daylight and minute.level <= 10 * highest_water
}

// The workable minutes in a row, up to and including the last.
pub spec fn run_so_far(minutes: [Minute], highest_water: Int) -> Int {
  claim 0 <= result <= minutes.size

  last = minutes.last() else return 0
  earlier = minutes[..minutes.size - 1]
  if not is_workable(last, highest_water) { return 0 }
  if lead_to(earlier, last) { run_so_far(earlier, highest_water) + 1 } else { 1 }
}

pub spec fn has_visit(minutes: [Minute], visit: Int, highest_water: Int) -> Bool {
  claim result == (since_visit(minutes, visit, highest_water) < minutes.size)

  minutes.size > 0
    and (run_so_far(minutes, highest_water) >= visit
      or has_visit(minutes[..minutes.size - 1], visit, highest_water))
}

// The minutes after the last visit, or all of them if there's been none.
pub spec fn since_visit(minutes: [Minute], visit: Int, highest_water: Int) -> Int {
  claim 0 <= result <= minutes.size

  if minutes.size == 0 or run_so_far(minutes, highest_water) >= visit { return 0 }
  since_visit(minutes[..minutes.size - 1], visit, highest_water) + 1
}

// The longest of the waits that a visit has ended. A run turns out to be a visit at the minute when
// it's just long enough, and the wait ended where that run began.
pub spec fn longest_ended(minutes: [Minute], visit: Int, highest_water: Int) -> Int {
  claim result >= 0

  if minutes.size == 0 { return 0 }
  earlier = minutes[..minutes.size - 1]
  longest = longest_ended(earlier, visit, highest_water)
  if run_so_far(minutes, highest_water) != visit { return longest }
  max(longest, since_visit(earlier, visit, highest_water) + 1 - visit)
}

// It's none if there's no visit at all.
pub spec fn longest_wait(minutes: [Minute], visit: Int, highest_water: Int) -> Int? {
  if not has_visit(minutes, visit, highest_water) { return none }
  max(longest_ended(minutes, visit, highest_water), since_visit(minutes, visit, highest_water))
}

// The minutes from this position on are enough for a visit, with no hole among them.
spec fn allows_visit(minutes: [Minute], start: Int, visit: Int, highest_water: Int) -> Bool {
  0 <= start <= minutes.size - visit and every at in start..start + visit {
    is_workable(minutes[at], highest_water)
      and minutes[at].number == minutes[start].number + at - start
  }
}

// No wait is hidden: any minutes from `first` up to `end` that no visit touches are within the
// figure.
pub proof fn no_wait_is_longer(
  minutes: [Minute],
  visit: Int,
  highest_water: Int,
  first: Int,
  end: Int,
) {
  require visit >= 1, 0 <= first < end <= minutes.size
  require every start in first - visit + 1..end {
    not allows_visit(minutes, start, visit, highest_water)
  }

  claim if longest_wait(minutes, visit, highest_water) is some(wait) { end - first <= wait }

  spec stop = min(end + visit - 1, minutes.size)
  still_waiting(minutes, visit, highest_water, first, stop)
  wait_is_kept(minutes, visit, highest_water, stop)
}

pub proof fn no_visit_under_water(minutes: [Minute], visit: Int, highest_water: Int) {
  require visit >= 1, every minute in minutes { minute.level > 10 * highest_water }
  claim not has_visit(minutes, visit, highest_water)
}

pub spec fn is_no_longer(wait: Int?, other: Int?) -> Bool {
  if other is some(most) { wait is some(minutes) and minutes <= most } else { true }
}

pub proof fn raising_never_lengthens_the_wait(minutes: [Minute], visit: Int, low: Int, high: Int) {
  require visit >= 1, low <= high
  claim is_no_longer(longest_wait(minutes, visit, high), longest_wait(minutes, visit, low))

  higher_is_sooner(minutes, visit, low, high)
}
