// Finds where the water is still, which is the sign of a gauge that has failed.
part proofs/still

import ./plain { Point }
import ./units { Level }

// The water is still when it has the same level for this many minutes in a row.
const still_minutes = 1440

// The minutes from `first` up to `end`, which isn't included, all have this level. The claims speak
// of the minute before `first`, so there has to be one.
pub data Flat { first: Int, end: Int, level: Level } where Int.min_value() < first < end

// These are the water's still stretches: each of them once and in order, with its true ends, and
// nothing shorter.
pub spec fn are_stretches_of(found: [Flat], water: [Point]) -> Bool {
  are_apart(found)
    and every flat in found {
      flat.end - flat.first >= 1440
        and plain.stays_at(water, flat.first, flat.end, flat.level)
        and not plain.is_at(water, flat.first - 1, flat.level)
        and not plain.is_at(water, flat.end, flat.level)
    }
    and every first: Int, level: Int {
      if plain.stays_at(water, first, first + 1440, level) { covers(found, first, level) }
    }
}

// They're in order of time. None overlap, and those that touch have different levels.
spec fn are_apart(flats: [Flat]) -> Bool {
  every later in 0..flats.size {
    every earlier in 0..later {
      flats[earlier].end + Int(flats[earlier].level == flats[later].level) <= flats[later].first
    }
  }
}

spec fn covers(flats: [Flat], minute: Int, level: Int) -> Bool {
  flats.any(flat => flat.first <= minute < flat.end and flat.level == level)
}

// No level that was seen stops the day from `first` on from being still at this one.
spec fn may_be_still(seen: [Point], first: Int, level: Int) -> Bool {
  every point in seen {
    if first <= point.minute < first + 1440 { point.value == level }
  }
}

// Watches some of the minutes, which may come in any order. Another part of the file may continue
// a flat, so one is only forgotten once other levels on both sides leave it less than a day.
pub type Watch {
  pub readonly seen: ProofOnly<List<Point>> = proof_only([]),
  kept: List<Flat> = [],
  latest: Flat? = none,
  floor: Int? = none,  // Another level keeps the latest flat from reaching back past this minute.
}
  claim every flat in @kept { plain.stays_at(@seen, flat.first, flat.end, flat.level) }
  claim if @latest is some(flat) { plain.stays_at(@seen, flat.first, flat.end, flat.level) }
  // No minute is forgotten that could yet be part of a still day.
  claim every first: Int, level: Int, minute: Int {
    if may_be_still(@seen, first, level)
        and first <= minute < first + 1440
        and plain.is_at(@seen, minute, level) {
      holds(@kept, @latest, minute, level)
    }
  }
  claim if @floor is some(floor) and @latest is some(latest) {
    floor <= latest.first
      and any point in @seen { point.minute == floor - 1 and point.value != latest.level }
  }

spec fn holds(kept: [Flat], latest: Flat?, minute: Int, level: Int) -> Bool {
  covers(kept, minute, level)
    or (latest is some(flat) and flat.first <= minute < flat.end and flat.level == level)
}

pub fn Watch.new() -> Watch {
  claim result.seen == []

  Watch {}
}

pub fn Watch.add(edit self, first_minute: Int, levels: [Level]) {
  claim @seen == old @seen + plain.by_minute(first_minute, levels)

  var at: Size = 0
  while at < levels.size { at += @add_some(first_minute + at, levels[at..]) }
}

// Takes at least one of the levels, and returns how many.
inline fn Watch.add_some(edit self, minute: Int, levels: [Level]) -> Size {
  require not levels.is_empty()
  claim 0 < result <= levels.size and @seen == old @seen + plain.by_minute(minute, levels[..result])

  level = levels[0]
  var flat = Flat { first: minute, end: minute + 1, level }
  match @latest {
    some(latest) if latest.level == level and latest.end == minute => flat.first = latest.first
    some(latest) if latest.level != level and 0 <= minute - latest.end < still_minutes => {
      is_short = @floor is some(floor) and minute - floor < still_minutes
      if not is_short { @kept.push(latest) }

      // A flat that ends within a day of the latest is short too, so a moving tide is skipped.
      flat = last_flat(minute, levels.first_items(latest.end + still_minutes - minute))
      @floor = if flat.first > minute { flat.first } else { latest.end }
    }

    else => {
      if @latest is some(latest) { @kept.push(latest) }
      @floor = none
    }
  }

  @latest = flat
  @seen = proof_only(@seen + plain.by_minute(minute, levels[..flat.end - minute]))

  // What was forgotten lies between changes of level that have been seen, within a day.
  proof are_seen(old @seen, minute, levels[..flat.end - minute])
  prove if old @latest is some(latest) { plain.is_at(@seen, latest.end - 1, latest.level) }

  flat.end - minute
}

// The flat that these levels end with.
fn last_flat(first_minute: Int, levels: [Level]) -> Flat {
  require not levels.is_empty()
  claim first_minute <= result.first and result.end == first_minute + levels.size
  claim every at in result.first - first_minute..levels.size { levels[at] == result.level }
  claim result.first == first_minute or levels[result.first - first_minute - 1] != result.level

  level = levels[levels.size - 1]
  var start = levels.size - 1
  while start > 0 and levels[start - 1] == level { start -= 1 }

  Flat { first: first_minute + start, end: first_minute + levels.size, level }
}

// Takes on what another part of the same file has seen.
pub fn Watch.add_all(edit self, take other: Watch) {
  claim @seen == old @seen + (old other).seen

  @seen = proof_only(@seen + other.seen)
  if other.latest is some(latest) { @kept.push(latest) }
  @kept.append(take other.kept)
}

// Each whole stretch of still water, in order of time. No minute may have come twice.
pub fn Watch.stretches(take self) -> List<Flat> {
  claim if plain.has_one_level_a_minute(old @seen) { are_stretches_of(result, old @seen) }

  spec water = @seen
  var flats = take @kept
  if @latest is some(latest) { flats.push(latest) }
  joined = join(flats)
  prove every flat in joined { plain.stays_at(water, flat.first, flat.end, flat.level) } by {
    prove every minute in flat.first..flat.end { covers(joined, minute, flat.level) }
  }

  prove if plain.has_one_level_a_minute(water) { has_every_still_day(joined, water) } by {
    still_days_may_be_still(water)
  }

  proof long_ones_are_stretches(joined, water)
  joined.filter(flat => flat.end - flat.first >= still_minutes)
}

// Puts the flats in order, and joins those that touch and have the same level.
fn join(take flats: List<Flat>) -> List<Flat> {
  claim are_apart(result)
  claim every minute: Int, level: Int {
    covers(result, minute, level) == covers(old flats, minute, level)
  }

  flats.sort_by_int(flat => flat.first)
  var joined = List<Flat>()
  for done, flat in flats {
    invariant every minute: Int, level: Int {
      covers(joined, minute, level) == covers(flats[..done], minute, level)
    }

    if joined.last() is some(last) and flat.first < last.end { panic("a minute came twice") }
    if edit joined.last() is some(last) and last.end == flat.first and last.level == flat.level {
      last.end = flat.end
    } else {
      joined.push(flat)
    }
  }

  joined
}
