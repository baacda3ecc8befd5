// Finds where a record is still, which is the sign of a gauge or a thermometer that has failed.
part proofs/still

import ./plain { Point }
import ./units { Sample }

// A record is still when it has the same value for this many minutes in a row.
const still_minutes = 1440

// The minutes from `first` up to `end`, which isn't included, all have this value. The claims speak
// of the minute before `first`, so there has to be one.
pub data Flat { first: Int, end: Int, value: Sample } where Int.min_value() < first < end

// These are the still stretches: each of them once and in order, with its true ends, and
// nothing shorter.
pub spec fn are_stretches_of(found: [Flat], points: [Point]) -> Bool {
  are_apart(found)
    and every flat in found {
      flat.end - flat.first >= 1440
        and plain.stays_at(points, flat.first, flat.end, flat.value)
        and not plain.is_at(points, flat.first - 1, flat.value)
        and not plain.is_at(points, flat.end, flat.value)
    }
    and every first: Int, value: Int {
      if plain.stays_at(points, first, first + 1440, value) { covers(found, first, value) }
    }
}

// They're in order of time. None overlap, and those that touch have different values.
spec fn are_apart(flats: [Flat]) -> Bool {
  every later in 0..flats.size {
    every earlier in 0..later {
      flats[earlier].end + Int(flats[earlier].value == flats[later].value) <= flats[later].first
    }
  }
}

spec fn covers(flats: [Flat], minute: Int, value: Int) -> Bool {
  flats.any(flat => flat.first <= minute < flat.end and flat.value == value)
}

// No value that was seen stops the day from `first` on from being still at this one.
spec fn may_be_still(seen: [Point], first: Int, value: Int) -> Bool {
  every point in seen {
    if first <= point.minute < first + 1440 { point.value == value }
  }
}

// Watches some of the minutes, which may come in any order. Another part of the file may continue
// a flat, so one is only forgotten once other values on both sides leave it less than a day.
pub type Watch {
  pub readonly seen: ProofOnly<List<Point>> = proof_only([]),
  kept: List<Flat> = [],
  latest: Flat? = none,
  floor: Int? = none,  // Another value keeps the latest flat from reaching back past this minute.
}
  claim every flat in @kept { plain.stays_at(@seen, flat.first, flat.end, flat.value) }
  claim if @latest is some(flat) { plain.stays_at(@seen, flat.first, flat.end, flat.value) }
  // No minute is forgotten that could yet be part of a still day.
  claim every first: Int, value: Int, minute: Int {
    if may_be_still(@seen, first, value)
        and first <= minute < first + 1440
        and plain.is_at(@seen, minute, value) {
      holds(@kept, @latest, minute, value)
    }
  }
  claim if @floor is some(floor) and @latest is some(latest) {
    floor <= latest.first
      and any point in @seen { point.minute == floor - 1 and point.value != latest.value }
  }

spec fn holds(kept: [Flat], latest: Flat?, minute: Int, value: Int) -> Bool {
  covers(kept, minute, value)
    or (latest is some(flat) and flat.first <= minute < flat.end and flat.value == value)
}

pub fn Watch.new() -> Watch {
  claim result.seen == []

  Watch {}
}

pub fn Watch.add(edit self, first_minute: Int, values: [Sample]) {
  claim @seen == old @seen + plain.by_minute(first_minute, values)

  var at: Size = 0
  while at < values.size { at += @add_some(first_minute + at, values[at..]) }
}

// Takes at least one of the values, and returns how many.
inline fn Watch.add_some(edit self, minute: Int, values: [Sample]) -> Size {
  require not values.is_empty()
  claim 0 < result <= values.size and @seen == old @seen + plain.by_minute(minute, values[..result])

  value = values[0]
  var flat = Flat { first: minute, end: minute + 1, value }
  match @latest {
    some(latest) if latest.value == value and latest.end == minute => flat.first = latest.first
    some(latest) if latest.value != value and 0 <= minute - latest.end < still_minutes => {
      is_short = @floor is some(floor) and minute - floor < still_minutes
      if not is_short { @kept.push(latest) }

      // A flat that ends within a day of the latest is short too, so a moving tide is skipped.
      flat = last_flat(minute, values.first_items(latest.end + still_minutes - minute))
      @floor = if flat.first > minute { flat.first } else { latest.end }
    }

    else => {
      if @latest is some(latest) { @kept.push(latest) }
      @floor = none
    }
  }

  @latest = flat
  @seen = proof_only(@seen + plain.by_minute(minute, values[..flat.end - minute]))

  // What was forgotten lies between changes of value that have been seen, within a day.
  proof are_seen(old @seen, minute, values[..flat.end - minute])
  prove if old @latest is some(latest) { plain.is_at(@seen, latest.end - 1, latest.value) }

  flat.end - minute
}

// The flat that these values end with.
fn last_flat(first_minute: Int, values: [Sample]) -> Flat {
  require not values.is_empty()
  claim first_minute <= result.first and result.end == first_minute + values.size
  claim every at in result.first - first_minute..values.size { values[at] == result.value }
  claim result.first == first_minute or values[result.first - first_minute - 1] != result.value

  value = values[values.size - 1]
  var start = values.size - 1
  while start > 0 and values[start - 1] == value { start -= 1 }

  Flat { first: first_minute + start, end: first_minute + values.size, value }
}

// Takes on what another part of the same file has seen.
pub fn Watch.add_all(edit self, take other: Watch) {
  claim @seen == old @seen + (old other).seen

  @seen = proof_only(@seen + other.seen)
  if other.latest is some(latest) { @kept.push(latest) }
  @kept.append(take other.kept)
}

// Each whole still stretch, in order of time. No minute may have come twice.
pub fn Watch.stretches(take self) -> List<Flat> {
  claim if plain.has_one_value_a_minute(old @seen) { are_stretches_of(result, old @seen) }

  spec points = @seen
  var flats = take @kept
  if @latest is some(latest) { flats.push(latest) }
  joined = join(flats)
  prove every flat in joined { plain.stays_at(points, flat.first, flat.end, flat.value) } by {
    prove every minute in flat.first..flat.end { covers(joined, minute, flat.value) }
  }

  prove if plain.has_one_value_a_minute(points) { has_every_still_day(joined, points) } by {
    still_days_may_be_still(points)
  }

  proof long_ones_are_stretches(joined, points)
  joined.filter(flat => flat.end - flat.first >= still_minutes)
}

// Puts the flats in order, and joins those that touch and have the same value.
fn join(take flats: List<Flat>) -> List<Flat> {
  claim are_apart(result)
  claim every minute: Int, value: Int {
    covers(result, minute, value) == covers(old flats, minute, value)
  }

  flats.sort_by_int(flat => flat.first)
  var joined = List<Flat>()
  for done, flat in flats {
    invariant every minute: Int, value: Int {
      covers(joined, minute, value) == covers(flats[..done], minute, value)
    }

    if joined.last() is some(last) and flat.first < last.end { panic("a minute came twice") }
    if edit joined.last() is some(last) and last.end == flat.first and last.value == flat.value {
      last.end = flat.end
    } else {
      joined.push(flat)
    }
  }

  joined
}
