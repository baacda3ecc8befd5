// Finds where a record is still, which is the sign of a gauge or a thermometer that has failed.
part proofs/still

import ./flats { Flat, Flats }
import ./plain { Point }
import ./spans { Span }

// A record is still when it has the same value for this many minutes in a row.
const still_minutes = 1440

// A still stretch is a whole flat that lasts that long. Other flats may be shorter, or only parts.
pub type Stretch = Flat

// These are the still stretches: each of them once and in order, with its true ends, and
// nothing shorter.
pub spec fn are_stretches_of(found: [Stretch], points: [Point]) -> Bool {
  are_apart(found)
    and every flat in found {
      flat.end - flat.first >= 1440
        and plain.stays_at(points, flat.first, flat.end, flat.value)
        and not plain.is_at(points, flat.first - 1, flat.value)
        and not plain.is_at(points, flat.end, flat.value)
    }
    and every first: Int, value: Int {
      if plain.stays_at(points, first, first + 1440, value) { covers(found, first, value) }
    }
}

// They're in order of time. None overlap, and those that touch have different values.
spec fn are_apart(flats: [Flat]) -> Bool {
  every later in 0..flats.size {
    every earlier in 0..later {
      flats[earlier].end + Int(flats[earlier].value == flats[later].value) <= flats[later].first
    }
  }
}

spec fn covers(flats: [Flat], minute: Int, value: Int) -> Bool {
  flats.any(flat => flat.first <= minute < flat.end and flat.value == value)
}

// No value that was seen stops the day from `first` on from being still at this one.
spec fn may_be_still(seen: [Point], first: Int, value: Int) -> Bool {
  every point in seen {
    if first <= point.minute < first + 1440 { point.value == value }
  }
}

// Watches some of the minutes, which may come in any order. Another part of the file may continue
// a flat, so one is only forgotten once other values on both sides leave it less than a day.
pub type Watch {
  pub readonly seen: ProofOnly<List<Point>> = proof_only([]),
  kept: List<Flat> = [],
  latest: Flat? = none,
  floor: Int? = none,  // Another value keeps the latest flat from reaching back past this minute.
}
  claim every flat in @kept { plain.stays_at(@seen, flat.first, flat.end, flat.value) }
  claim if @latest is some(flat) { plain.stays_at(@seen, flat.first, flat.end, flat.value) }
  // No minute is forgotten that could yet be part of a still day.
  claim every first: Int, value: Int, minute: Int {
    if may_be_still(@seen, first, value)
        and first <= minute < first + 1440
        and plain.is_at(@seen, minute, value) {
      holds(@kept, @latest, minute, value)
    }
  }
  claim if @floor is some(floor) and @latest is some(latest) {
    floor <= latest.first
      and any point in @seen { point.minute == floor - 1 and point.value != latest.value }
  }

spec fn holds(kept: [Flat], latest: Flat?, minute: Int, value: Int) -> Bool {
  covers(kept, minute, value)
    or (latest is some(flat) and flat.first <= minute < flat.end and flat.value == value)
}

pub fn Watch.new() -> Watch {
  claim result.seen == []

  Watch {}
}

pub fn Watch.add(edit self, source: any Flats) {
  claim @seen == old @seen + source.points()

  all = source.minutes()
  var minute = all.first
  while minute < all.end { minute = @add_some(source, all, minute) }
}

// Takes at least this minute, and returns the next.
inline fn Watch.add_some(edit self, source: any Flats, all: Span, minute: Int) -> Int {
  proved require flats.are_in_a_row(source.points(), all) and all.first <= minute < all.end
  claim minute < result <= all.end
  claim @seen == old @seen + source.points()[minute - all.first..result - all.first]

  var flat = Flat { ..source.flat_at(minute), first: minute }
  match @latest {
    some(latest) if latest.value == flat.value and latest.end == minute => flat.first = latest.first
    some(latest) if latest.value != flat.value and 0 <= minute - latest.end < still_minutes => {
      is_short = @floor is some(floor) and minute - floor < still_minutes
      if not is_short { @kept.push(latest) }

      // A flat that ends within a day of the latest is short too, so a moving tide is skipped.
      flat = last_flat(source, minute, min(all.end, latest.end + still_minutes))
      @floor = if flat.first > minute { flat.first } else { latest.end }
    }

    else => {
      if @latest is some(latest) { @kept.push(latest) }
      @floor = none
    }
  }

  @latest = flat
  prove plain.is_at(source.points(), flat.end - 1, flat.value)
  @seen = proof_only(@seen + source.points()[minute - all.first..flat.end - all.first])

  // What was forgotten lies between changes of value that have been seen, within a day.
  proof are_seen(old @seen, source.points(), all, minute, flat.end)
  prove if old @latest is some(latest) { plain.is_at(@seen, latest.end - 1, latest.value) }

  flat.end
}

// The whole of the flat that the minutes from `first` up to `end` finish with.
fn last_flat(source: any Flats, first: Int, end: Int) -> Flat {
  require first < end
  claim first <= result.first and result.end == end
  claim plain.stays_at(source.points(), result.first, end, result.value)
  claim result.first == first or any point in source.points() {
    point.minute == result.first - 1 and point.value != result.value
  }

  last = source.flat_at(end - 1)
  var start = last.first
  while start > first {
    before = source.flat_at(start - 1)
    if before.value != last.value { break }
    start = before.first
  }

  Flat { first: max(start, first), end, value: last.value }
}

// Takes on what another part of the same file has seen.
pub fn Watch.add_all(edit self, take other: Watch) {
  claim @seen == old @seen + (old other).seen

  @seen = proof_only(@seen + other.seen)
  if other.latest is some(latest) { @kept.push(latest) }
  @kept.append(take other.kept)
}

// Each whole still stretch, in order of time. No minute may have come twice.
pub fn Watch.stretches(take self) -> List<Stretch> {
  claim if plain.has_one_value_a_minute(old @seen) { are_stretches_of(result, old @seen) }

  spec points = @seen
  var flats = take @kept
  if @latest is some(latest) { flats.push(latest) }
  joined = join(flats)
  prove every flat in joined { plain.stays_at(points, flat.first, flat.end, flat.value) } by {
    prove every minute in flat.first..flat.end { covers(joined, minute, flat.value) }
  }

  prove if plain.has_one_value_a_minute(points) { has_every_still_day(joined, points) } by {
    still_days_may_be_still(points)
  }

  proof long_ones_are_stretches(joined, points)
  joined.filter(flat => flat.end - flat.first >= still_minutes)
}

// Puts the flats in order, and joins those that touch and have the same value.
fn join(take flats: List<Flat>) -> List<Flat> {
  claim are_apart(result)
  claim every minute: Int, value: Int {
    covers(result, minute, value) == covers(old flats, minute, value)
  }

  flats.sort_by_int(flat => flat.first)
  var joined = List<Flat>()
  for done, flat in flats {
    invariant every minute: Int, value: Int {
      covers(joined, minute, value) == covers(flats[..done], minute, value)
    }

    if joined.last() is some(last) and flat.first < last.end { panic("a minute came twice") }
    if edit joined.last() is some(last) and last.end == flat.first and last.value == flat.value {
      last.end = flat.end
    } else {
      joined.push(flat)
    }
  }

  joined
}
