// Finds where the water is still, which is the sign of a gauge that has failed.
import ./units { Level }

// The water is still when it has the same level for this many minutes in a row.
const still_minutes = 1440

// The minutes from `first` up to `end`, which isn't included, all have this level.
pub data Flat { first: Int, end: Int, level: Level } where first < end

// Watches some of the minutes, which may come in any order. Another part of the file may continue
// a flat, so one is only forgotten once other levels on both sides leave it less than a day.
pub type Watch {
  kept: List<Flat> = [],
  latest: Flat? = none,
  floor: Int? = none,  // Another level keeps the latest flat from reaching back past this minute.
}

pub fn Watch.new() -> Watch { Watch {} }

pub fn Watch.add(edit self, first_minute: Int, levels: [Level]) {
  var at: Size = 0
  while at < levels.size {
    (minute, level) = (first_minute + at, levels[at])
    var flat = Flat { first: minute, end: minute + 1, level }
    match @latest {
      some(latest) if latest.level == level and latest.end == minute => flat.first = latest.first
      some(latest) if latest.level != level and 0 <= minute - latest.end < still_minutes => {
        is_short = @floor is some(floor) and minute - floor < still_minutes
        if not is_short { @kept.push(latest) }

        // A flat that ends within a day of the latest is short too, so a moving tide is skipped.
        flat = last_flat(minute, levels[at..].first_items(latest.end + still_minutes - minute))
        @floor = if flat.first > minute { flat.first } else { latest.end }
      }

      else => {
        if @latest is some(latest) { @kept.push(latest) }
        @floor = none
      }
    }

    @latest = flat
    at = flat.end - first_minute
  }
}

// The flat that these levels end with.
fn last_flat(first_minute: Int, levels: [Level]) -> Flat {
  require not levels.is_empty()

  level = levels[levels.size - 1]
  var start = levels.size - 1
  while start > 0 and levels[start - 1] == level { start -= 1 }

  Flat { first: first_minute + start, end: first_minute + levels.size, level }
}

// Takes on what another part of the same file has seen.
pub fn Watch.add_all(edit self, take other: Watch) {
  if other.latest is some(latest) { @kept.push(latest) }
  @kept.append(take other.kept)
}

// Each whole stretch of still water, in order of time. No minute may have come twice.
pub fn Watch.stretches(take self) -> List<Flat> {
  var flats = take @kept
  if @latest is some(latest) { flats.push(latest) }
  join(flats).filter(flat => flat.end - flat.first >= still_minutes)
}

// Puts the flats in order, and joins those that touch and have the same level.
fn join(take flats: List<Flat>) -> List<Flat> {
  flats.sort_by_int(flat => flat.first)
  var joined = List<Flat>()
  for flat in flats {
    if joined.last() is some(last) and flat.first < last.end { panic("a minute came twice") }
    if edit joined.last() is some(last) and last.end == flat.first and last.level == flat.level {
      last.end = flat.end
    } else {
      joined.push(flat)
    }
  }

  joined
}
