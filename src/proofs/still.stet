// What a watch has seen, and why its long flats, once they're joined, are the still stretches.
part of still

proof fn are_seen(before: [Point], first: Int, levels: [Level]) {
  spec points = plain.by_minute(first, levels)
  claim every minute in first..first + levels.size {
    plain.is_at(before + points, minute, levels[minute - first])
  }
}

spec fn has_every_still_day(flats: [Flat], water: [Point]) -> Bool {
  every first: Int, level: Int, minute: Int {
    if plain.stays_at(water, first, first + 1440, level) and first <= minute < first + 1440 {
      covers(flats, minute, level)
    }
  }
}

proof fn long_ones_are_stretches(flats: [Flat], water: [Point]) {
  require are_apart(flats)
  require every flat in flats { plain.stays_at(water, flat.first, flat.end, flat.level) }

  spec long = flats.filter(flat => flat.end - flat.first >= 1440)
  claim if has_every_still_day(flats, water) { are_stretches_of(long, water) }

  if has_every_still_day(flats, water) {
    prove every flat in flats {
      if flat.end - flat.first >= 1440 {
        plain.stays_at(water, flat.first, flat.end, flat.level)
          and not plain.is_at(water, flat.first - 1, flat.level)
          and not plain.is_at(water, flat.end, flat.level)
      }
    } by {
      if flat.end - flat.first >= 1440 { has_true_ends(flats, flat, water) }
    }

    prove every first: Int, level: Int {
      if plain.stays_at(water, first, first + 1440, level) { covers(long, first, level) }
    } by {
      if plain.stays_at(water, first, first + 1440, level) {
        day_is_in_a_long_one(flats, first, level)
      }
    }
  }
}

proof fn still_days_may_be_still(water: [Point]) {
  require plain.has_one_level_a_minute(water)
  claim every first: Int, level: Int {
    if plain.stays_at(water, first, first + 1440, level) { may_be_still(water, first, level) }
  } by {
    if plain.stays_at(water, first, first + 1440, level) {
      prove every point in water {
        if first <= point.minute < first + 1440 { plain.is_at(water, point.minute, level) }
      }
    }
  }
}

proof fn is_whole(flats: [Flat], flat: Flat) {
  require are_apart(flats), flats.has(flat)
  claim not covers(flats, flat.first - 1, flat.level) and not covers(flats, flat.end, flat.level)
}

// With one more minute at either end, there'd be a still day that the flats don't cover.
proof fn has_true_ends(flats: [Flat], flat: Flat, water: [Point]) {
  require are_apart(flats), flats.has(flat), flat.end - flat.first >= 1440
  require has_every_still_day(flats, water), plain.stays_at(water, flat.first, flat.end, flat.level)
  claim not plain.is_at(water, flat.first - 1, flat.level)
  claim not plain.is_at(water, flat.end, flat.level)

  is_whole(flats, flat)
  if plain.is_at(water, flat.first - 1, flat.level) {
    prove plain.stays_at(water, flat.first - 1, flat.end, flat.level)
  }

  if plain.is_at(water, flat.end, flat.level) {
    prove plain.stays_at(water, flat.first, flat.end + 1, flat.level)
  }
}

proof fn day_is_in_a_long_one(flats: [Flat], first: Int, level: Int) {
  require are_apart(flats), every minute in first..first + 1440 { covers(flats, minute, level) }
  claim covers(flats.filter(flat => flat.end - flat.first >= 1440), first, level)

  if flats.first_where(each => each.first <= first < each.end and each.level == level)
      is some(flat) {
    is_whole(flats, flat)
  }
}
