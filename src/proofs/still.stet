// What a watch has seen, and why its long flats, once they're joined, are the still stretches.
part of still

proof fn are_seen(before: [Point], points: [Point], all: Span, first: Int, end: Int) {
  require flats.are_in_a_row(points, all), all.first <= first <= end <= all.end
  claim every minute: Int, value: Int {
    if first <= minute < end and plain.is_at(points, minute, value) {
      plain.is_at(before + points[first - all.first..end - all.first], minute, value)
    }
  }
}

spec fn has_every_still_day(flats: [Flat], points: [Point]) -> Bool {
  every first: Int, value: Int, minute: Int {
    if plain.stays_at(points, first, first + 1440, value) and first <= minute < first + 1440 {
      covers(flats, minute, value)
    }
  }
}

proof fn long_ones_are_stretches(flats: [Flat], points: [Point]) {
  require are_apart(flats)
  require every flat in flats { plain.stays_at(points, flat.first, flat.end, flat.value) }

  spec long = flats.filter(flat => flat.end - flat.first >= 1440)
  claim if has_every_still_day(flats, points) { are_stretches_of(long, points) }

  if has_every_still_day(flats, points) {
    prove every flat in flats {
      if flat.end - flat.first >= 1440 {
        plain.stays_at(points, flat.first, flat.end, flat.value)
          and not plain.is_at(points, flat.first - 1, flat.value)
          and not plain.is_at(points, flat.end, flat.value)
      }
    } by {
      if flat.end - flat.first >= 1440 { has_true_ends(flats, flat, points) }
    }

    prove every first: Int, value: Int {
      if plain.stays_at(points, first, first + 1440, value) { covers(long, first, value) }
    } by {
      if plain.stays_at(points, first, first + 1440, value) {
        day_is_in_a_long_one(flats, first, value)
      }
    }
  }
}

proof fn still_days_may_be_still(points: [Point]) {
  require plain.has_one_value_a_minute(points)
  claim every first: Int, value: Int {
    if plain.stays_at(points, first, first + 1440, value) { may_be_still(points, first, value) }
  } by {
    if plain.stays_at(points, first, first + 1440, value) {
      prove every point in points {
        if first <= point.minute < first + 1440 { plain.is_at(points, point.minute, value) }
      }
    }
  }
}

proof fn is_whole(flats: [Flat], flat: Flat) {
  require are_apart(flats), flats.has(flat)
  claim not covers(flats, flat.first - 1, flat.value) and not covers(flats, flat.end, flat.value)
}

// With one more minute at either end, there'd be a still day that the flats don't cover.
proof fn has_true_ends(flats: [Flat], flat: Flat, points: [Point]) {
  require are_apart(flats), flats.has(flat), flat.end - flat.first >= 1440
  require has_every_still_day(flats, points),
    plain.stays_at(points, flat.first, flat.end, flat.value)
  claim not plain.is_at(points, flat.first - 1, flat.value)
  claim not plain.is_at(points, flat.end, flat.value)

  is_whole(flats, flat)
  if plain.is_at(points, flat.first - 1, flat.value) {
    prove plain.stays_at(points, flat.first - 1, flat.end, flat.value)
  }

  if plain.is_at(points, flat.end, flat.value) {
    prove plain.stays_at(points, flat.first, flat.end + 1, flat.value)
  }
}

proof fn day_is_in_a_long_one(flats: [Flat], first: Int, value: Int) {
  require are_apart(flats), every minute in first..first + 1440 { covers(flats, minute, value) }
  claim covers(flats.filter(flat => flat.end - flat.first >= 1440), first, value)

  if flats.first_where(each => each.first <= first < each.end and each.value == value)
      is some(flat) {
    is_whole(flats, flat)
  }
}
