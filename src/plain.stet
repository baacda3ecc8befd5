// What the counts mean, by checking each minute against a height. Only claims use this, and it
// shares no code with what it describes. Levels are in millimetres, and the rest in centimetres.
import ./units { Sample }

// A level or a temperature at the start of a minute. Minutes are numbered from 1970.
pub spec data Point { minute: Int, value: Int }

pub spec fn by_minute(first: Int, values: [Sample]) -> [Point] {
  claim result.size == values.size
  claim every at, point in result { point == Point { minute: first + at, value: values[at] } }

  range_list(0, values.size).map(at => Point { minute: first + at, value: values.get(at) else 0 })
}

// How many of the points are for this minute, and how many of those are at least `least`.
pub spec fn times_given(points: [Point], minute: Int) -> Int {
  points.count(point => point.minute == minute)
}

pub spec fn times_at_least(points: [Point], minute: Int, least: Int) -> Int {
  points.count(point => point.minute == minute and point.value >= least)
}

pub proof fn consecutive(points: [Point], first: Int, minute: Int) {
  require every at, point in points { point.minute == first + at }
  claim times_given(points, minute) == Int(first <= minute < first + points.size)
  claim every least: Int {
    times_at_least(points, minute, least)
      == Int(first <= minute < first + points.size and points[minute - first].value >= least)
  }

  decreases points.size

  if points.size > 0 { consecutive(points[..points.size - 1], first, minute) }
}

// This minute is known, and has this value.
pub spec fn is_at(points: [Point], minute: Int, value: Int) -> Bool {
  points.has(Point { minute, value })
}

pub spec fn stays_at(points: [Point], first: Int, end: Int, value: Int) -> Bool {
  every minute in first..end { is_at(points, minute, value) }
}

pub spec fn has_one_value_a_minute(points: [Point]) -> Bool {
  every one in points {
    every other in points {
      if one.minute == other.minute { one.value == other.value }
    }
  }
}

pub spec data Minute { number: Int, level: Int, is_hot: Bool, is_daylight: Bool }

// How many times the minute with this number is among them.
pub spec fn times_counted(minutes: [Minute], number: Int) -> Int {
  minutes.count(minute => minute.number == number)
}

pub spec fn submerged(minutes: [Minute], height: Int) -> Int {
  minutes.count(minute => minute.level > 10 * height)
}

pub spec fn hot_dry(minutes: [Minute], height: Int) -> Int {
  minutes.count(minute => minute.is_hot and minute.level <= 10 * height)
}

// It's daylight, and the water is at least `clearance` below the table's top.
pub spec fn workable(minutes: [Minute], height: Int, clearance: Int) -> Int {
  minutes.count(minute => minute.is_daylight and 10 * height - minute.level >= 10 * clearance)
}

// The same, while the water on the ground is at most `wade` deep.
pub spec fn workable_on_foot(
  minutes: [Minute],
  height: Int,
  clearance: Int,
  ground: Int,
  wade: Int,
) -> Int {
  minutes.count(minute => {
    minute.is_daylight
      and 10 * height - minute.level >= 10 * clearance
      and minute.level - 10 * ground <= 10 * wade
  })
}
