// What the counts mean, by checking each minute against a height. Only claims use this, and it
// shares no code with what it describes. Levels are in millimetres, and the rest in centimetres.

pub spec data Minute { level: Int, is_hot: Bool, is_daylight: Bool }

pub spec fn submerged(minutes: [Minute], height: Int) -> Int {
  minutes.count(minute => minute.level > 10 * height)
}

pub spec fn hot_dry(minutes: [Minute], height: Int) -> Int {
  minutes.count(minute => minute.is_hot and minute.level <= 10 * height)
}

// It's daylight, and the water is at least `clearance` below the table's top.
pub spec fn workable(minutes: [Minute], height: Int, clearance: Int) -> Int {
  minutes.count(minute => minute.is_daylight and 10 * height - minute.level >= 10 * clearance)
}

// The same, while the water on the ground is at most `wade` deep.
pub spec fn workable_on_foot(
  minutes: [Minute],
  height: Int,
  clearance: Int,
  ground: Int,
  wade: Int,
) -> Int {
  minutes.count(minute => {
    minute.is_daylight
      and 10 * height - minute.level >= 10 * clearance
      and minute.level - 10 * ground <= 10 * wade
  })
}
