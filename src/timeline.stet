// Finds the worst that a table would meet at each height, from the minutes in order of time.
import ./hot_years { HotYears }
import ./streaks { Streaks, nowhere }
import ./units { Depth, Height, Level, Visit, height_count }
import ./waits { Waits }

// In minutes, at one height. The wait is none if there's no visit at all.
pub data Worst { hot_year: Size, hot_spell: Size, wait: Size? }

pub type Timeline {
  end: Int,  // The minute after the latest.
  years: HotYears,
  hot_dry: Streaks,
  waits: Waits,
}

pub fn Timeline.new(visit: Visit) -> Timeline {
  Timeline {
    end: Int.min_value(),
    years: HotYears.new(),
    hot_dry: Streaks.new(),
    waits: Waits.new(visit),
  }
}

pub fn Timeline.visit(self) -> Visit { @waits.visit }

pub fn Timeline.add(edit self, number: Int, level: Level, is_hot: Bool, is_daylight: Bool) {
  if number < @end { panic("the minutes came out of order") }
  follows_hole = number > @end
  @end = number + 1

  lowest_dry = Height(Int(level).ceil_div(10))
  if is_hot { @years.add(number, lowest_dry) }
  if follows_hole { @hot_dry.add(nowhere) }
  @hot_dry.add(if is_hot { lowest_dry } else { nowhere })
  @waits.add(if is_daylight { lowest_dry } else { nowhere }, follows_hole)
}

// By height, from the lowest. To work a table, the water has to be at least `clearance` below its
// top.
pub fn Timeline.worst(self, clearance: Depth) -> List<Worst> {
  (years, spells, waits) = (@years.worst(), @hot_dry.longest(), @waits.longest())
  List.filled_by(height_count, at => Worst {
    hot_year: years[at],
    hot_spell: spells[at],
    wait: if at >= clearance { waits[at - clearance] } else { none },
  })
}
