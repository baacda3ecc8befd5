// Finds the worst that a table would meet at each height, from the minutes in order of time.
import ./hot_years { HotYears }
import ./streaks { Streaks, nowhere }
import ./units { Height, Level, height_count, lowest_height }

// In minutes, at one height.
pub data Worst { hot_year: Size, hot_spell: Size }

pub type Timeline {
  end: Int,  // The minute after the latest.
  years: HotYears,
  hot_dry: Streaks,
}

pub fn Timeline.new() -> Timeline {
  Timeline { end: Int.min_value(), years: HotYears.new(), hot_dry: Streaks.new() }
}

pub fn Timeline.add(edit self, number: Int, level: Level, is_hot: Bool) {
  if number < @end { panic("the minutes came out of order") }
  if number > @end { @hot_dry.add(nowhere) }  // A hole ends a streak.
  @end = number + 1

  lowest_dry = Height(Int(level).ceil_div(10))
  if is_hot { @years.add(number, lowest_dry) }
  @hot_dry.add(if is_hot { lowest_dry } else { nowhere })
}

// By height, from the lowest.
pub fn Timeline.worst(self) -> List<Worst> {
  (years, spells) = (@years.worst(), @hot_dry.longest())
  List.filled_by(height_count, at => Worst { hot_year: years[at], hot_spell: spells[at] })
}
