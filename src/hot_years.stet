// Finds the most hot dry minutes in one calendar year, at every height.
import time
import ./units { Height, height_count, lowest_height }

// Takes the hot minutes in order of time.
pub type HotYears {
  year: Int,
  this_year: List<Size>,  // For each height, the minutes for which it's the lowest that's dry.
  earlier: List<Size>,    // For each height, the most that it had in an earlier year.
} where this_year.size == height_count, earlier.size == height_count

pub fn HotYears.new() -> HotYears {
  zeros = List.filled(height_count, Size(0))
  HotYears { year: 0, this_year: zeros, earlier: zeros }
}

pub fn HotYears.add(edit self, minute: Int, lowest_dry: Height) {
  year = time.Date.from_day_number(minute.floor_div(1440)).year
  if year < @year { panic("the years came out of order") }
  if year > @year {
    self = HotYears { year, this_year: List.filled(height_count, Size(0)), earlier: @worst() }
  }

  @this_year[lowest_dry - lowest_height] += 1
}

// By height, from the lowest.
pub fn HotYears.worst(self) -> List<Size> {
  var by_height = List<Size>(), hot_dry: Size = 0
  for at in 0..height_count {
    hot_dry += @this_year[at]
    by_height.push(max(@earlier[at], hot_dry))
  }

  by_height
}
