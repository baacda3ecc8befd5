// Finds the most hot dry minutes in one calendar year, at every height.
import time
import ./plain { Minute }
import ./plain_worst { hot_dry_in, worst_year, year_of }
import ./streaks { Key, nowhere }
import ./units { height_count, highest_height, lowest_height }

// Takes the minutes in order of time.
pub type HotYears {
  pub readonly added: ProofOnly<List<Minute>>,
  year: Int,
  this_year: List<Size>,  // For each height, the minutes for which it's the lowest that's dry.
  earlier: List<Size>,    // For each height, the most that it had in an earlier year.
} where this_year.size == height_count, earlier.size == height_count
  claim every minute in @added {
    if minute.is_hot {
      year_of(minute) <= @year and minute.level > 10 * (lowest_height - 1)
    }
  }
  claim every at, count in @this_year {
    count
      == hot_dry_in(@year, @added, lowest_height + at)
        - hot_dry_in(@year, @added, lowest_height + at - 1)
  }
  claim every at, most in @earlier {
    worst_year(@added, lowest_height + at)
      == max(most, hot_dry_in(@year, @added, lowest_height + at))
  }

pub fn HotYears.new() -> HotYears {
  claim result.added == []

  zeros = List.filled(height_count, Size(0))
  HotYears { added: proof_only([]), year: 0, this_year: zeros, earlier: zeros }
}

// The minute is hot and dry from `lowest_hot_dry` up.
pub fn HotYears.add(edit self, number: Int, lowest_hot_dry: Key, minute: ProofOnly<Minute>) {
  proved require minute.number == number
  proved require lowest_hot_dry == if minute.is_hot { minute.level.ceil_div(10) } else { nowhere }
  proved require minute.level <= 10 * highest_height
  claim @added == old @added + [minute]

  if lowest_hot_dry != nowhere {
    @move_to(time.Date.from_day_number(number.floor_div(1440)).year)
    @this_year[lowest_hot_dry - lowest_height] += 1
  }

  @added = proof_only(@added + [minute])
}

inline fn HotYears.move_to(edit self, year: Int) {
  claim @year == year and @added == old @added

  if year < @year { panic("the years came out of order") }
  if year > @year {
    self = HotYears {
      added: @added,
      year,
      this_year: List.filled(height_count, Size(0)),
      earlier: @worst(),
    }
  }
}

// By height, from the lowest.
pub fn HotYears.worst(self) -> List<Size> {
  claim result.size == height_count
  claim every at, most in result { most == worst_year(@added, lowest_height + at) }

  var by_height = List<Size>(), hot_dry: Size = 0
  for at in 0..height_count {
    invariant hot_dry == hot_dry_in(@year, @added, lowest_height + at - 1)

    hot_dry += @this_year[at]
    by_height.push(max(@earlier[at], hot_dry))
  }

  by_height
}
