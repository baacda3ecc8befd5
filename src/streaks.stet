// Measures streaks of minutes at every height at once. Each minute has a key, and passes at every
// height from its key up. A streak is minutes in a row that pass.
import ./units { Height, height_count, highest_height, lowest_height }

// The key of a minute that passes at no height.
pub const nowhere = highest_height + 1

pub type Key = Int where lowest_height <= it <= nowhere

// The minutes from `first` up to `end`. The last of them has this key, and none has a higher one.
data Step { first: Size, end: Size, key: Key }

// A minute is pushed and popped just once, so the work doesn't grow with the number of heights, or
// with how far the keys jump.
pub type Streaks {
  pub readonly minutes: Size,
  steps: List<Step>,  // These cover all the minutes, and each has a lower key than the one before.
  // For each key, the longest streak that a step with it had when it was popped.
  ended: List<Size>,
} where ended.size == height_count + 1

pub fn Streaks.new() -> Streaks {
  Streaks { minutes: 0, steps: [], ended: List.filled(height_count + 1, Size(0)) }
}

pub inline fn Streaks.add(edit self, key: Key) {
  var first = @minutes
  while @steps.last() is some(last) and last.key <= key {
    first = last.first
    edit longest = @ended[last.key - lowest_height]
    longest = max(longest, @minutes - first)
    _ = @steps.pop()
  }

  @minutes += 1
  @steps.push(Step { first, end: @minutes, key })
}

// The lowest height at which the latest streak is at least this long.
pub inline fn Streaks.lowest_lasting(self, length: Size) -> Key {
  require length > 0

  if length > @minutes { return nowhere }
  @steps[@steps.partition_point(step => step.end <= @minutes - length)].key
}

// The length of the streak that ends with the last minute.
pub fn Streaks.latest(self, height: Height) -> Size {
  step = @steps.get(@steps.partition_point(step => step.key > height)) else return 0
  @minutes - step.first
}

// The length of the longest streak at each height, from the lowest.
pub fn Streaks.longest(self) -> List<Size> {
  var by_height = List<Size>(), longest: Size = 0
  for at in 0..height_count {
    longest = max(longest, max(@ended[at], @latest(lowest_height + at)))
    by_height.push(longest)
  }

  by_height
}
