// Measures streaks of minutes at every height at once. Each minute has a key, and passes at every
// height from its key up. A streak is minutes in a row that pass.
part proofs/streaks

import ./units { Height, height_count, highest_height, lowest_height }

// The key of a minute that passes at no height.
pub const nowhere = highest_height + 1

pub type Key = Int where lowest_height <= it <= nowhere

// The length of the streak that ends with the last key.
pub spec fn latest_in(keys: [Int], height: Int) -> Int {
  claim 0 <= result <= keys.size

  last = keys.last() else return 0
  if last <= height { latest_in(keys[..keys.size - 1], height) + 1 } else { 0 }
}

pub spec fn longest_in(keys: [Int], height: Int) -> Int {
  claim latest_in(keys, height) <= result <= keys.size

  if keys.size == 0 { return 0 }
  max(longest_in(keys[..keys.size - 1], height), latest_in(keys, height))
}

// The minutes from `first` up to `end`. The last of them has this key, and none has a higher one.
data Step { first: Size, end: Size, key: Key }

// A minute is pushed and popped just once, so the work doesn't grow with the number of heights, or
// with how far the keys jump.
pub type Streaks {
  pub readonly keys: ProofOnly<List<Int>>,
  pub readonly minutes: Size,
  steps: List<Step>,  // These cover all the minutes, and each has a lower key than the one before.
  // For each key, the longest streak that a step with it had when it was popped.
  ended: List<Size>,
} where ended.size == height_count + 1
  claim @minutes == @keys.size and are_in_order(@steps, @minutes)
  claim every step in @steps { step.is_of(@keys) }
  claim every at, length in @ended { length <= longest_in(@keys, lowest_height + at) }
  claim every key in @keys { key >= lowest_height }
  // A streak that's longer than any at the height below has been recorded, unless it's still going.
  claim every at, length in @ended {
    is_recorded(@keys, lowest_height + at, length)
      or longest_in(@keys, lowest_height + at) == latest_in(@keys, lowest_height + at)
  }

pub fn Streaks.new() -> Streaks {
  claim result.keys == []

  Streaks {
    keys: proof_only([]),
    minutes: 0,
    steps: [],
    ended: List.filled(height_count + 1, Size(0)),
  }
}

pub inline fn Streaks.add(edit self, key: Key) {
  claim @keys == old @keys + [key]

  var first = @minutes
  while @steps.last() is some(last) and last.key <= key {
    invariant are_in_order(@steps, first) and first <= @minutes
    invariant every height: Int {
      if height >= key { latest_in(@keys, height) >= @minutes - first }
    }

    invariant every at, length in @ended { length <= longest_in(@keys, lowest_height + at) }
    invariant every at, length in @ended {
      is_recorded(@keys, lowest_height + at, length)
        or (longest_in(@keys, lowest_height + at) == latest_in(@keys, lowest_height + at)
          and (lowest_height + at >= key
            or (@steps.last() is some(top) and top.key <= lowest_height + at)))
    }

    first = last.first
    edit longest = @ended[last.key - lowest_height]
    longest = max(longest, @minutes - first)
    _ = @steps.pop()
  }

  @minutes += 1
  @keys = proof_only(@keys + [key])
  @steps.push(Step { first, end: @minutes, key })
}

// The lowest height at which the latest streak is at least this long.
pub inline fn Streaks.lowest_lasting(self, length: Size) -> Key {
  require length > 0
  claim every height: Height { (result <= height) == (latest_in(@keys, height) >= length) }

  if length > @minutes { return nowhere }
  @steps[@steps.partition_point(step => step.end <= @minutes - length)].key
}

// The length of the streak that ends with the last minute.
pub fn Streaks.latest(self, height: Height) -> Size {
  claim result == latest_in(@keys, height)

  step = @steps.get(@steps.partition_point(step => step.key > height)) else return 0
  @minutes - step.first
}

// The length of the longest streak at each height, from the lowest.
pub fn Streaks.longest(self) -> List<Size> {
  claim result.size == height_count
  claim every at, length in result { length == longest_in(@keys, lowest_height + at) }

  proof none_below_the_shore(@keys)
  var by_height = List<Size>(), longest: Size = 0
  for at in 0..height_count {
    invariant longest == longest_in(@keys, lowest_height + at - 1)

    longest = max(longest, max(@ended[at], @latest(lowest_height + at)))
    by_height.push(longest)
  }

  by_height
}
