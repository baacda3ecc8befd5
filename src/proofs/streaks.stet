// What the steps say of the streaks, and how those change with the height.
part of streaks

spec fn are_in_order(steps: [Step], end: Int) -> Bool {
  (steps.last()?.end else 0) == end and every at, step in steps {
    step.first < step.end
      and step.first == (if at == 0 { 0 } else { steps[at - 1].end })
      and every earlier in 0..at {
        steps[earlier].end <= step.first and steps[earlier].key > step.key
      }
  }
}

// The latest streak has all of the step from its key up, and none of it below that.
spec fn Step.is_of(self, keys: [Int]) -> Bool {
  every height: Int {
    if height >= @key {
      latest_in(keys, height) >= keys.size - @first
    } else {
      latest_in(keys, height) <= keys.size - @end
    }
  }
}

spec fn is_recorded(keys: [Int], height: Int, length: Int) -> Bool {
  longest_in(keys, height) <= max(length, longest_in(keys, height - 1))
}

proof fn higher_is_longer(keys: [Int], low: Int, high: Int) {
  require low <= high

  about longest_in(keys, low), longest_in(keys, high)
  claim latest_in(keys, low) <= latest_in(keys, high)
  claim longest_in(keys, low) <= longest_in(keys, high)
}

proof fn none_below_the_shore(keys: [Int]) {
  require every key in keys { key >= lowest_height }
  claim longest_in(keys, lowest_height - 1) == 0
}
