import ./units { highest_height, lowest_height }

fn streaks_of(keys: [Key]) -> Streaks {
  var streaks = Streaks.new()
  for key in keys { streaks.add(key) }

  streaks
}

test "a higher table joins the streaks on both sides of a minute" {
  streaks = streaks_of([1, 1, 3, 2, 1, 1, nowhere, 2])
  expect streaks.longest()[-lowest_height..][..5].map(length => Int(length)) == [0, 2, 3, 6, 6]
  expect streaks.latest(1) == 0 and streaks.latest(highest_height) == 1
  expect streaks.lowest_lasting(1) == 2 and streaks.lowest_lasting(2) == nowhere
}

// Keys often tie, and are at both ends of the shore.
const some_keys: List<Key> = [
  lowest_height,
  lowest_height + 1,
  -1,
  0,
  1,
  highest_height - 1,
  highest_height,
  nowhere,
]

test "any keys give the streaks of checking each against each height" (choices: List<u8>) {
  keys = choices.map(choice => some_keys[choice % 8])
  streaks = streaks_of(keys)
  longest = streaks.longest()
  for height in some_keys[..7] + [-2, 2] {
    lengths = keys.split_where(key => key > height).map(streak => streak.size)
    expect longest[height - lowest_height] == (lengths.max() else 0)
    expect streaks.latest(height) == (lengths.last() else 0)
    for length in 1..=keys.size + 1 {
      expect (streaks.lowest_lasting(length) <= height) == (streaks.latest(height) >= length)
    }
  }
}
