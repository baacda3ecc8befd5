// Why the bins give the plain version's counts.
part of tally

// The position of the lowest height that the water doesn't cover.
spec fn column(level: Int) -> Int { (level - 10 * lowest_height + 9) / 10 }

spec fn in_column(levels: [Level], at: Int) -> Int { levels.count(level => column(level) == at) }

spec fn in_bin(minutes: [Minute], bin: Int) -> Int {
  minutes.count(each => row_start(each.is_hot, each.is_daylight) + column(each.level) == bin)
}

// The same, for the bin in this column and the row of this heat and light.
spec fn alike(minutes: [Minute], at: Int, is_hot: Bool, is_daylight: Bool) -> Int {
  minutes.count(each => {
    column(each.level) == at and each.is_hot == is_hot and each.is_daylight == is_daylight
  })
}

// How many of the numbers from `from` up to `to` are this bin's.
spec fn among(numbers: [BinNumber], from: Int, to: Int, bin: Int) -> Int {
  range_list(from, to).count(at => numbers.get(at) is some(number) and number == bin)
}

// The same, among the first `done` numbers of each of the first `count` parts.
spec fn in_parts(numbers: [BinNumber], part: Int, count: Int, done: Int, bin: Int) -> Int {
  decreases count

  if count <= 0 { return 0 }
  start = (count - 1) * part
  in_parts(numbers, part, count - 1, done, bin) + among(numbers, start, start + done, bin)
}

// From one height to the next, the plain counts change by just what's in the bins.
proof fn one_higher(minutes: [Minute], at: Int, clearance: Int) {
  require every minute in minutes { 10 * lowest_height <= minute.level }

  spec height = lowest_height + at
  spec hot = alike(minutes, at, true, true) + alike(minutes, at, true, false)
  spec mild = alike(minutes, at, false, true) + alike(minutes, at, false, false)
  spec light =
    alike(minutes, at - clearance, true, true) + alike(minutes, at - clearance, false, true)
  claim plain.submerged(minutes, height) == plain.submerged(minutes, height - 1) - hot - mild
  claim plain.hot_dry(minutes, height) == plain.hot_dry(minutes, height - 1) + hot
  claim plain.workable(minutes, height, clearance)
    == plain.workable(minutes, height - 1, clearance) + light
}
