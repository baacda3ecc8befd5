// Counts submerged, hot dry and workable minutes at every table height.
//
// A minute is dry for every table from some height up. So vector code finds that height for each
// minute, the minute is added to that height's bin, and a running total over the bins gives the
// counts at all heights. The work doesn't grow with the number of heights.
import ./units { Depth, Height, Level, highest_height, lowest_height }

// Consecutive minutes that are all hot or all mild, and all in daylight or all in the dark.
pub data Stretch { levels: [Level], is_hot: Bool, is_daylight: Bool }

// Minutes at one table height.
pub data Counts { submerged: Size, hot_dry: Size, workable: Size }

const height_count = highest_height - lowest_height + 1

pub type Tally {
  pub readonly minutes: Size,
  pub readonly clearance: Depth,
  by_height: List<Counts>,
} where by_height.size == height_count
  claim is_in_order(@by_height)

// A higher table is submerged no longer, and is hot or workable no less.
spec fn is_in_order(by_height: [Counts]) -> Bool {
  every high in 0..by_height.size {
    every low in 0..high { follows(by_height[low], by_height[high]) }
  }
}

spec fn follows(low: Counts, high: Counts) -> Bool {
  high.submerged <= low.submerged and high.hot_dry >= low.hot_dry and high.workable >= low.workable
}

pub fn Tally.at(self, height: Height) -> Counts { @by_height[height - lowest_height] }

// The counts for a table that the farmer can only get to while the water is at or below
// `wading_level`, which is in centimetres.
pub fn Tally.when_wading(self, height: Height, wading_level: Int) -> Counts {
  require wading_level >= lowest_height

  Counts { ..@at(height), workable: @at(min(height, wading_level + @clearance)).workable }
}

pub proof fn raising_never_adds_time_underwater(tally: Tally, low: Height, high: Height) {
  require low <= high
  claim tally.at(high).submerged <= tally.at(low).submerged
}

// There's a bin for each height in each of four rows, for mild and hot minutes by night and by day.
pub type Bins { minutes: Size, counts: List<u64> } where counts.size == 4 * height_count

fn row_start(is_hot: Bool, is_daylight: Bool) -> Int {
  (2 * Int(is_daylight) + Int(is_hot)) * height_count
}

pub fn Bins.new() -> Bins {
  Bins { minutes: 0, counts: List.filled(4 * height_count, u64(0)) }
}

pub fn Bins.add(edit self, stretch: Stretch) {
  start = row_start(stretch.is_hot, stretch.is_daylight)
  add_to_row(stretch.levels, edit @counts[start..start + height_count])
  @minutes += stretch.levels.size
}

pub fn Bins.add_all(edit self, other: Bins) {
  @minutes += other.minutes
  for at, count in other.counts {
    if count > 0 { @counts[at] += count }
  }
}

// A block's bin numbers stay in the first-level cache between the two loops.
const block_size = 1024

// The tide often stays in one bin for a while, and each addition to it would wait for the last. So
// this many parts of a block take turns.
const ways = 8

type BinNumber = u16 where it < height_count

simd fn add_to_row(levels: [Level], edit row: [u64]) {
  require row.size == height_count

  var numbers = [BinNumber(0); block_size], start: Size = 0
  while start < levels.size {
    size = min(block_size, levels.size - start)
    for lane in 0..size {
      // Rounding up gives the lowest height that the water doesn't cover.
      numbers[lane] = u16(Int(levels[start + lane]) - 10 * lowest_height + 9) / 10
    }

    part = size / ways
    for at in 0..part {
      for way in 0..ways { row[numbers[way * part + at]] += 1 }
    }

    for number in numbers[ways * part..size] { row[number] += 1 }

    start += size
  }
}

// Goes up through the heights. At each one, its bins' minutes stop being submerged. To work a
// table, the water has to be at least `clearance` below its top.
pub fn Bins.add_up(self, clearance: Depth) -> Tally {
  var by_height = List<Counts>(), counts = Counts { submerged: @minutes, hot_dry: 0, workable: 0 }
  by_height.reserve(height_count)
  for at in 0..height_count {
    invariant is_in_order(by_height)

    // No bin is negative, so each height's counts move one way from those of all the lower ones.
    invariant every lower in by_height { follows(lower, counts) }

    hot = @bin(at, is_hot: true, is_daylight: true) + @bin(at, is_hot: true, is_daylight: false)
    mild = @bin(at, is_hot: false, is_daylight: true) + @bin(at, is_hot: false, is_daylight: false)
    counts.submerged -= hot + mild
    counts.hot_dry += hot

    below = at - clearance
    if below >= 0 {
      counts.workable += @bin(below, is_hot: true, is_daylight: true)
        + @bin(below, is_hot: false, is_daylight: true)
    }

    by_height.push(counts)
  }

  Tally { minutes: @minutes, clearance, by_height }
}

fn Bins.bin(self, at: Int, is_hot: Bool, is_daylight: Bool) -> Size {
  Size(@counts[row_start(is_hot, is_daylight) + at])
}
