// Counts submerged, hot dry and workable minutes at every table height.
//
// A minute is dry for every table from some height up. So vector code finds that height for each
// minute, the minute is added to that height's bin, and a running total over the bins gives the
// counts at all heights. The work doesn't grow with the number of heights.
import ./units { Depth, Height, Level, Temperature, highest_height, lowest_height }

// Consecutive minutes that are all in daylight or all in the dark, with one item for each.
pub data Stretch { levels: [Level], air: [Temperature], is_daylight: Bool }
  where levels.size == air.size

pub data Thresholds {
  hot: Temperature,  // Air this warm or warmer is hot.
  clearance: Depth,  // To work a table, the water has to be at least this far below its top.
}

// Minutes at one table height.
pub data Counts { submerged: Size, hot_dry: Size, workable: Size }

const height_count = highest_height - lowest_height + 1

pub type Tally { pub readonly minutes: Size, clearance: Depth, by_height: List<Counts> }
  where by_height.size == height_count
  claim is_in_order(@by_height)

// A higher table is submerged no longer, and is hot or workable no less.
spec fn is_in_order(by_height: [Counts]) -> Bool {
  every high in 0..by_height.size {
    every low in 0..high { follows(by_height[low], by_height[high]) }
  }
}

spec fn follows(low: Counts, high: Counts) -> Bool {
  high.submerged <= low.submerged and high.hot_dry >= low.hot_dry and high.workable >= low.workable
}

pub fn Tally.at(self, height: Height) -> Counts { @by_height[height - lowest_height] }

// The counts for a table that the farmer can only get to while the water is at or below
// `wading_level`, which is in centimetres.
pub fn Tally.when_wading(self, height: Height, wading_level: Int) -> Counts {
  require wading_level >= lowest_height

  Counts { ..@at(height), workable: @at(min(height, wading_level + @clearance)).workable }
}

pub proof fn raising_never_adds_time_underwater(tally: Tally, low: Height, high: Height) {
  require low <= high
  claim tally.at(high).submerged <= tally.at(low).submerged
}

// Each height has a bin for mild minutes, and then one for hot minutes.
const bin_count = 2 * height_count

// A block's bin numbers stay in the first-level cache between the two loops.
const block_size = 1024

simd fn add_to_bins(levels: [Level], air: [Temperature], hot: Temperature, edit bins: [Size]) {
  require air.size == levels.size, bins.size == bin_count

  var numbers = [u16(0); block_size], start: Size = 0
  while start < levels.size {
    size = min(block_size, levels.size - start)
    for lane in 0..size {
      // Rounding up gives the lowest height that the water doesn't cover.
      first_dry = u16(Int(levels[start + lane]) - 10 * lowest_height + 9) / 10
      numbers[lane] = 2 * first_dry + u16(air[start + lane] >= hot)
    }

    for number in numbers[..size] { bins[number] += 1 }

    start += size
  }
}

pub fn count(stretches: [Stretch], thresholds: Thresholds) -> Tally {
  var day = List.filled(bin_count, Size(0)), night = List.filled(bin_count, Size(0))
  var minutes: Size = 0
  for stretch in stretches {
    edit bins = if stretch.is_daylight { day } else { night }
    add_to_bins(stretch.levels, stretch.air, thresholds.hot, edit bins)
    minutes += stretch.levels.size
  }

  add_up(day, night, minutes, thresholds.clearance)
}

// Goes up through the heights. At each one, its bins' minutes stop being submerged.
fn add_up(day: [Size], night: [Size], minutes: Size, clearance: Depth) -> Tally {
  require day.size == bin_count, night.size == bin_count

  var by_height = List<Counts>(), counts = Counts { submerged: minutes, hot_dry: 0, workable: 0 }
  for at in 0..height_count {
    // No bin is negative, so each height's counts move one way from those of all the lower ones.
    invariant is_in_order(by_height)
    invariant every lower in by_height { follows(lower, counts) }

    hot = day[2 * at + 1] + night[2 * at + 1]
    counts.submerged -= day[2 * at] + night[2 * at] + hot
    counts.hot_dry += hot

    below = at - clearance
    if below >= 0 { counts.workable += day[2 * below] + day[2 * below + 1] }
    by_height.push(counts)
  }

  Tally { minutes, clearance, by_height }
}
