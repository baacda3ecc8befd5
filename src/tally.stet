// Counts submerged, hot dry and workable minutes at every table height.
//
// A minute is dry for every table from some height up. So vector code finds that height for each
// minute, the minute is added to that height's bin, and a running total over the bins gives the
// counts at all heights. The work doesn't grow with the number of heights.
part proofs/tally

import ./plain { Minute }
import ./plain_worst
import ./timeline { Timeline, Worst }
import ./units { Depth, Height, Level, Visit, height_count, highest_height, lowest_height }

// Consecutive minutes that are all hot or all mild, and all in daylight or all in the dark.
pub data Segment { first_minute: Int, levels: [Level], is_hot: Bool, is_daylight: Bool }

pub spec fn Segment.minutes(self) -> [Minute] {
  plain.by_minute(@first_minute, @levels).map(point => {
    Minute { number: point.minute, level: point.value, is_hot: @is_hot, is_daylight: @is_daylight }
  })
}

// Minutes at one table height. The worst cases are only there if they were asked for.
pub data Counts { submerged: Size, hot_dry: Size, workable: Size, worst: Worst? = none }

// The counts at every height, which are the plain version's for the minutes in `counted`.
pub type Tally {
  pub readonly counted: ProofOnly<List<Minute>>,
  pub readonly minutes: Size,
  pub readonly clearance: Depth,
  pub readonly visit: Visit?,  // It's none if the worst cases weren't asked for.
  by_height: List<Counts>,
} where by_height.size == height_count
  claim is_in_order(@by_height)
  claim @minutes == @counted.size
  claim every at, counts in @by_height {
    counts.are_plain(@counted, lowest_height + at, @clearance)
  }
  claim @visit is none or plain_worst.is_in_time_order(@counted)
  claim every counts in @by_height { (counts.worst is none) == (@visit is none) }
  claim every at, counts in @by_height {
    counts.has_plain_worst(@counted, lowest_height + at, @clearance, @visit)
  }
  claim every high in 0..height_count {
    every low in 0..high { worst_follows(@by_height[low], @by_height[high]) }
  }

pub spec fn Counts.are_plain(self, minutes: [Minute], height: Int, clearance: Int) -> Bool {
  opaque

  @submerged == plain.submerged(minutes, height)
    and @hot_dry == plain.hot_dry(minutes, height)
    and @workable == plain.workable(minutes, height, clearance)
}

pub spec fn Counts.has_plain_worst(
  self,
  minutes: [Minute],
  height: Int,
  clearance: Int,
  visit: Visit?,
) -> Bool {
  opaque

  if visit is some(length) {
    @worst is some(worst) and worst.is_plain(minutes, height, clearance, length)
  } else {
    true
  }
}

// A higher table is submerged no longer, and is hot or workable no less.
spec fn is_in_order(by_height: [Counts]) -> Bool {
  every high in 0..by_height.size {
    every low in 0..high { follows(by_height[low], by_height[high]) }
  }
}

spec fn follows(low: Counts, high: Counts) -> Bool {
  high.submerged <= low.submerged and high.hot_dry >= low.hot_dry and high.workable >= low.workable
}

spec fn worst_follows(low: Counts, high: Counts) -> Bool {
  if low.worst is some(lower) and high.worst is some(higher) { higher.follows(lower) } else { true }
}

pub fn Tally.at(self, height: Height) -> Counts {
  claim result.are_plain(@counted, height, @clearance)
  claim result.has_plain_worst(@counted, height, @clearance, @visit)

  @by_height[height - lowest_height]
}

// The counts for a table that the farmer can only get to while the water is at or below
// `wading_level`, which is in centimetres.
pub fn Tally.when_wading(self, height: Height, wading_level: Int) -> Counts {
  require wading_level >= lowest_height

  highest_useful = min(wading_level, height - @clearance) + @clearance
  reached = @at(highest_useful)
  var counts = Counts { ..@at(height), workable: reached.workable }
  if edit counts.worst is some(worst) { worst.wait = reached.worst?.wait }
  counts
}

pub proof fn wading_is_plain(tally: Tally, height: Height, ground: Height, wade: Depth) {
  spec counts = tally.when_wading(height, ground + wade)
  claim counts.submerged == plain.submerged(tally.counted, height)
  claim counts.hot_dry == plain.hot_dry(tally.counted, height)
  claim counts.workable
    == plain.workable_on_foot(tally.counted, height, tally.clearance, ground, wade)
  claim if tally.visit is some(visit) {
    counts.worst is some(worst)
      and worst.hot_year == plain_worst.worst_year(tally.counted, height)
      and worst.hot_spell == plain_worst.hot_spell(tally.counted, height)
      and worst.wait == plain_worst.longest_wait(
        tally.counted,
        visit,
        min(height - tally.clearance, ground + wade),
      )
  }
}

pub proof fn raising_never_adds_time_underwater(tally: Tally, low: Height, high: Height) {
  require low <= high
  claim tally.at(high).submerged <= tally.at(low).submerged
}

// The heat is no less and the wait is no longer, however deep the farmer can wade.
pub proof fn raising_trades_heat_for_visits(
  tally: Tally,
  low: Height,
  high: Height,
  wading_level: Int,
) {
  require low <= high, wading_level >= lowest_height, tally.visit is not none
  claim tally.when_wading(low, wading_level).worst is some(lower)
    and tally.when_wading(high, wading_level).worst is some(higher)
    and higher.follows(lower)
}

// There's a bin for each height in each of four rows, for mild and hot minutes by night and by day.
// `added` has the minutes that went in. The worst cases depend on their order, so those need a
// timeline too.
pub type Bins {
  pub readonly added: ProofOnly<List<Minute>>,
  pub readonly minutes: Size,
  counts: List<u64>,
  timeline: Timeline?,
} where counts.size == 4 * height_count
  claim @minutes == @added.size
  claim every minute in @added { 10 * lowest_height <= minute.level <= 10 * highest_height }
  claim every bin, count in @counts { count == in_bin(@added, bin) }
  claim if @timeline is some(timeline) { timeline.added == @added }

fn row_start(is_hot: Bool, is_daylight: Bool) -> Int {
  (2 * Int(is_daylight) + Int(is_hot)) * height_count
}

// With a `visit`, it finds the worst cases too, and has to be given all the minutes in order.
pub fn Bins.new(visit: Visit? = none) -> Bins {
  claim result.added == []

  Bins {
    added: proof_only([]),
    minutes: 0,
    counts: List.filled(4 * height_count, u64(0)),
    timeline: visit.map(length => Timeline.new(length)),
  }
}

pub fn Bins.add(edit self, segment: Segment) {
  claim @added == old @added + segment.minutes()

  start = row_start(segment.is_hot, segment.is_daylight)
  add_to_row(segment.levels, edit @counts[start..start + height_count])
  if edit @timeline is some(timeline) { add_in_order(segment, edit timeline) }
  @minutes += segment.levels.size
  @added = proof_only(@added + segment.minutes())
}

fn add_in_order(segment: Segment, edit timeline: Timeline) {
  claim timeline.added == old timeline.added + segment.minutes()

  for at, level in segment.levels {
    timeline.add(segment.first_minute + at, level, segment.is_hot, segment.is_daylight)
  }
}

pub fn Bins.add_all(edit self, other: Bins) {
  claim @added == old @added + other.added

  if @timeline is not none or other.timeline is not none { panic("a timeline can't be shared out") }
  @minutes += other.minutes
  @added = proof_only(@added + other.added)
  for at, count in other.counts {
    invariant every bin, total in @counts {
      total == (old @counts)[bin] + if bin < at { other.counts[bin] } else { 0 }
    }

    if count > 0 { @counts[at] += count }
  }
}

// A block's bin numbers stay in the first-level cache between the two loops.
const block_size = 1024

// The tide often stays in one bin for a while, and each addition to it would wait for the last. So
// this many parts of a block take turns.
const ways = 8

type BinNumber = u16 where it < height_count

simd fn add_to_row(levels: [Level], edit row: [u64]) {
  require row.size == height_count
  claim every at, count in row { count == (old row)[at] + in_column(levels, at) }

  var numbers = [BinNumber(0); block_size], start: Size = 0
  while start < levels.size {
    invariant every at, count in row { count == (old row)[at] + in_column(levels[..start], at) }

    size = min(block_size, levels.size - start)
    for lane in 0..size {
      // Rounding up gives the lowest height that the water doesn't cover.
      numbers[lane] = u16(Int(levels[start + lane]) - 10 * lowest_height + 9) / 10
    }

    add_ones(numbers[..size], edit row)

    start += size
  }
}

// Adds one to each of these bins.
inline fn add_ones(numbers: [BinNumber], edit row: [u64]) {
  require row.size == height_count
  claim every bin, count in row {
    count == (old row)[bin] + among(numbers, 0, numbers.size, bin)
  }

  part = numbers.size / ways
  for at in 0..part {
    invariant every bin, count in row {
      count == (old row)[bin] + in_parts(numbers, part, ways, at, bin)
    }

    for way in 0..ways {
      invariant every bin, count in row {
        count
          == (old row)[bin]
            + in_parts(numbers, part, ways, at, bin)
            + in_parts(numbers, part, way, at + 1, bin)
            - in_parts(numbers, part, way, at, bin)
      }

      row[numbers[way * part + at]] += 1
    }
  }

  prove every bin in 0..height_count {
    in_parts(numbers, part, ways, part, bin) == among(numbers, 0, ways * part, bin)
  }

  for at in ways * part..numbers.size {
    invariant every bin, count in row { count == (old row)[bin] + among(numbers, 0, at, bin) }

    row[numbers[at]] += 1
  }
}

// Goes up through the heights. At each one, its bins' minutes stop being submerged. To work a
// table, the water has to be at least `clearance` below its top.
pub fn Bins.add_up(self, clearance: Depth) -> Tally {
  claim result.counted == @added and result.clearance == clearance

  worst = @timeline?.worst(clearance)
  var by_height = List<Counts>(), counts = Counts { submerged: @minutes, hot_dry: 0, workable: 0 }
  by_height.reserve(height_count)
  for at in 0..height_count {
    invariant counts.are_plain(@added, lowest_height + at - 1, clearance)

    // No bin is negative, so each height's counts move one way from those of all the lower ones.
    invariant every lower in by_height { follows(lower, counts) }
    invariant every done, lower in by_height { lower.worst == worst.map(cases => cases[done]) }

    hot = @bin(at, is_hot: true, is_daylight: true) + @bin(at, is_hot: true, is_daylight: false)
    mild = @bin(at, is_hot: false, is_daylight: true) + @bin(at, is_hot: false, is_daylight: false)
    counts.submerged -= hot + mild
    counts.hot_dry += hot

    below = at - clearance
    if below >= 0 {
      counts.workable += @bin(below, is_hot: true, is_daylight: true)
        + @bin(below, is_hot: false, is_daylight: true)
    }

    proof one_higher(@added, at, clearance)
    by_height.push(Counts { ..counts, worst: worst.map(cases => cases[at]) })
  }

  Tally { counted: @added, minutes: @minutes, clearance, visit: @timeline?.visit(), by_height }
}

fn Bins.bin(self, at: Int, is_hot: Bool, is_daylight: Bool) -> Size {
  require 0 <= at < height_count
  claim result == alike(@added, at, is_hot, is_daylight)

  Size(@counts[row_start(is_hot, is_daylight) + at])
}
