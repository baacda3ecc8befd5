import random
import ./units { Depth, Height, Level, Temperature }

// Consecutive minutes that are all in daylight or all in the dark, with one item for each.
data Minutes { levels: [Level], air: [Temperature], is_daylight: Bool }

data Thresholds { hot: Temperature, clearance: Depth }

// Cuts the minutes wherever the air crosses the threshold, and tallies them.
fn count(segments: [Minutes], thresholds: Thresholds) -> Tally {
  var bins = Bins.new()
  for Minutes { levels, air, is_daylight } in segments {
    var start: Size = 0
    for spell in air.chunks_by(temperature => temperature >= thresholds.hot) {
      is_hot = spell[0] >= thresholds.hot
      bins.add(Segment {
        first_minute: 0,
        levels: levels[start..start + spell.size],
        is_hot,
        is_daylight,
      })

      start += spell.size
    }
  }

  bins.add_up(thresholds.clearance)
}

// The plain version checks each minute against one height.
fn plain_counts(segments: [Minutes], thresholds: Thresholds, height: Height) -> Counts {
  var counts = Counts { submerged: 0, hot_dry: 0, workable: 0 }
  for segment in segments {
    for minute, level in segment.levels {
      is_submerged = level > 10 * height
      if is_submerged { counts.submerged += 1 }
      if not is_submerged and segment.air[minute] >= thresholds.hot { counts.hot_dry += 1 }
      if segment.is_daylight and level <= 10 * (height - thresholds.clearance) {
        counts.workable += 1
      }
    }
  }

  counts
}

const usual = Thresholds { hot: 2800, clearance: 10 }

test "water that's level with the table leaves it dry, and air at the threshold is hot" {
  levels: List<Level> = [2899, 2900, 2901, 2999, 3000, 3001]
  air: List<Temperature> = [2799, 2800, 0, 2801, 2800, 4000]
  tally = count([Minutes { levels, air, is_daylight: true }], usual)
  expect tally.minutes == 6
  expect tally.at(300) == Counts { submerged: 1, hot_dry: 3, workable: 2 }
}

test "nobody works in the dark" {
  levels: List<Level> = [0]
  air: List<Temperature> = [3000]
  tally = count([Minutes { levels, air, is_daylight: false }], usual)
  expect tally.at(300) == Counts { submerged: 0, hot_dry: 1, workable: 0 }
}

test "water that's too deep to wade stops work, however high the table" {
  levels: List<Level> = [2700, 2701, 2900, 2901]
  air: List<Temperature> = [0, 0, 0, 3000]
  tally = count([Minutes { levels, air, is_daylight: true }], usual)
  expect tally.when_wading(300, 270) == Counts { submerged: 0, hot_dry: 1, workable: 1 }
  expect tally.when_wading(300, 6000) == Counts { submerged: 0, hot_dry: 1, workable: 3 }
}

test "wading and clearance each rule out their own minutes" {
  levels = List.filled_by(200, at => Level(at - 100))
  tally = count(
    [Minutes { levels, air: List.filled(200, Temperature(0)), is_daylight: true }],
    Thresholds { hot: 1, clearance: each(0, 3) },
  )
  for height in -12..=15 {
    for wading_level in -12..=12 {
      expect tally.when_wading(height, wading_level).workable == levels.count(
        level => level <= 10 * wading_level and level + 10 * tally.clearance <= 10 * height
      )
    }
  }
}

test "the extreme levels match the plain version at every height" {
  levels: List<Level> = [-30_000, -29_999, -11, -10, -9, -1, 0, 1, 29_991, 30_000]
  air: List<Temperature> = [30_000, -30_000, 0, 1, -1, 2800, 2799, 0, 0, 2800]
  segments = [Minutes { levels, air, is_daylight: true }]
  thresholds = Thresholds { hot: each(-30_000, 2800), clearance: each(0, 7, 3000) }
  tally = count(segments, thresholds)
  for height in lowest_height..=highest_height {
    expect tally.at(height) == plain_counts(segments, thresholds, height)
  }
}

test "any minutes match the plain version" (
  minutes: List<(Level, Temperature)>,
  dusk: u8,
  thresholds: Thresholds,
  height: Height,
) {
  levels = minutes.map(minute => minute.0)
  air = minutes.map(minute => minute.1)
  cut = Int(dusk) % (minutes.size + 1)
  segments = [
    Minutes { levels: levels[..cut], air: air[..cut], is_daylight: true },
    Minutes { levels: levels[cut..], air: air[cut..], is_daylight: false },
  ]
  tally = count(segments, thresholds)
  expect tally.minutes == minutes.size
  expect tally.at(height) == plain_counts(segments, thresholds, height)

  // A count changes at the heights beside each level, which a generated height seldom hits.
  for level in levels {
    for near in Int(level) / 10 - 1..=Int(level) / 10 + 1 {
      for offset in [0, thresholds.clearance] {
        other = Height.of(near + offset) else continue
        expect tally.at(other) == plain_counts(segments, thresholds, other)
      }
    }
  }
}

test "segments that end around a vector or a block match the plain version" {
  size = each(0, 1, 15, 16, 17, 63, 64, 65, 1023, 1024, 1025, 2048, 2500)
  var rng = random.new(u64(size))
  levels = List.filled_by(size, _ => Level(rng.below(400) - 200))
  spread = each(1, 10)  // With just one temperature, a segment isn't cut.
  air = List.filled_by(size, _ => Temperature(2795 + rng.below(spread)))
  segments = [
    Minutes { levels, air, is_daylight: true },
    Minutes { levels: levels[size / 3..], air: air[size / 3..], is_daylight: false },
  ]
  tally = count(segments, usual)
  for height in -22..=32 {
    expect tally.at(height) == plain_counts(segments, usual, height)
  }
}
