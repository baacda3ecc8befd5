// Finds the worst that a table would meet at each height, from the minutes in order of time.
import ./hot_years { HotYears }
import ./plain { Minute }
import ./plain_worst
import ./streaks { Streaks, latest_in, longest_in, nowhere }
import ./units { Depth, Height, Level, Visit, height_count, lowest_height }
import ./waits { Waits }

// In minutes, at one height. The wait is none if there's no visit at all.
pub data Worst { hot_year: Size, hot_spell: Size, wait: Size? }

pub spec fn Worst.is_plain(
  self,
  minutes: [Minute],
  height: Int,
  clearance: Int,
  visit: Int,
) -> Bool {
  @hot_year == plain_worst.worst_year(minutes, height)
    and @hot_spell == plain_worst.hot_spell(minutes, height)
    and @wait == plain_worst.longest_wait(minutes, visit, height - clearance)
}

// A higher table is no cooler, and its wait is no longer.
pub spec fn Worst.follows(self, low: Worst) -> Bool {
  @hot_year >= low.hot_year
    and @hot_spell >= low.hot_spell
    and plain_worst.is_no_longer(@wait, low.wait)
}

pub type Timeline {
  pub readonly added: ProofOnly<List<Minute>>,
  end: Int,  // The minute after the latest.
  years: HotYears,
  hot_dry: Streaks,
  waits: Waits,
}
  claim @years.added == @added and @waits.added == @added
  claim plain_worst.is_in_time_order(@added)
  claim if @added.last() is some(last) { @end == last.number + 1 }
  claim every minute in @added { minute.level >= 10 * lowest_height }
  claim every height: Height {
    latest_in(@hot_dry.keys, height) == plain_worst.spell_so_far(@added, height)
      and longest_in(@hot_dry.keys, height) == plain_worst.hot_spell(@added, height)
  }

pub fn Timeline.new(visit: Visit) -> Timeline {
  claim result.added == [] and result.visit() == visit

  Timeline {
    added: proof_only([]),
    end: Int.min_value(),
    years: HotYears.new(),
    hot_dry: Streaks.new(),
    waits: Waits.new(visit),
  }
}

pub fn Timeline.visit(self) -> Visit { @waits.visit }

pub fn Timeline.add(edit self, number: Int, level: Level, is_hot: Bool, is_daylight: Bool) {
  spec minute = Minute { number, level, is_hot, is_daylight }
  claim @added == old @added + [minute] and @visit() == old @visit()

  if number < @end { panic("the minutes came out of order") }
  follows_hole = number > @end
  @end = number + 1

  lowest_dry = Height(Int(level).ceil_div(10))
  lowest_hot_dry = if is_hot { lowest_dry } else { nowhere }
  @years.add(number, lowest_hot_dry, proof_only(minute))
  if follows_hole { @hot_dry.add(nowhere) }
  @hot_dry.add(lowest_hot_dry)
  @waits.add(if is_daylight { lowest_dry } else { nowhere }, follows_hole, proof_only(minute))
  @added = proof_only(@added + [minute])
}

// By height, from the lowest. To work a table, the water has to be at least `clearance` below its
// top.
pub fn Timeline.worst(self, clearance: Depth) -> List<Worst> {
  claim result.size == height_count
  claim every at, worst in result {
    worst.is_plain(@added, lowest_height + at, clearance, @visit())
  }

  claim every high in 0..height_count {
    every low in 0..high { result[high].follows(result[low]) }
  } by {
    // The figures are the plain version's, and each of those only moves one way.
    plain_worst.raising_never_lowers_the_heat(@added, lowest_height + low, lowest_height + high)
    plain_worst.raising_never_lengthens_the_wait(
      @added,
      @visit(),
      lowest_height + low - clearance,
      lowest_height + high - clearance,
    )
  }

  prove every water in lowest_height - clearance..lowest_height {
    not plain_worst.has_visit(@added, @visit(), water)
  } by {
    plain_worst.no_visit_under_water(@added, @visit(), water)
  }

  (years, spells, waits) = (@years.worst(), @hot_dry.longest(), @waits.longest())
  List.filled_by(height_count, at => Worst {
    hot_year: years[at],
    hot_spell: spells[at],
    wait: if at >= clearance { waits[at - clearance] } else { none },
  })
}
