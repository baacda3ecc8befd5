// The heights that a plot's tables can be set to.
import ./farm { Plot }
import ./tally { Counts, Tally }
import ./units { Depth, Height, LegStep, highest_height, lowest_height }

// There's a notch at `bottom`, at `top` and at each step between them. `wading_level` is the
// highest water at which the farmer can get to the tables.
pub data Notches { bottom: Height, top: Height, step: LegStep = 1, wading_level: Int }
  where bottom <= top,
    (top - bottom) % step == 0,
    lowest_height <= wading_level <= 2 * highest_height

pub fn Notches.on(plot: Plot, wade: Depth) -> Notches {
  claim every height: Height {
    result.has(height)
      == (plot.on_min_legs <= height <= plot.on_max_legs
        and (height - plot.on_min_legs) % plot.step == 0)
  }

  top = plot.on_max_legs - left_over(plot.on_max_legs - plot.on_min_legs, plot.step)
  Notches { bottom: plot.on_min_legs, top, step: plot.step, wading_level: plot.ground + wade }
}

// The tables can be set to this height.
pub spec fn Notches.has(self, height: Int) -> Bool {
  opaque

  claim if result { @bottom <= height <= @top }

  @bottom <= height <= @top and (height - @bottom) % @step == 0
}

// The highest notch that's at or below this height.
pub fn Notches.round_down(self, height: Height) -> Height {
  require @bottom <= height <= @top
  claim @has(result) and result <= height
  claim every notch: Height {
    if @has(notch) and notch <= height { notch <= result }
  }

  height - left_over(height - @bottom, @step)
}

// The lowest notch that's at or above this height.
pub fn Notches.round_up(self, height: Height) -> Height {
  require @bottom <= height <= @top
  claim @has(result) and result >= height
  claim every notch: Height {
    if @has(notch) and notch >= height { notch >= result }
  }

  height + left_over(@top - height, @step)
}

// What's left of a distance after whole steps. The default step is spared the division, since it's
// done for each limit of each target on each plot.
inline fn left_over(distance: Size, step: LegStep) -> Int {
  claim result == distance % step

  if step > 1 { distance % step } else { 0 }
}

pub fn Notches.counts(self, tally: Tally, height: Height) -> Counts {
  claim never panics

  tally.when_wading(height, @wading_level)
}
