// Finds the longest wait between visits, at every height. Heights here leave no clearance, so each
// is the highest that the water may be for work.
import ./streaks { Key, Streaks, nowhere }
import ./units { Height, Visit, height_count, lowest_height }

// The farmer is taken to be waiting until a run of workable minutes has lasted long enough to be a
// visit. So a streak of waiting that has ended includes all but one of those minutes.
pub type Waits {
  pub readonly visit: Visit,
  workable: Streaks,
  waiting: Streaks,  // Waiting is for heights up to some point, so this has them upside down.
}

pub fn Waits.new(visit: Visit) -> Waits {
  Waits { visit, workable: Streaks.new(), waiting: Streaks.new() }
}

// Takes the next counted minute, which is workable from this height up.
pub fn Waits.add(edit self, lowest_workable: Key, follows_hole: Bool) {
  if follows_hole { @workable.add(nowhere) }
  @workable.add(lowest_workable)
  highest_waiting = @workable.lowest_lasting(@visit) - 1
  @waiting.add(-highest_waiting)
}

// In minutes, by height from the lowest. It's none where there's no visit at all.
pub fn Waits.longest(self) -> List<Size?> {
  streaks = @waiting.longest()
  List.filled_by(height_count, at => {
    upside_down = Height(-(lowest_height + at))
    since_last_visit = @waiting.latest(upside_down)
    if since_last_visit == @waiting.minutes { return none }
    Size(max(since_last_visit, streaks[upside_down - lowest_height] - (@visit - 1)))
  })
}
