// Finds the longest wait between visits, at every height. Heights here leave no clearance, so each
// is the highest that the water may be for work.
import ./plain { Minute }
import ./plain_worst
import ./streaks { Key, Streaks, latest_in, longest_in, nowhere }
import ./units { Height, Visit, height_count, lowest_height }

// The farmer is taken to be waiting until a run of workable minutes has lasted long enough to be a
// visit. So a streak of waiting that has ended includes all but one of those minutes.
pub type Waits {
  pub readonly added: ProofOnly<List<Minute>>,
  pub readonly visit: Visit,
  workable: Streaks,
  waiting: Streaks,  // Waiting is for heights up to some point, so this has them upside down.
}
  claim @waiting.minutes == @added.size
  claim every height: Height {
    latest_in(@workable.keys, height) == plain_worst.run_so_far(@added, height)
  }
  claim every height: Height {
    latest_in(@waiting.keys, -height) == plain_worst.since_visit(@added, @visit, height)
  }
  claim every height: Height {
    max(longest_in(@waiting.keys, -height) + 1 - @visit, 0) == max(
      plain_worst.longest_ended(@added, @visit, height),
      plain_worst.since_visit(@added, @visit, height) + 1 - @visit,
    )
  }

pub fn Waits.new(visit: Visit) -> Waits {
  claim result.added == [] and result.visit == visit

  Waits { added: proof_only([]), visit, workable: Streaks.new(), waiting: Streaks.new() }
}

// Takes the next counted minute, which is workable from this height up.
pub fn Waits.add(edit self, lowest_workable: Key, follows_hole: Bool, minute: ProofOnly<Minute>) {
  proved require every height: Height {
    (lowest_workable <= height) == plain_worst.is_workable(minute, height)
  }

  proved require @added.size == 0 or follows_hole == not plain_worst.lead_to(@added, minute)
  claim @added == old @added + [minute] and @visit == old @visit

  if follows_hole { @workable.add(nowhere) }
  @workable.add(lowest_workable)
  highest_waiting = @workable.lowest_lasting(@visit) - 1
  @waiting.add(-highest_waiting)
  @added = proof_only(@added + [minute])
}

// In minutes, by height from the lowest. It's none where there's no visit at all.
pub fn Waits.longest(self) -> List<Size?> {
  claim result.size == height_count
  claim every at, wait in result {
    wait == plain_worst.longest_wait(@added, @visit, lowest_height + at)
  }

  streaks = @waiting.longest()
  List.filled_by(height_count, at => {
    upside_down = Height(-(lowest_height + at))
    since_last_visit = @waiting.latest(upside_down)
    if since_last_visit == @waiting.minutes { return none }
    Size(max(since_last_visit, streaks[upside_down - lowest_height] - (@visit - 1)))
  })
}
