// How a wait goes on from one minute to the next.
part of plain_worst

proof fn higher_is_sooner(minutes: [Minute], visit: Int, low: Int, high: Int) {
  require visit >= 1, low <= high
  claim run_so_far(minutes, high) >= run_so_far(minutes, low)
  claim since_visit(minutes, visit, high) <= since_visit(minutes, visit, low)
  claim longest_ended(minutes, visit, high)
    <= max(longest_ended(minutes, visit, low), since_visit(minutes, visit, low) + 1 - visit)
  decreases minutes.size

  if minutes.size > 0 {
    higher_is_sooner(minutes[..minutes.size - 1], visit, low, high)
  }
}

proof fn run_is_unbroken(minutes: [Minute], highest_water: Int) {
  claim every at in minutes.size - run_so_far(minutes, highest_water)..minutes.size {
    is_workable(minutes[at], highest_water)
      and minutes[at].number == minutes[minutes.size - 1].number - (minutes.size - 1 - at)
  }

  decreases minutes.size

  if minutes.size > 0 { run_is_unbroken(minutes[..minutes.size - 1], highest_water) }
}

proof fn still_waiting(minutes: [Minute], visit: Int, highest_water: Int, first: Int, stop: Int) {
  require visit >= 1, 0 <= first <= stop <= minutes.size
  require every start in first - visit + 1..stop - visit + 1 {
    not allows_visit(minutes, start, visit, highest_water)
  }

  claim since_visit(minutes[..stop], visit, highest_water) >= stop - first
  decreases stop

  if stop > first {
    still_waiting(minutes, visit, highest_water, first, stop - 1)
    run_is_unbroken(minutes[..stop], highest_water)
  }
}

// What had been waited by then is part of a wait, apart from the start of a visit.
proof fn wait_is_kept(minutes: [Minute], visit: Int, highest_water: Int, stop: Int) {
  require visit >= 1, 0 <= stop <= minutes.size
  claim since_visit(minutes[..stop], visit, highest_water) + 1 - visit <= max(
    longest_ended(minutes, visit, highest_water),
    since_visit(minutes, visit, highest_water) + 1 - visit,
  )
  decreases minutes.size

  if stop < minutes.size {
    wait_is_kept(minutes[..minutes.size - 1], visit, highest_water, stop)
  }
}
