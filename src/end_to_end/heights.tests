// The rows of the heights command.
import server/scenarios { CommandResult }
import ../main { heights, rows, usual_warnings, with_tool }

test "heights goes from always submerged to never" with scenarios {
  expected = """
    Counted 201 minutes from 2024-07-01 to 2024-07-01, leaving out 0 in gaps.

    height_m  submerged_min  hot_dry_min  workable_min  submerged_pct  hot_min_per_year  work_min_per_year
        2.50            201            0             0          100.0                 0                  0
        3.00            200            1             0           99.5              2617                  0
        3.50            150           51            41           74.6            133453             107285
        4.00            100           81            91           49.8            211955             238121
        4.50             50           81           141           24.9            211955             368957
        5.00              0           81           191            0.0            211955             499792

    """
  with_tool(() => {
    expect heights("--step 0.5") == CommandResult { stdout: expected, stderr: usual_warnings }
  })
}

test "options choose the rows, and what's hot or workable" with scenarios {
  with_tool(() => {
    expect rows(heights("--from 3.99 --to 4 --step 0.01"), columns: 4)
      == ["3.99 101 81 90", "4.00 100 81 91"]
    expect rows(heights("--from 4 --to 4 --hot 29 --clearance 0"), columns: 4)
      == ["4.00 100 21 101"]
    expect rows(heights("--from 30"), columns: 4) == ["30.00 0 81 201"]
    expect rows(heights("--to -30"), columns: 4) == ["-30.00 201 0 0"]
  })
}

test "heights reaches the highest water from a start that's between steps" with scenarios {
  with_tool(() => {
    expect rows(heights("--from 3.5 --step 1"), columns: 4)
      == ["3.50 150 51 41", "4.50 50 81 141", "5.50 0 81 201"]
  })
}

test "without --to, the last row is the first that's never submerged" with scenarios {
  start = each("", "--from -0.01", "--from 3.33", "--from 4.99", "--from 5", "--from 7")
  step = each("0.07", "0.5", "3", "20")
  with_tool(() => {
    found = rows(heights("{start} --step {step}"))
    expect found.find_where(row => row.words().get(1) == "0") == found.size - 1
  })
}

test "the farm's position decides the daylight" with scenarios {
  with_tool(() => {
    expect rows(heights("--from 6 --longitude 180"), columns: 4) == ["6.00 0 81 0"]
  })
}
