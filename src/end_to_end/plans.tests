// Which batches a plan places, and what it says of the others.
import server/scenarios { CommandResult, run_command }
import ../main { plan_command, usual_warnings, with_tool }

test "plan places every batch that fits" with scenarios {
  expected = """
    Counted 201 minutes from 2024-07-01 to 2024-07-01, leaving out 0 in gaps.

    batch   plot     bags  height_m  legs_m  submerged_pct  hot_min_per_year  work_min_per_year
    spat    Le Bas     70      3.49    0.49           75.1            130836             104668
    market  Le Haut    60      4.50    0.60           24.9            211955             368957
    market  Le Bas     20      3.80    0.80           59.7            211955             185786

    plot     bags  holds
    Le Bas     90    100
    Le Haut    60     60

    Placed 2 of 2 batches.

    """
  with_tool(() => {
    expect run_command(plan_command) == CommandResult { stdout: expected, stderr: usual_warnings }
  })
}

test "plan exits with 1 if a batch is left over, and says why" with scenarios {
  reasons = """
    Placed 1 of 2 batches.

    Not placed: spat (70 bags, 4 months old)
      No plot suits it.
      On Le Bas: it needs at least 100,000 workable min/year, but the highest table gets 81,118, wading in up to 0.30 m.
      On Le Haut: it needs at least 60.0% submerged, but the lowest table gets 34.8%.
      On Le Haut: it needs at most 150,000 hot min/year, but the lowest table gets 211,955.

    """
  with_tool(() => {
    result = run_command("{plan_command} --wade 0.3")
    expect result.exit_code == 1 and result.stdout.ends_with(reasons)
  })
}
