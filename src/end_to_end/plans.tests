// Which batches a plan places, and what it says of the others.
import server/scenarios { CommandResult, run_command }
import ../fixtures { batch_header, plot_header, target_header }
import ../main { Files, plan_command, plan_on, rising_tide, usual_warnings, with_tool }

test "plan places every batch that fits" with scenarios {
  expected = """
    Counted 201 minutes from 2024-07-01 to 2024-07-01, leaving out 0 in gaps.

    batch   plot     bags  height_m  legs_m  submerged_pct  hot_min_per_year  work_min_per_year
    spat    Le Bas     70      3.49    0.49           75.1            130836             104668
    market  Le Haut    60      4.50    0.60           24.9            211955             368957
    market  Le Bas     20      3.80    0.80           59.7            211955             185786

    plot     bags  holds
    Le Bas     90    100
    Le Haut    60     60

    Placed 2 of 2 batches.

    """
  with_tool(() => {
    expect run_command(plan_command) == CommandResult { stdout: expected, stderr: usual_warnings }
  })
}

test "plan exits with 1 if a batch is left over, and says why" with scenarios {
  reasons = """
    Placed 1 of 2 batches.

    Not placed: spat (70 bags, 4 months old)
      No plot suits it.
      On Le Bas: it needs at least 100,000 workable min/year, but the highest table gets 81,118, wading in up to 0.30 m.
      On Le Haut: it needs at least 60.0% submerged, but the lowest table gets 34.8%.
      On Le Haut: it needs at most 150,000 hot min/year, but the lowest table gets 211,955.

    """
  with_tool(() => {
    result = run_command("{plan_command} --wade 0.3")
    expect result.exit_code == 1 and result.stdout.ends_with(reasons)
  })
}

test "a later batch takes the room that was too little for an earlier one" with scenarios {
  files = Files {
    ..rising_tide,
    plots: plot_header
      + "Penfoul,1.90,0.40,0.90,100\nChenal,2.10,0.40,0.70,50\nLa Greve,2.40,0.40,0.55,400\n",
    targets: target_header + "0,11,40,60,100,525960,0\n",
    batches: batch_header + "a,3,120\nb,3,40\nc,3,30\n",
  }

  expected = """
    Counted 100 minutes from 2024-07-01 to 2024-07-01, leaving out 0 in gaps.

    batch  plot     bags  height_m  legs_m  submerged_pct  hot_min_per_year  work_min_per_year
    a      Penfoul   100      2.40    0.50           60.0            210384             157788
    a      Chenal     20      2.50    0.40           50.0            262980             210384
    c      Chenal     30      2.50    0.40           50.0            262980             210384

    plot      bags  holds
    Penfoul    100    100
    Chenal      50     50
    La Greve     0    400

    Placed 2 of 3 batches.

    Not placed: b (40 bags, 3 months old)
      There's room for 30 of its bags.
      It competes with earlier batches, which need 120: a.
      The plots that suit it or them hold 150: Penfoul, Chenal.
      On La Greve: it needs at least 40.0% submerged, but the lowest table gets 20.0%.

    """
  with_tool(() => {
    result = plan_on(files)
    expect result.exit_code == 1 and result.stdout == expected
  })
}

test "a batch is turned away if the only plot that's large enough is too deep" with scenarios {
  files = Files {
    ..rising_tide,
    plots: plot_header + "Penfoul,1.90,0.40,0.90,500\nChenal,2.30,0.40,0.60,50\n",
    targets: target_header + "0,11,0,30,100,525960,200000\n",
    batches: batch_header + "spat,3,80\n",
  }

  expected = """
    Counted 100 minutes from 2024-07-01 to 2024-07-01, leaving out 0 in gaps.

    batch  plot  bags  height_m  legs_m  submerged_pct  hot_min_per_year  work_min_per_year

    plot     bags  holds
    Penfoul     0    500
    Chenal      0     50

    Placed 0 of 1 batch.

    Not placed: spat (80 bags, 3 months old)
      There's room for 50 of its bags.
      The plots that suit it hold 50: Chenal.
      On Penfoul: it needs at least 200,000 workable min/year, but the highest table gets 105,192, wading in up to 0.30 m.

    """
  with_tool(() => {
    result = plan_on(files, "--wade 0.30")
    expect result.exit_code == 1 and result.stdout == expected
  })
}

// With over 64 targets, the graph library shares out the bags.
test "an earlier batch makes way for a later one among 65 targets" with scenarios {
  monthly = List.filled_by(64, age => "{age},{age},0,60,100,525960,0\n").join("")
  files = Files {
    ..rising_tide,
    plots: plot_header + "Penfoul,1.90,0.40,0.90,100\nChenal,2.10,0.40,0.70,100\n",
    targets: target_header + monthly + "64,99,55,65,100,525960,0\n",
    batches: batch_header + "first,6,100\nlast,70,60\n",
  }

  expected = """
    Counted 100 minutes from 2024-07-01 to 2024-07-01, leaving out 0 in gaps.

    batch  plot     bags  height_m  legs_m  submerged_pct  hot_min_per_year  work_min_per_year
    first  Penfoul    40      2.40    0.50           60.0            210384             157788
    first  Chenal     60      2.50    0.40           50.0            262980             210384
    last   Penfoul    60      2.35    0.45           65.0            184086             131490

    plot     bags  holds
    Penfoul   100    100
    Chenal     60    100

    Placed 2 of 2 batches.

    """
  with_tool(() => {
    result = plan_on(files)
    expect result.exit_code == 0 and result.stdout == expected
  })
}
