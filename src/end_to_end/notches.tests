// Legs that adjust in notches, with --leg-step.
import server/scenarios { run_command }
import ../fixtures { plot_header }
import ../main { Files, plan_command, plan_on, records, rows, with_ideals, with_targets, with_tool }

// Its notches are at 2.27, 2.37 and so on, if they're 10 cm apart.
const uneven_legs = plot_header + "Penfoul,1.92,0.35,0.83,500"

test "--leg-step rounds the legs to the notch that's nearer the ideal" with scenarios {
  expected = """
    Counted 100 minutes from 2024-07-01 to 2024-07-01, leaving out 0 in gaps.

    batch       plot     bags  height_m  legs_m  submerged_pct  hot_min_per_year  work_min_per_year
    spat        Penfoul   100      2.40    0.50           60.0            210384             157788
    half-grown  Penfoul   100      2.60    0.70           40.0            315576             262980
    market      Penfoul   100      2.70    0.80           30.0            368172             315576

    plot     bags  holds
    Penfoul   300    500

    Placed 3 of 3 batches.

    """
  with_tool(() => {
    result = plan_on(with_ideals([57, 43, 30]), "--leg-step 0.10")
    expect result.exit_code == 0 and result.stdout == expected
  })
}

test "notches start at the shortest legs, and stop short of the longest" with scenarios {
  with_tool(() => {
    files = Files { ..with_ideals([90, 55, 20]), plots: uneven_legs }
    expect rows(plan_on(files, "--leg-step 0.10")) == [
      "spat Penfoul 100 2.27 0.35 73.0 142010 89413",
      "half-grown Penfoul 100 2.47 0.55 53.0 247202 194605",
      "market Penfoul 100 2.67 0.75 33.0 352394 299797",
    ]
    expect rows(plan_on(with_ideals([40]), "--leg-step 1.00"))
      == ["spat Penfoul 100 2.30 0.40 70.0 157788 105192"]
  })
}

test "a tie goes to the lower notch, and the worst cases are that notch's" with scenarios {
  with_tool(() => {
    expect rows(plan_on(with_ideals([55]), "--worst --visit 20m --leg-step 0.10"))
      == ["spat Penfoul 100 2.40 0.50 60.0 210384 157788 40 40 0.1"]
  })
}

test "a notch is nearer by its time submerged, and not by its height" with scenarios {
  lingering_tide = """
    time,level_m
    2024-07-01T12:00:00Z,2.010
    2024-07-01T12:09:00Z,2.410
    2024-07-01T12:59:00Z,2.430
    2024-07-01T13:09:00Z,2.500
    2024-07-01T13:39:00Z,3.000
    """
  with_tool(() => {
    expect rows(plan_on(Files { ..with_ideals([55]), water: lingering_tide }, "--leg-step 0.10"))
      == ["spat Penfoul 100 2.50 0.60 30.0 368172 47336"]
  })
}

test "plots are compared at their notches" with scenarios {
  plots = plot_header + "Penfoul,1.90,0.40,0.55,500\nChenal,2.03,0.45,0.80,500"
  with_tool(() => {
    expect rows(plan_on(Files { ..with_ideals([55]), plots }, "--leg-step 0.10"))
      == ["spat Chenal 100 2.48 0.45 52.0 252461 199864"]
  })
}

test "the step is a centimetre unless it's given" with scenarios {
  with_tool(() => {
    expect rows(plan_on(with_ideals([57, 48]), each("", "--leg-step 0.01"))) == [
      "spat Penfoul 100 2.43 0.53 57.0 226163 173566",
      "half-grown Penfoul 100 2.52 0.62 48.0 273500 220903",
    ]
  })
}

test "a step has to be whole centimetres up to a metre, and only plan takes one" with scenarios {
  step = each("0", "-0.10", "1.01", "0.005", "0.015", "10cm", "nan")
  with_tool(() => {
    for command in ["{plan_command} --leg-step {step}", "heights {records} --leg-step 0.10"] {
      result = run_command(command)
      expect result.exit_code == 2 and result.stdout == "" and result.stderr.contains("--leg-step")
    }
  })
}

test "the nearer notch is passed over if it breaks a limit" with scenarios {
  with_tool(() => {
    result = plan_on(with_targets(["0,57,59,525960,0"]), "--leg-step 0.10")
    expect result.exit_code == 0 and result.stdout.contains(" 2.50    0.60           50.0 ")
  })
}

test "a limit on the heat rounds the legs down, and one on the feeding rounds them up"
    with scenarios {
  files = with_targets(["0,52,100,257000,0", "0,57,59,525960,0"])
  expected = """
    Counted 100 minutes from 2024-07-01 to 2024-07-01, leaving out 0 in gaps.

    batch       plot     bags  height_m  legs_m  submerged_pct  hot_min_per_year  work_min_per_year
    spat        Penfoul   100      2.40    0.50           60.0            210384             157788
    half-grown  Penfoul   100      2.50    0.60           50.0            262980             210384

    plot     bags  holds
    Penfoul   200    500

    Placed 2 of 2 batches.

    """
  with_tool(() => {
    result = plan_on(files, "--leg-step 0.10")
    expect result.exit_code == 0 and result.stdout == expected
  })
}

test "a batch whose limits are only met between notches is turned away, or moves" with scenarios {
  reasons = """
    Not placed: spat (100 bags, 3 months old)
      No plot suits it.
      On Penfoul: at least 53.0% submerged needs 2.40 m or lower, but at most 57.0% submerged needs 2.50 m or higher.

    """
  with_tool(() => {
    narrow = with_targets(["53,55,57,525960,0"])
    refused = plan_on(narrow, "--leg-step 0.10")
    expect refused.exit_code == 1 and refused.stdout.ends_with(reasons)

    plots = narrow.plots + "Chenal,2.07,0.40,0.90,500"
    moved = plan_on(Files { ..narrow, plots }, "--leg-step 0.10")
    expect moved.exit_code == 0 and moved.stdout.contains("Chenal   100      2.47 ")
  })
}

test "a batch that no notch suits doesn't hold up a later one" with scenarios {
  files = with_targets(["53,55,57,525960,0", "0,40,100,525960,0"])
  expected = """
    Counted 100 minutes from 2024-07-01 to 2024-07-01, leaving out 0 in gaps.

    batch       plot     bags  height_m  legs_m  submerged_pct  hot_min_per_year  work_min_per_year
    half-grown  Penfoul   100      2.60    0.70           40.0            315576             262980

    plot     bags  holds
    Penfoul   100    500

    Placed 1 of 2 batches.

    Not placed: spat (100 bags, 3 months old)
      No plot suits it.
      On Penfoul: at least 53.0% submerged needs 2.40 m or lower, but at most 57.0% submerged needs 2.50 m or higher.

    """
  with_tool(() => {
    result = plan_on(files, "--leg-step 0.10")
    expect result.exit_code == 1 and result.stdout == expected
  })
}

// Legs of 0.83 m would get 341,874 workable minutes if the farmer could wade out to them.
test "a conflict's highest table is the top notch, even in blaming the wading" with scenarios {
  (needed, ending) = each((299_797, ", wading in up to 0.30 m."), (299_798, "."))
  with_tool(() => {
    files = Files { ..with_targets(["0,50,100,525960,{needed}"]), plots: uneven_legs }
    result = plan_on(files, "--leg-step 0.10 --wade 0.3")
    expect result.stdout.ends_with("but the highest table gets 115,711{ending}\n")
  })
}
