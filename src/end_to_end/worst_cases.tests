// The worst year, the hot spell and the wait, and the limits on them.
import server/scenarios { run_command, write_file }
import ../fixtures { plot_header }
import ../main {
  Files, falling_tide, four_tides, heights, long_gaps, plan_command, plan_on, records, rows,
  with_tool, write_files,
}

test "--worst adds the worst year, the hot spell and the wait" with scenarios {
  expected = """
    Counted 5,761 minutes from 2024-07-01 to 2024-07-05, leaving out 0 in gaps.

    height_m  submerged_min  hot_dry_min  workable_min  submerged_pct  hot_min_per_year  work_min_per_year  worst_year_hot_min  hot_spell_min  wait_days
        2.00           5760            1             0          100.0                92                  0                   1              1      never
        2.50           5579          182           145           96.8             16616              13238                 182            181        3.5
        3.00           5194          567           490           90.2             51766              44735                 567            361        2.9
        3.50           4568          963          1069           79.3             87919              97596                 963            361        1.9
        4.00           3941         1084          1695           68.4             98966             154747                1084            361        1.7
        4.50           2955         1444          2608           51.3            131833             238101                1444            361        0.7

    """
  with_tool(() => {
    write_files(four_tides)
    result = heights("{long_gaps} --worst --from 2 --to 4.5 --step 0.5")
    expect result.exit_code == 0 and result.stdout == expected
  })
}

test "a spell goes on into the new year, until the air cools" with scenarios {
  levels = """
    time,level_m
    2023-12-31T22:00:00Z,1.000
    2024-01-01T02:00:00Z,1.000
    2024-01-01T02:01:00Z,3.000
    2024-01-01T03:00:00Z,3.000
    """
  temperatures = """
    time,air_c
    2023-12-31T22:00:00Z,30
    2024-01-01T00:29:00Z,30
    2024-01-01T00:30:00Z,27.99
    2024-01-01T00:31:00Z,28
    2024-01-01T03:00:00Z,28
    """
  with_tool(() => {
    write_file("water", levels)
    write_file("air", temperatures)
    expect rows(
      heights("--worst {long_gaps} --latitude -42.8 --longitude 147.5 --from 2 --to 3 --step 1")
    )
      == [
        "2.00 60 240 241 19.9 419371 421117 120 150 0.1",
        "3.00 0 300 241 0.0 524213 421117 180 150 0.1",
      ]
  })
}

test "a hole in either record ends a spell and a run, but not a wait" with scenarios {
  levels = """
    time,level_m
    2024-07-01T10:00:00Z,2.000
    2024-07-01T12:00:00Z,2.000
    2024-07-01T12:01:00Z,5.000
    2024-07-01T15:00:00Z,5.000
    2024-07-03T06:00:00Z,5.000
    2024-07-03T09:59:00Z,5.000
    2024-07-03T10:00:00Z,2.000
    2024-07-03T14:00:00Z,2.000
    """
  temperatures = """
    time,air_c
    2024-07-01T10:00:00Z,20
    2024-07-01T11:00:00Z,20
    2024-07-01T12:00:00Z,20
    2024-07-01T13:00:00Z,20
    2024-07-01T14:00:00Z,20
    2024-07-01T15:00:00Z,20
    2024-07-03T06:00:00Z,20
    2024-07-03T07:00:00Z,20
    2024-07-03T08:00:00Z,20
    2024-07-03T09:00:00Z,20
    2024-07-03T09:59:00Z,20
    2024-07-03T10:00:00Z,30
    2024-07-03T10:49:00Z,30
    2024-07-03T12:00:00Z,30
    2024-07-03T12:39:00Z,30
    """
  with_tool(() => {
    write_file("water", levels)
    write_file("air", temperatures)
    expect rows(heights("--worst --water-gap 4h --air-gap 1h --from 3 --to 3"))
      == ["3.00 420 90 211 66.6 75019 175875 90 50 0.4"]
  })
}

test "a run has to last for --visit, though a shorter one is still workable" with scenarios {
  levels = """
    time,level_m
    2024-07-01T06:00:00Z,5.000
    2024-07-01T10:47:00Z,5.000
    2024-07-01T10:48:00Z,2.000
    2024-07-01T12:16:00Z,2.000
    2024-07-01T12:17:00Z,2.100
    2024-07-01T12:18:00Z,5.000
    2024-07-01T14:00:00Z,5.000
    """
  temperatures = """
    time,air_c
    2024-07-01T06:00:00Z,20
    2024-07-01T14:00:00Z,20
    """
  with_tool(() => {
    write_file("water", levels)
    write_file("air", temperatures)
    expect rows(heights("--worst {long_gaps} --visit 90m --from 2.1 --to 2.2"))
      == ["2.10 391 0 89 81.3 0 97319 0 0 never", "2.20 391 0 90 81.3 0 98412 0 0 0.2"]
  })
}

test "a visit is an hour unless it's given, and alone it changes nothing" with scenarios {
  with_tool(() => {
    expect rows(heights("--worst --from 3.68 --to 3.69 --step 0.01"))
        .map(row => row.cut_last(' ').1 else "")
      == ["never", "0.1"]
    command = each("heights {records}", plan_command)
    expect run_command("{command} --visit {each("1m", "120s", "1.5h", "24h")}")
      == run_command(command)
  })
}

test "--worst adds the same columns to a plan, where wading applies" with scenarios {
  with_tool(() => {
    lines = run_command("{plan_command} --worst --visit 90m").stdout.lines()
    expect lines[2..6].map(line => line.words().list().last_items(3).join(" "))
      == ["worst_year_hot_min hot_spell_min wait_days", "50 50 never", "81 81 0.1", "81 81 never"]

    // The water at Le Haut is at most 10 cm deep for the last 101 minutes.
    write_file("batches", "batch,age_months,bags\nmarket,30,60\n")
    (visit, wait) = each(("101m", " 0.1"), ("102m", " never"))
    expect run_command("{plan_command} --worst --wade 0.1 --visit {visit}").stdout
      .lines()[3]
      .ends_with(wait)
  })
}

test "a limit on the spell lowers a table, and one on the wait raises it" with scenarios {
  expected = """
    Counted 5,761 minutes from 2024-07-01 to 2024-07-05, leaving out 0 in gaps.

    batch       plot     bags  height_m  legs_m  submerged_pct  hot_min_per_year  work_min_per_year  worst_year_hot_min  hot_spell_min  wait_days
    spat        Penfoul    30      2.83    0.33           92.5             39623              32684                 434            299        2.9
    half-grown  Penfoul    30      3.23    0.73           85.2             70573              66555                 773            361        1.9
    market      Penfoul    30      3.01    0.51           89.9             52679              45283                 577            361        2.9

    plot     bags  holds
    Penfoul    90    100

    Placed 3 of 3 batches.

    """
  with_tool(() => {
    result = plan_on(four_tides, long_gaps)
    expect result.exit_code == 0 and result.stdout == expected
  })
}

test "conflicts name the limits on the worst cases" with scenarios {
  plots = plot_header + """
    Le Chenal,1.10,0.40,0.80,100
    Penfoul,2.20,0.40,1.20,100
    La Greve,3.60,0.50,0.50,100
    """
  targets = """
    from_months,to_months,min_submerged_pct,ideal_submerged_pct,max_submerged_pct,max_hot_min_per_year,min_work_min_per_year,max_worst_year_hot_min,max_hot_spell_min,max_wait_days
    0,11,0,90,100,525960,0,none,none,none
    12,23,0,90,100,525960,0,1000,none,2.0
    24,35,90,90,100,525960,0,none,240,1.5
    """
  expected = """
    Counted 5,761 minutes from 2024-07-01 to 2024-07-05, leaving out 0 in gaps.

    batch  plot     bags  height_m  legs_m  submerged_pct  hot_min_per_year  work_min_per_year  worst_year_hot_min  hot_spell_min  wait_days
    spat   Penfoul    30      3.01    0.81           89.9             52679              45283                 577            361        2.9

    plot       bags  holds
    Le Chenal     0    100
    Penfoul      30    100
    La Greve      0    100

    Placed 1 of 3 batches.

    Not placed: half-grown (30 bags, 18 months old)
      No plot suits it.
      On Le Chenal: it needs at most 2.0 days between visits, but the highest table gets no visit.
      On Penfoul: it needs at most 2.0 days between visits, but the highest table gets 2.9, wading in up to 0.80 m.
      On La Greve: it needs at most 1,000 hot min in any year, but the lowest table gets 1,156.

    Not placed: market (30 bags, 30 months old)
      On any plot: at least 90.0% submerged needs 3.00 m or lower, but at most 1.5 days between visits needs 4.19 m or higher.
      On any plot: at most 240 hot min in a spell needs 2.66 m or lower, but at most 1.5 days between visits needs 4.19 m or higher.

    """
  with_tool(() => {
    result = plan_on(Files { ..four_tides, plots, targets }, long_gaps)
    expect result.exit_code == 1 and result.stdout == expected
  })
}

test "a column for a worst case shows all three, even if it sets no limit" with scenarios {
  column = each("max_worst_year_hot_min", "max_hot_spell_min", "max_wait_days")
  with_tool(() => {
    expected = run_command("{plan_command} --worst")
    write_file(
      "targets",
      falling_tide.targets.replace("0\n", "0,none\n").replace("year\n", "year,{column}\n"),
    )
    expect run_command(plan_command) == expected
  })
}
