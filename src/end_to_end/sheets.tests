// Reading the plots, the targets and the batches, so that no limit or batch is lost or doubled.
import server/scenarios { run_command, write_file }
import ../fixtures { batch_header, target_header }
import ../main {
  Files, changed, four_tides, long_gaps, plan_command, plan_on, refusal, rising_tide, with_tool,
}

test "a mistake in the farm's files names its file and line" with scenarios {
  with_tool(() => {
    expect run_command(changed(plan_command, "--plots gone"))
      == refusal("gone: no such file or folder")

    write_file("batches", "batch,age_months,bags\nancient,60,5\n")
    expect run_command(plan_command)
      == refusal("batches: line 2: no target covers an age of 60 months")

    write_file("plots", [u8(0xce), 'l', 'e'])
    expect run_command(plan_command) == refusal("plots: it has to be saved as UTF-8")
  })
}

test "a batch that's a month older than the last target is refused" with scenarios {
  batches = batch_header + "spat,3,100\nmarket,12,100\n"
  with_tool(() => {
    expect plan_on(Files { ..rising_tide, batches })
      == refusal("batches: line 3: no target covers an age of 12 months")
  })
}

test "a blank limit on a worst case is refused" with scenarios {
  targets = four_tides.targets.replace("none,299", ",299")
  with_tool(() => {
    expect plan_on(Files { ..four_tides, targets }, long_gaps) == refusal(
      "targets: line 2: max_wait_days: is empty, but must be a number with at most 1 decimal places (write none for no limit)"
    )
  })
}

test "a misspelt limit is refused, and isn't dropped" with scenarios {
  targets = four_tides.targets.replace("max_wait_days", "max_wait_day")
  with_tool(() => {
    expect plan_on(Files { ..four_tides, targets }, long_gaps)
      == refusal("targets: line 1: max_wait_day: there's no limit with this name")
  })
}

test "a limit under the output's heading is refused, and isn't dropped" with scenarios {
  sheet = "{target_header.trim()},worst_year_hot_min\n0,11,0,57,100,525960,0,35\n"
  with_tool(() => {
    expect plan_on(Files { ..rising_tide, targets: sheet })
      == refusal("targets: line 1: worst_year_hot_min: there's no limit with this name")
  })
}

test "ditto marks in the notes can't swallow a batch" with scenarios {
  sheet = "batch,age_months,bags,note\na,6,100,hatchery\nb,6,200,\"\nc,6,300,\"\n"
  with_tool(() => {
    expect plan_on(Files { ..rising_tide, batches: sheet })
      == refusal("batches: line 3: a quote isn't closed before the end of the line")
  })
}

test "a curly apostrophe doesn't let a plot be filled twice" with scenarios {
  sheet = """
    plot,ground_m,min_legs_m,max_legs_m,bags
    Ar Roc'h,1.90,0.40,0.90,60
    Ar Roc’h,1.90,0.40,0.90,60
    """
  with_tool(() => {
    expect plan_on(Files { ..rising_tide, plots: sheet })
      == refusal("plots: line 3: there's already a plot called Ar Roc’h")
  })
}

test "invisible characters don't let a batch be placed twice" with scenarios {
  again = "nais\u{ad}sain\u{200b}"
  batches = batch_header + "naissain,3,100\n{again},3,100\n"
  with_tool(() => {
    expect plan_on(Files { ..rising_tide, batches })
      == refusal("batches: line 3: there's already a batch called {again}")
  })
}

test "notes, extra columns and quotes within a line don't change a plan" with scenarios {
  plots = "plot,ground_m,min_legs_m,max_legs_m,bags,surveyed\nAr Roc’h,1.90,0.40,0.90,1000,2023\n"
  targets = "{target_header.trim()},Notes on heat,max_worst_year_hot_min,\n"
    + "0,11,0,57,100,525960,0,\"spat, first summer\",35,\n"
  batches = "batch,age_months,bags,source\na,6,100,hatchery\nb,6,200,\"\"\"\"\nc,6,300,\"\"\"\"\n"
  expected = """
    Counted 100 minutes from 2024-07-01 to 2024-07-01, leaving out 0 in gaps.

    batch  plot      bags  height_m  legs_m  submerged_pct  hot_min_per_year  work_min_per_year  worst_year_hot_min  hot_spell_min  wait_days
    a      Ar Roc’h   100      2.35    0.45           65.0            184086             131490                  35             35      never
    b      Ar Roc’h   200      2.35    0.45           65.0            184086             131490                  35             35      never
    c      Ar Roc’h   300      2.35    0.45           65.0            184086             131490                  35             35      never

    plot      bags  holds
    Ar Roc’h   600   1000

    Placed 3 of 3 batches.

    """
  with_tool(() => {
    result = plan_on(Files { ..rising_tide, plots, targets, batches })
    expect result.exit_code == 0 and result.stdout == expected
  })
}
