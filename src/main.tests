// What the tests in end_to_end/ share. They run the real main on a simulated machine, and each file
// there has one subject.
import server/scenarios { CommandResult, run_command, start_command, write_file }
import ./fixtures { batch_header, plot_header, target_header }

// What the five files hold.
pub data Files { water: Text, air: Text, plots: Text, targets: Text, batches: Text }

// The tide falls a centimetre a minute from 5 m to 3 m, in 201 minutes that are all in daylight.
// It's 28 degrees or more from noon, when the water is at 3.80 m.
pub const falling_tide = Files {
  water: """
    time,level_m
    2024-07-01T10:00:00Z,5.000
    2024-07-01T11:00:00Z,4.400
    2024-07-01T12:00:00Z,3.800
    2024-07-01T13:00:00Z,3.200
    2024-07-01T13:20:00Z,3.000
    """,
  air: """
    time,air_c
    2024-07-01T11:00:00+02:00,19
    2024-07-01T14:00:00+02:00,28
    2024-07-01T17:00:00+02:00,31
    """,
  plots: plot_header + "Le Bas,3.00,0.40,0.80,100\nLe Haut,3.90,0.40,0.80,60",
  targets: target_header + "0,11,60,75,100,150000,100000\n12,48,0,25,70,525960,0\n",
  batches: batch_header + "spat,4,70\nmarket,30,80\n",
}

// In 100 hot minutes of daylight, a table at h cm is submerged for 300 - h.
pub const rising_tide = Files {
  water: """
    time,level_m
    2024-07-01T12:00:00Z,2.010
    2024-07-01T12:50:00Z,2.510
    2024-07-01T13:39:00Z,3.000
    """,
  air: "time,air_c\n2024-07-01T12:00:00Z,30\n2024-07-01T13:39:00Z,30\n",
  plots: plot_header + "Penfoul,1.90,0.40,0.90,500\n",
  targets: target_header + "0,11,0,57,100,525960,0\n",
  batches: batch_header + "spat,3,100\n",
}

// The rising tide with up to three batches of 100 bags. Each has its own target, given without its
// ages.
pub fn with_targets(limits: [Text]) -> Files {
  var targets = target_header, batches = Text(batch_header)
  for at, row in limits {
    targets.add("{12 * at},{12 * at + 11},{row}\n")
    batches.add("{["spat", "half-grown", "market"][at]},{12 * at + 3},100\n")
  }

  Files { ..rising_tide, targets, batches }
}

// The same, for targets that have ideals but no limits.
pub fn with_ideals(ideals: [Int]) -> Files {
  with_targets(ideals.map(ideal => "0,{ideal},100,525960,0"))
}

// Four low tides at noon, to 2, 3, 4 and 2.5 m, each in the heat of the day.
pub const four_tides = Files {
  water: """
    time,level_m
    2024-07-01T00:00:00Z,6.000
    2024-07-01T12:00:00Z,2.000
    2024-07-02T00:00:00Z,6.000
    2024-07-02T12:00:00Z,3.000
    2024-07-03T00:00:00Z,6.000
    2024-07-03T12:00:00Z,4.000
    2024-07-04T00:00:00Z,6.000
    2024-07-04T12:00:00Z,2.500
    2024-07-05T00:00:00Z,6.000
    """,
  air: """
    time,air_c
    2024-07-01T00:00:00Z,16
    2024-07-01T12:00:00Z,32
    2024-07-02T00:00:00Z,16
    2024-07-02T12:00:00Z,32
    2024-07-03T00:00:00Z,16
    2024-07-03T12:00:00Z,32
    2024-07-04T00:00:00Z,16
    2024-07-04T12:00:00Z,32
    2024-07-05T00:00:00Z,16
    """,
  plots: plot_header + "Penfoul,2.50,0.20,1.20,100",
  targets: """
    from_months,to_months,min_submerged_pct,ideal_submerged_pct,max_submerged_pct,max_hot_min_per_year,min_work_min_per_year,max_wait_days,max_hot_spell_min
    0,11,0,80,100,525960,0,none,299
    12,23,0,95,100,525960,0,2.0,none
    24,35,0,90,100,525960,0,none,none
    """,
  batches: batch_header + "spat,6,30\nhalf-grown,18,30\nmarket,30,30\n",
}

pub const records = "--water water --air air --latitude 48.39 --longitude -4.49"

pub const plan_command = "plan {records} --plots plots --targets targets --batches batches"

pub const long_gaps = "--water-gap 24h --air-gap 24h"

pub fn unused_warning(counted: Str, all: Str, first: Str, last: Str) -> Text {
  "oysters: warning: the figures use only {counted} of the {all} minutes from {first} to {last}, "
    + "so they may miss the worst heat\n"
}

pub const only_a_july_noon =
  "oysters: warning: the records have little or nothing for January, February, "
    + "March, April, May, June, August, September, October, November, December, so the yearly "
    + "figures may mislead\n"
    + "oysters: warning: the records have little or nothing for 00:00 to 10:00, 13:00 to 24:00 UTC, "
    + "so the yearly figures may mislead\n"

// The air goes on for longer than the water.
const usual_warnings = only_a_july_noon + unused_warning("201", "361", "2024-07-01", "2024-07-01")

pub fn Files.by_name(self) -> List<(Str, [u8])> {
  [
    ("water", @water),
    ("air", @air),
    ("plots", @plots),
    ("targets", @targets),
    ("batches", @batches),
  ]
}

// Starts the scene with the falling tide's files.
pub fn with_tool(scene: fn()) {
  scenarios.run(main, autostart: false, files: falling_tide.by_name(), scene)
}

pub fn write_files(files: Files) {
  for (name, text) in files.by_name() { write_file(name, text) }
}

// Puts these options in place of those with the same names, since none may be given twice.
fn changed(command: Str, options: Str) -> Text {
  var words = command.words().map(word => "{word}")
  for name in options.words() {
    if name.starts_with("--") and words.find(name) is some(at) { words.remove_range(at, at + 2) }
  }

  "{words.join(" ")} {options}"
}

pub fn heights(options: Str = "") -> CommandResult {
  run_command(changed("heights {records}", options))
}

pub fn plan_on(files: Files, options: Str = "") -> CommandResult {
  write_files(files)
  run_command("{plan_command} {options}")
}

// The rows of a successful run's first table, with one space between cells.
pub fn rows(result: CommandResult, columns: Size? = none) -> List<Text> {
  expect result.exit_code == 0
  table = result.stdout.split_text("\n\n").get(1) else panic("a table follows the summary")
  table.lines()[1..].map(line => {
    cells = line.words().list()
    cells[..columns else cells.size].join(" ")
  })
}

pub fn refusal(message: Str) -> CommandResult {
  CommandResult { exit_code: 2, stderr: "oysters: {message}\n" }
}

test "heights goes from always submerged to never" with scenarios {
  expected = """
    Counted 201 minutes from 2024-07-01 to 2024-07-01, leaving out 0 in gaps.

    height_m  submerged_min  hot_dry_min  workable_min  submerged_pct  hot_min_per_year  work_min_per_year
        2.50            201            0             0          100.0                 0                  0
        3.00            200            1             0           99.5              2617                  0
        3.50            150           51            41           74.6            133453             107285
        4.00            100           81            91           49.8            211955             238121
        4.50             50           81           141           24.9            211955             368957
        5.00              0           81           191            0.0            211955             499792

    """
  with_tool(() => {
    expect heights("--step 0.5") == CommandResult { stdout: expected, stderr: usual_warnings }
  })
}

test "options choose the rows, and what's hot or workable" with scenarios {
  with_tool(() => {
    expect rows(heights("--from 3.99 --to 4 --step 0.01"), columns: 4)
      == ["3.99 101 81 90", "4.00 100 81 91"]
    expect rows(heights("--from 4 --to 4 --hot 29 --clearance 0"), columns: 4)
      == ["4.00 100 21 101"]
    expect rows(heights("--from 30"), columns: 4) == ["30.00 0 81 201"]
    expect rows(heights("--to -30"), columns: 4) == ["-30.00 201 0 0"]
  })
}

test "heights reaches the highest water from a start that's between steps" with scenarios {
  with_tool(() => {
    expect rows(heights("--from 3.5 --step 1"), columns: 4)
      == ["3.50 150 51 41", "4.50 50 81 141", "5.50 0 81 201"]
  })
}

test "without --to, the last row is the first that's never submerged" with scenarios {
  start = each("", "--from -0.01", "--from 3.33", "--from 4.99", "--from 5", "--from 7")
  step = each("0.07", "0.5", "3", "20")
  with_tool(() => {
    found = rows(heights("{start} --step {step}"))
    expect found.find_where(row => row.words().get(1) == "0") == found.size - 1
  })
}

test "the farm's position decides the daylight" with scenarios {
  with_tool(() => {
    expect rows(heights("--from 6 --longitude 180"), columns: 4) == ["6.00 0 81 0"]
  })
}

test "a gap that's too long is left out, and the summary says so" with scenarios {
  with_tool(() => {
    expect heights("--water-gap 59m").stdout
      .starts_with("Counted 24 minutes from 2024-07-01 to 2024-07-01, leaving out 177 in gaps.")
    expect heights("--air-gap 2h").stdout.starts_with("Counted 1 minute ")
  })
}

test "records may have a byte-order mark, CR LF and very long lines" with scenarios {
  with_tool(() => {
    expected = heights()
    long_line = "#".repeat(each(1, 4096, 200_000))
    write_file(
      "water",
      "\u{feff}{falling_tide.water.replace("\n", "\r\n{long_line}\r\n")}{each("", "\r\n")}",
    )
    expect heights() == expected
  })
}

test "a mistake in the records names its file and line" with scenarios {
  with_tool(() => {
    expect heights("--air gone") == refusal("gone: no such file or folder")
    expect heights("--water air") == refusal("air: line 1: expected the header time,level_m")

    expect heights("--water plots --air {each("gone", "plots")}")
      == refusal("plots: line 1: expected the header time,level_m")

    write_file("air", "time,air_c\n2024-07-01T10:00:00Z,-99.9\n")
    expect heights()
      == refusal("air: line 2: the value is outside -90 to 60 °C (leave a missing value empty)")

    write_file("air", each("", "time,air_c\n2023-07-01T10:00:00Z,20\n"))
    expect heights() == refusal("no minute has both a water level and an air temperature")
  })
}

test "a line that can't be trusted is refused, and says why" with scenarios {
  (line, problem) = each(
    ("2024-07-01T14:00:00,3", "expected a time with its offset, such as 2024-07-01T14:30:00Z"),
    ("2024-07-01T14:00:00Z,low", "expected one number after the time"),
    ("2024-07-01T15:20:00+02:00,3", "the time isn't later than the one before it"),
  )
  with_tool(() => {
    write_file("water", "{falling_tide.water}\n{line}\n")
    expect heights() == refusal("water: line 7: {problem}")
  })
}

test "an option that's out of range is refused" with scenarios {
  option = each(
    "--latitude 91",
    "--latitude nan",
    "--longitude -181",
    "--hot 61",
    "--clearance -1",
    "--water-gap 25h",
    "--visit 0m",
    "--visit 59s",
    "--visit 90s",
    "--visit 60.5s",
    "--visit 1441m",
    "--visit -1h",
    "--visit 60",
    "--step 0",
    "--to 30.01",
    "--from 4 --to 3",
  )
  with_tool(() => {
    result = heights(option)
    expect result.exit_code == 2 and result.stdout == ""
    expect result.stderr.contains(option.cut(' ').0) and not result.stderr.contains("twice")
  })
}

test "a second file for an option is refused, and doesn't replace the first" with scenarios {
  with_tool(() => {
    write_file("later", falling_tide.water.replace("07-01", "07-02"))
    expect run_command("heights --water later {records}")
      == refusal("--water was given twice (see --help)")

    write_file("market", "batch,age_months,bags\nmarket,32,30\n")
    expect run_command("{plan_command} --batches=market")
      == refusal("--batches was given twice (see --help)")

    expect run_command("--hot 25 heights {records} --hot 25")
      == refusal("--hot was given twice (see --help)")
  })
}

// The options that a help page shows with a value, each with a value that would do.
fn options_in(help: Str) -> List<(Text, Text)> {
  var options = List<(Text, Text)>()
  for line in run_command(help).stdout.lines() {
    [name, kind, ..] = line.words().list() else continue
    if not name.starts_with("--") or kind != kind.upper_ascii() { continue }
    options.push(
      (
        name,
        match kind {
          "PATH" => name[2..]
          "TIME" => "3h"
          else => "1"
        },
      )
    )
  }

  options
}

// The options come from the help, so one that's added later is tried too.
test "every option with a value is taken once, and refused twice" with scenarios {
  command = each("heights", "plan")
  (first_form, second_form) = (each(" ", "="), each(" ", "="))
  with_tool(() => {
    (common, options) = (options_in("--help"), options_in("{command} --help"))
    expect options.size > common.size >= 8

    once = options.map(((name, value)) => "{name}{first_form}{value}").join(" ")
    expect run_command("{command} {once}").stdout.starts_with("Counted 201 minutes")
    for (name, value) in options {
      (again, refused) =
        ("{name}{second_form}{value}", refusal("{name} was given twice (see --help)"))
      expect run_command("{command} {once} {again}") == refused
      if common.has((name, value)) {
        expect run_command("{again} {command} {once}") == refused
        expect run_command("{again} {again} {command}") == refused
      }
    }
  })
}

test "plan places every batch that fits" with scenarios {
  expected = """
    Counted 201 minutes from 2024-07-01 to 2024-07-01, leaving out 0 in gaps.

    batch   plot     bags  height_m  legs_m  submerged_pct  hot_min_per_year  work_min_per_year
    spat    Le Bas     70      3.49    0.49           75.1            130836             104668
    market  Le Haut    60      4.50    0.60           24.9            211955             368957
    market  Le Bas     20      3.80    0.80           59.7            211955             185786

    plot     bags  holds
    Le Bas     90    100
    Le Haut    60     60

    Placed 2 of 2 batches.

    """
  with_tool(() => {
    expect run_command(plan_command) == CommandResult { stdout: expected, stderr: usual_warnings }
  })
}

test "plan exits with 1 if a batch is left over, and says why" with scenarios {
  reasons = """
    Placed 1 of 2 batches.

    Not placed: spat (70 bags, 4 months old)
      No plot suits it.
      On Le Bas: it needs at least 100,000 workable min/year, but the highest table gets 81,118, wading in up to 0.30 m.
      On Le Haut: it needs at least 60.0% submerged, but the lowest table gets 34.8%.
      On Le Haut: it needs at most 150,000 hot min/year, but the lowest table gets 211,955.

    """
  with_tool(() => {
    result = run_command("{plan_command} --wade 0.3")
    expect result.exit_code == 1 and result.stdout.ends_with(reasons)
  })
}

test "a mistake in the farm's files names its file and line" with scenarios {
  with_tool(() => {
    expect run_command(changed(plan_command, "--plots gone"))
      == refusal("gone: no such file or folder")

    write_file("batches", "batch,age_months,bags\nancient,60,5\n")
    expect run_command(plan_command)
      == refusal("batches: line 2: no target covers an age of 60 months")

    write_file("plots", [u8(0xce), 'l', 'e'])
    expect run_command(plan_command) == refusal("plots: it has to be saved as UTF-8")
  })
}

test "a blank limit on a worst case is refused" with scenarios {
  targets = four_tides.targets.replace("none,299", ",299")
  with_tool(() => {
    expect plan_on(Files { ..four_tides, targets }, long_gaps) == refusal(
      "targets: line 2: max_wait_days: is empty, but must be a number with at most 1 decimal places (write none for no limit)"
    )
  })
}

test "a misspelt limit is refused, and isn't dropped" with scenarios {
  targets = four_tides.targets.replace("max_wait_days", "max_wait_day")
  with_tool(() => {
    expect plan_on(Files { ..four_tides, targets }, long_gaps)
      == refusal("targets: line 1: max_wait_day: there's no limit with this name")
  })
}

test "a limit under the output's heading is refused, and isn't dropped" with scenarios {
  sheet = "{target_header.trim()},worst_year_hot_min\n0,11,0,57,100,525960,0,35\n"
  with_tool(() => {
    expect plan_on(Files { ..rising_tide, targets: sheet })
      == refusal("targets: line 1: worst_year_hot_min: there's no limit with this name")
  })
}

test "ditto marks in the notes can't swallow a batch" with scenarios {
  sheet = "batch,age_months,bags,note\na,6,100,hatchery\nb,6,200,\"\nc,6,300,\"\n"
  with_tool(() => {
    expect plan_on(Files { ..rising_tide, batches: sheet })
      == refusal("batches: line 3: a quote isn't closed before the end of the line")
  })
}

test "a curly apostrophe doesn't let a plot be filled twice" with scenarios {
  sheet = """
    plot,ground_m,min_legs_m,max_legs_m,bags
    Ar Roc'h,1.90,0.40,0.90,60
    Ar Roc’h,1.90,0.40,0.90,60
    """
  with_tool(() => {
    expect plan_on(Files { ..rising_tide, plots: sheet })
      == refusal("plots: line 3: there's already a plot called Ar Roc’h")
  })
}

test "invisible characters don't let a batch be placed twice" with scenarios {
  again = "nais\u{ad}sain\u{200b}"
  batches = batch_header + "naissain,3,100\n{again},3,100\n"
  with_tool(() => {
    expect plan_on(Files { ..rising_tide, batches })
      == refusal("batches: line 3: there's already a batch called {again}")
  })
}

test "notes, extra columns and quotes within a line don't change a plan" with scenarios {
  plots = "plot,ground_m,min_legs_m,max_legs_m,bags,surveyed\nAr Roc’h,1.90,0.40,0.90,1000,2023\n"
  targets = "{target_header.trim()},Notes on heat,max_worst_year_hot_min,\n"
    + "0,11,0,57,100,525960,0,\"spat, first summer\",35,\n"
  batches = "batch,age_months,bags,source\na,6,100,hatchery\nb,6,200,\"\"\"\"\nc,6,300,\"\"\"\"\n"
  expected = """
    Counted 100 minutes from 2024-07-01 to 2024-07-01, leaving out 0 in gaps.

    batch  plot      bags  height_m  legs_m  submerged_pct  hot_min_per_year  work_min_per_year  worst_year_hot_min  hot_spell_min  wait_days
    a      Ar Roc’h   100      2.35    0.45           65.0            184086             131490                  35             35      never
    b      Ar Roc’h   200      2.35    0.45           65.0            184086             131490                  35             35      never
    c      Ar Roc’h   300      2.35    0.45           65.0            184086             131490                  35             35      never

    plot      bags  holds
    Ar Roc’h   600   1000

    Placed 3 of 3 batches.

    """
  with_tool(() => {
    result = plan_on(Files { ..rising_tide, plots, targets, batches })
    expect result.exit_code == 0 and result.stdout == expected
  })
}

test "a reader that goes away ends the tool with 141" with scenarios {
  with_tool(() => {
    process = start_command("heights {records}")
    process.close_output()
    expect process.wait_for_exit(1m) == 141
  })
}
