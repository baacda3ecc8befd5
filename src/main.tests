// What the tests in end_to_end/ share. They run the real main on a simulated machine, and each file
// there has one subject.
import server/scenarios { CommandResult, run_command, start_command, write_file }
import ./fixtures { batch_header, plot_header, target_header }

// What the five files hold.
pub data Files { water: Text, air: Text, plots: Text, targets: Text, batches: Text }

// The tide falls a centimetre a minute from 5 m to 3 m, in 201 minutes that are all in daylight.
// It's 28 degrees or more from noon, when the water is at 3.80 m.
pub const falling_tide = Files {
  water: """
    time,level_m
    2024-07-01T10:00:00Z,5.000
    2024-07-01T11:00:00Z,4.400
    2024-07-01T12:00:00Z,3.800
    2024-07-01T13:00:00Z,3.200
    2024-07-01T13:20:00Z,3.000
    """,
  air: """
    time,air_c
    2024-07-01T11:00:00+02:00,19
    2024-07-01T14:00:00+02:00,28
    2024-07-01T17:00:00+02:00,31
    """,
  plots: plot_header + "Le Bas,3.00,0.40,0.80,100\nLe Haut,3.90,0.40,0.80,60",
  targets: target_header + "0,11,60,75,100,150000,100000\n12,48,0,25,70,525960,0\n",
  batches: batch_header + "spat,4,70\nmarket,30,80\n",
}

// In 100 hot minutes of daylight, a table at h cm is submerged for 300 - h.
pub const rising_tide = Files {
  water: """
    time,level_m
    2024-07-01T12:00:00Z,2.010
    2024-07-01T12:50:00Z,2.510
    2024-07-01T13:39:00Z,3.000
    """,
  air: "time,air_c\n2024-07-01T12:00:00Z,30\n2024-07-01T13:39:00Z,30\n",
  plots: plot_header + "Penfoul,1.90,0.40,0.90,500\n",
  targets: target_header + "0,11,0,57,100,525960,0\n",
  batches: batch_header + "spat,3,100\n",
}

// The rising tide with up to three batches of 100 bags. Each has its own target, given without its
// ages.
fn with_targets(limits: [Text]) -> Files {
  var targets = target_header, batches = Text(batch_header)
  for at, row in limits {
    targets.add("{12 * at},{12 * at + 11},{row}\n")
    batches.add("{["spat", "half-grown", "market"][at]},{12 * at + 3},100\n")
  }

  Files { ..rising_tide, targets, batches }
}

// The same, for targets that have ideals but no limits.
fn with_ideals(ideals: [Int]) -> Files {
  with_targets(ideals.map(ideal => "0,{ideal},100,525960,0"))
}

// Four low tides at noon, to 2, 3, 4 and 2.5 m, each in the heat of the day.
const four_tides = Files {
  water: """
    time,level_m
    2024-07-01T00:00:00Z,6.000
    2024-07-01T12:00:00Z,2.000
    2024-07-02T00:00:00Z,6.000
    2024-07-02T12:00:00Z,3.000
    2024-07-03T00:00:00Z,6.000
    2024-07-03T12:00:00Z,4.000
    2024-07-04T00:00:00Z,6.000
    2024-07-04T12:00:00Z,2.500
    2024-07-05T00:00:00Z,6.000
    """,
  air: """
    time,air_c
    2024-07-01T00:00:00Z,16
    2024-07-01T12:00:00Z,32
    2024-07-02T00:00:00Z,16
    2024-07-02T12:00:00Z,32
    2024-07-03T00:00:00Z,16
    2024-07-03T12:00:00Z,32
    2024-07-04T00:00:00Z,16
    2024-07-04T12:00:00Z,32
    2024-07-05T00:00:00Z,16
    """,
  plots: plot_header + "Penfoul,2.50,0.20,1.20,100",
  targets: """
    from_months,to_months,min_submerged_pct,ideal_submerged_pct,max_submerged_pct,max_hot_min_per_year,min_work_min_per_year,max_wait_days,max_hot_spell_min
    0,11,0,80,100,525960,0,none,299
    12,23,0,95,100,525960,0,2.0,none
    24,35,0,90,100,525960,0,none,none
    """,
  batches: batch_header + "spat,6,30\nhalf-grown,18,30\nmarket,30,30\n",
}

pub const records = "--water water --air air --latitude 48.39 --longitude -4.49"

pub const plan_command = "plan {records} --plots plots --targets targets --batches batches"

pub const long_gaps = "--water-gap 24h --air-gap 24h"

pub fn unused_warning(counted: Str, all: Str, first: Str, last: Str) -> Text {
  "oysters: warning: the figures use only {counted} of the {all} minutes from {first} to {last}, "
    + "so they may miss the worst heat\n"
}

pub const only_a_july_noon =
  "oysters: warning: the records have little or nothing for January, February, "
    + "March, April, May, June, August, September, October, November, December, so the yearly "
    + "figures may mislead\n"
    + "oysters: warning: the records have little or nothing for 00:00 to 10:00, 13:00 to 24:00 UTC, "
    + "so the yearly figures may mislead\n"

// The air goes on for longer than the water.
const usual_warnings = only_a_july_noon + unused_warning("201", "361", "2024-07-01", "2024-07-01")

fn Files.by_name(self) -> List<(Str, [u8])> {
  [
    ("water", @water),
    ("air", @air),
    ("plots", @plots),
    ("targets", @targets),
    ("batches", @batches),
  ]
}

// Starts the scene with the falling tide's files.
pub fn with_tool(scene: fn()) {
  scenarios.run(main, autostart: false, files: falling_tide.by_name(), scene)
}

fn write_files(files: Files) {
  for (name, text) in files.by_name() { write_file(name, text) }
}

// Puts these options in place of those with the same names, since none may be given twice.
fn changed(command: Str, options: Str) -> Text {
  var words = command.words().map(word => "{word}")
  for name in options.words() {
    if name.starts_with("--") and words.find(name) is some(at) { words.remove_range(at, at + 2) }
  }

  "{words.join(" ")} {options}"
}

pub fn heights(options: Str = "") -> CommandResult {
  run_command(changed("heights {records}", options))
}

fn plan_on(files: Files, options: Str = "") -> CommandResult {
  write_files(files)
  run_command("{plan_command} {options}")
}

// The rows of a successful run's first table, with one space between cells.
pub fn rows(result: CommandResult, columns: Size? = none) -> List<Text> {
  expect result.exit_code == 0
  table = result.stdout.split_text("\n\n").get(1) else panic("a table follows the summary")
  table.lines()[1..].map(line => {
    cells = line.words().list()
    cells[..columns else cells.size].join(" ")
  })
}

pub fn refusal(message: Str) -> CommandResult {
  CommandResult { exit_code: 2, stderr: "oysters: {message}\n" }
}

test "heights goes from always submerged to never" with scenarios {
  expected = """
    Counted 201 minutes from 2024-07-01 to 2024-07-01, leaving out 0 in gaps.

    height_m  submerged_min  hot_dry_min  workable_min  submerged_pct  hot_min_per_year  work_min_per_year
        2.50            201            0             0          100.0                 0                  0
        3.00            200            1             0           99.5              2617                  0
        3.50            150           51            41           74.6            133453             107285
        4.00            100           81            91           49.8            211955             238121
        4.50             50           81           141           24.9            211955             368957
        5.00              0           81           191            0.0            211955             499792

    """
  with_tool(() => {
    expect heights("--step 0.5") == CommandResult { stdout: expected, stderr: usual_warnings }
  })
}

test "options choose the rows, and what's hot or workable" with scenarios {
  with_tool(() => {
    expect rows(heights("--from 3.99 --to 4 --step 0.01"), columns: 4)
      == ["3.99 101 81 90", "4.00 100 81 91"]
    expect rows(heights("--from 4 --to 4 --hot 29 --clearance 0"), columns: 4)
      == ["4.00 100 21 101"]
    expect rows(heights("--from 30"), columns: 4) == ["30.00 0 81 201"]
    expect rows(heights("--to -30"), columns: 4) == ["-30.00 201 0 0"]
  })
}

test "heights reaches the highest water from a start that's between steps" with scenarios {
  with_tool(() => {
    expect rows(heights("--from 3.5 --step 1"), columns: 4)
      == ["3.50 150 51 41", "4.50 50 81 141", "5.50 0 81 201"]
  })
}

test "without --to, the last row is the first that's never submerged" with scenarios {
  start = each("", "--from -0.01", "--from 3.33", "--from 4.99", "--from 5", "--from 7")
  step = each("0.07", "0.5", "3", "20")
  with_tool(() => {
    found = rows(heights("{start} --step {step}"))
    expect found.find_where(row => row.words().get(1) == "0") == found.size - 1
  })
}

test "the farm's position decides the daylight" with scenarios {
  with_tool(() => {
    expect rows(heights("--from 6 --longitude 180"), columns: 4) == ["6.00 0 81 0"]
  })
}

test "a gap that's too long is left out, and the summary says so" with scenarios {
  with_tool(() => {
    expect heights("--water-gap 59m").stdout
      .starts_with("Counted 24 minutes from 2024-07-01 to 2024-07-01, leaving out 177 in gaps.")
    expect heights("--air-gap 2h").stdout.starts_with("Counted 1 minute ")
  })
}

test "records may have a byte-order mark, CR LF and very long lines" with scenarios {
  with_tool(() => {
    expected = heights()
    long_line = "#".repeat(each(1, 4096, 200_000))
    write_file(
      "water",
      "\u{feff}{falling_tide.water.replace("\n", "\r\n{long_line}\r\n")}{each("", "\r\n")}",
    )
    expect heights() == expected
  })
}

test "a mistake in the records names its file and line" with scenarios {
  with_tool(() => {
    expect heights("--air gone") == refusal("gone: no such file or folder")
    expect heights("--water air") == refusal("air: line 1: expected the header time,level_m")

    expect heights("--water plots --air {each("gone", "plots")}")
      == refusal("plots: line 1: expected the header time,level_m")

    write_file("air", "time,air_c\n2024-07-01T10:00:00Z,-99.9\n")
    expect heights()
      == refusal("air: line 2: the value is outside -90 to 60 °C (leave a missing value empty)")

    write_file("air", each("", "time,air_c\n2023-07-01T10:00:00Z,20\n"))
    expect heights() == refusal("no minute has both a water level and an air temperature")
  })
}

test "a line that can't be trusted is refused, and says why" with scenarios {
  (line, problem) = each(
    ("2024-07-01T14:00:00,3", "expected a time with its offset, such as 2024-07-01T14:30:00Z"),
    ("2024-07-01T14:00:00Z,low", "expected one number after the time"),
    ("2024-07-01T15:20:00+02:00,3", "the time isn't later than the one before it"),
  )
  with_tool(() => {
    write_file("water", "{falling_tide.water}\n{line}\n")
    expect heights() == refusal("water: line 7: {problem}")
  })
}

test "an option that's out of range is refused" with scenarios {
  option = each(
    "--latitude 91",
    "--latitude nan",
    "--longitude -181",
    "--hot 61",
    "--clearance -1",
    "--water-gap 25h",
    "--visit 0m",
    "--visit 59s",
    "--visit 90s",
    "--visit 60.5s",
    "--visit 1441m",
    "--visit -1h",
    "--visit 60",
    "--step 0",
    "--to 30.01",
    "--from 4 --to 3",
  )
  with_tool(() => {
    result = heights(option)
    expect result.exit_code == 2 and result.stdout == ""
    expect result.stderr.contains(option.cut(' ').0) and not result.stderr.contains("twice")
  })
}

test "a second file for an option is refused, and doesn't replace the first" with scenarios {
  with_tool(() => {
    write_file("later", falling_tide.water.replace("07-01", "07-02"))
    expect run_command("heights --water later {records}")
      == refusal("--water was given twice (see --help)")

    write_file("market", "batch,age_months,bags\nmarket,32,30\n")
    expect run_command("{plan_command} --batches=market")
      == refusal("--batches was given twice (see --help)")

    expect run_command("--hot 25 heights {records} --hot 25")
      == refusal("--hot was given twice (see --help)")
  })
}

// The options that a help page shows with a value, each with a value that would do.
fn options_in(help: Str) -> List<(Text, Text)> {
  var options = List<(Text, Text)>()
  for line in run_command(help).stdout.lines() {
    [name, kind, ..] = line.words().list() else continue
    if not name.starts_with("--") or kind != kind.upper_ascii() { continue }
    options.push(
      (
        name,
        match kind {
          "PATH" => name[2..]
          "TIME" => "3h"
          else => "1"
        },
      )
    )
  }

  options
}

// The options come from the help, so one that's added later is tried too.
test "every option with a value is taken once, and refused twice" with scenarios {
  command = each("heights", "plan")
  (first_form, second_form) = (each(" ", "="), each(" ", "="))
  with_tool(() => {
    (common, options) = (options_in("--help"), options_in("{command} --help"))
    expect options.size > common.size >= 8

    once = options.map(((name, value)) => "{name}{first_form}{value}").join(" ")
    expect run_command("{command} {once}").stdout.starts_with("Counted 201 minutes")
    for (name, value) in options {
      (again, refused) =
        ("{name}{second_form}{value}", refusal("{name} was given twice (see --help)"))
      expect run_command("{command} {once} {again}") == refused
      if common.has((name, value)) {
        expect run_command("{again} {command} {once}") == refused
        expect run_command("{again} {again} {command}") == refused
      }
    }
  })
}

test "plan places every batch that fits" with scenarios {
  expected = """
    Counted 201 minutes from 2024-07-01 to 2024-07-01, leaving out 0 in gaps.

    batch   plot     bags  height_m  legs_m  submerged_pct  hot_min_per_year  work_min_per_year
    spat    Le Bas     70      3.49    0.49           75.1            130836             104668
    market  Le Haut    60      4.50    0.60           24.9            211955             368957
    market  Le Bas     20      3.80    0.80           59.7            211955             185786

    plot     bags  holds
    Le Bas     90    100
    Le Haut    60     60

    Placed 2 of 2 batches.

    """
  with_tool(() => {
    expect run_command(plan_command) == CommandResult { stdout: expected, stderr: usual_warnings }
  })
}

test "plan exits with 1 if a batch is left over, and says why" with scenarios {
  reasons = """
    Placed 1 of 2 batches.

    Not placed: spat (70 bags, 4 months old)
      No plot suits it.
      On Le Bas: it needs at least 100,000 workable min/year, but the highest table gets 81,118, wading in up to 0.30 m.
      On Le Haut: it needs at least 60.0% submerged, but the lowest table gets 34.8%.
      On Le Haut: it needs at most 150,000 hot min/year, but the lowest table gets 211,955.

    """
  with_tool(() => {
    result = run_command("{plan_command} --wade 0.3")
    expect result.exit_code == 1 and result.stdout.ends_with(reasons)
  })
}

test "a mistake in the farm's files names its file and line" with scenarios {
  with_tool(() => {
    expect run_command(changed(plan_command, "--plots gone"))
      == refusal("gone: no such file or folder")

    write_file("batches", "batch,age_months,bags\nancient,60,5\n")
    expect run_command(plan_command)
      == refusal("batches: line 2: no target covers an age of 60 months")

    write_file("plots", [u8(0xce), 'l', 'e'])
    expect run_command(plan_command) == refusal("plots: it has to be saved as UTF-8")
  })
}

test "--worst adds the worst year, the hot spell and the wait" with scenarios {
  expected = """
    Counted 5,761 minutes from 2024-07-01 to 2024-07-05, leaving out 0 in gaps.

    height_m  submerged_min  hot_dry_min  workable_min  submerged_pct  hot_min_per_year  work_min_per_year  worst_year_hot_min  hot_spell_min  wait_days
        2.00           5760            1             0          100.0                92                  0                   1              1      never
        2.50           5579          182           145           96.8             16616              13238                 182            181        3.5
        3.00           5194          567           490           90.2             51766              44735                 567            361        2.9
        3.50           4568          963          1069           79.3             87919              97596                 963            361        1.9
        4.00           3941         1084          1695           68.4             98966             154747                1084            361        1.7
        4.50           2955         1444          2608           51.3            131833             238101                1444            361        0.7

    """
  with_tool(() => {
    write_files(four_tides)
    result = heights("{long_gaps} --worst --from 2 --to 4.5 --step 0.5")
    expect result.exit_code == 0 and result.stdout == expected
  })
}

test "a spell goes on into the new year, until the air cools" with scenarios {
  levels = """
    time,level_m
    2023-12-31T22:00:00Z,1.000
    2024-01-01T02:00:00Z,1.000
    2024-01-01T02:01:00Z,3.000
    2024-01-01T03:00:00Z,3.000
    """
  temperatures = """
    time,air_c
    2023-12-31T22:00:00Z,30
    2024-01-01T00:29:00Z,30
    2024-01-01T00:30:00Z,27.99
    2024-01-01T00:31:00Z,28
    2024-01-01T03:00:00Z,28
    """
  with_tool(() => {
    write_file("water", levels)
    write_file("air", temperatures)
    expect rows(
      heights("--worst {long_gaps} --latitude -42.8 --longitude 147.5 --from 2 --to 3 --step 1")
    )
      == [
        "2.00 60 240 241 19.9 419371 421117 120 150 0.1",
        "3.00 0 300 241 0.0 524213 421117 180 150 0.1",
      ]
  })
}

test "a hole in either record ends a spell and a run, but not a wait" with scenarios {
  levels = """
    time,level_m
    2024-07-01T10:00:00Z,2.000
    2024-07-01T12:00:00Z,2.000
    2024-07-01T12:01:00Z,5.000
    2024-07-01T15:00:00Z,5.000
    2024-07-03T06:00:00Z,5.000
    2024-07-03T09:59:00Z,5.000
    2024-07-03T10:00:00Z,2.000
    2024-07-03T14:00:00Z,2.000
    """
  temperatures = """
    time,air_c
    2024-07-01T10:00:00Z,20
    2024-07-01T11:00:00Z,20
    2024-07-01T12:00:00Z,20
    2024-07-01T13:00:00Z,20
    2024-07-01T14:00:00Z,20
    2024-07-01T15:00:00Z,20
    2024-07-03T06:00:00Z,20
    2024-07-03T07:00:00Z,20
    2024-07-03T08:00:00Z,20
    2024-07-03T09:00:00Z,20
    2024-07-03T09:59:00Z,20
    2024-07-03T10:00:00Z,30
    2024-07-03T10:49:00Z,30
    2024-07-03T12:00:00Z,30
    2024-07-03T12:39:00Z,30
    """
  with_tool(() => {
    write_file("water", levels)
    write_file("air", temperatures)
    expect rows(heights("--worst --water-gap 4h --air-gap 1h --from 3 --to 3"))
      == ["3.00 420 90 211 66.6 75019 175875 90 50 0.4"]
  })
}

test "a run has to last for --visit, though a shorter one is still workable" with scenarios {
  levels = """
    time,level_m
    2024-07-01T06:00:00Z,5.000
    2024-07-01T10:47:00Z,5.000
    2024-07-01T10:48:00Z,2.000
    2024-07-01T12:16:00Z,2.000
    2024-07-01T12:17:00Z,2.100
    2024-07-01T12:18:00Z,5.000
    2024-07-01T14:00:00Z,5.000
    """
  temperatures = """
    time,air_c
    2024-07-01T06:00:00Z,20
    2024-07-01T14:00:00Z,20
    """
  with_tool(() => {
    write_file("water", levels)
    write_file("air", temperatures)
    expect rows(heights("--worst {long_gaps} --visit 90m --from 2.1 --to 2.2"))
      == ["2.10 391 0 89 81.3 0 97319 0 0 never", "2.20 391 0 90 81.3 0 98412 0 0 0.2"]
  })
}

test "a visit is an hour unless it's given, and alone it changes nothing" with scenarios {
  with_tool(() => {
    expect rows(heights("--worst --from 3.68 --to 3.69 --step 0.01"))
        .map(row => row.cut_last(' ').1 else "")
      == ["never", "0.1"]
    command = each("heights {records}", plan_command)
    expect run_command("{command} --visit {each("1m", "120s", "1.5h", "24h")}")
      == run_command(command)
  })
}

test "--worst adds the same columns to a plan, where wading applies" with scenarios {
  with_tool(() => {
    lines = run_command("{plan_command} --worst --visit 90m").stdout.lines()
    expect lines[2..6].map(line => line.words().list().last_items(3).join(" "))
      == ["worst_year_hot_min hot_spell_min wait_days", "50 50 never", "81 81 0.1", "81 81 never"]

    // The water at Le Haut is at most 10 cm deep for the last 101 minutes.
    write_file("batches", "batch,age_months,bags\nmarket,30,60\n")
    (visit, wait) = each(("101m", " 0.1"), ("102m", " never"))
    expect run_command("{plan_command} --worst --wade 0.1 --visit {visit}").stdout
      .lines()[3]
      .ends_with(wait)
  })
}

test "a limit on the spell lowers a table, and one on the wait raises it" with scenarios {
  expected = """
    Counted 5,761 minutes from 2024-07-01 to 2024-07-05, leaving out 0 in gaps.

    batch       plot     bags  height_m  legs_m  submerged_pct  hot_min_per_year  work_min_per_year  worst_year_hot_min  hot_spell_min  wait_days
    spat        Penfoul    30      2.83    0.33           92.5             39623              32684                 434            299        2.9
    half-grown  Penfoul    30      3.23    0.73           85.2             70573              66555                 773            361        1.9
    market      Penfoul    30      3.01    0.51           89.9             52679              45283                 577            361        2.9

    plot     bags  holds
    Penfoul    90    100

    Placed 3 of 3 batches.

    """
  with_tool(() => {
    result = plan_on(four_tides, long_gaps)
    expect result.exit_code == 0 and result.stdout == expected
  })
}

test "conflicts name the limits on the worst cases" with scenarios {
  plots = plot_header + """
    Le Chenal,1.10,0.40,0.80,100
    Penfoul,2.20,0.40,1.20,100
    La Greve,3.60,0.50,0.50,100
    """
  targets = """
    from_months,to_months,min_submerged_pct,ideal_submerged_pct,max_submerged_pct,max_hot_min_per_year,min_work_min_per_year,max_worst_year_hot_min,max_hot_spell_min,max_wait_days
    0,11,0,90,100,525960,0,none,none,none
    12,23,0,90,100,525960,0,1000,none,2.0
    24,35,90,90,100,525960,0,none,240,1.5
    """
  expected = """
    Counted 5,761 minutes from 2024-07-01 to 2024-07-05, leaving out 0 in gaps.

    batch  plot     bags  height_m  legs_m  submerged_pct  hot_min_per_year  work_min_per_year  worst_year_hot_min  hot_spell_min  wait_days
    spat   Penfoul    30      3.01    0.81           89.9             52679              45283                 577            361        2.9

    plot       bags  holds
    Le Chenal     0    100
    Penfoul      30    100
    La Greve      0    100

    Placed 1 of 3 batches.

    Not placed: half-grown (30 bags, 18 months old)
      No plot suits it.
      On Le Chenal: it needs at most 2.0 days between visits, but the highest table gets no visit.
      On Penfoul: it needs at most 2.0 days between visits, but the highest table gets 2.9, wading in up to 0.80 m.
      On La Greve: it needs at most 1,000 hot min in any year, but the lowest table gets 1,156.

    Not placed: market (30 bags, 30 months old)
      On any plot: at least 90.0% submerged needs 3.00 m or lower, but at most 1.5 days between visits needs 4.19 m or higher.
      On any plot: at most 240 hot min in a spell needs 2.66 m or lower, but at most 1.5 days between visits needs 4.19 m or higher.

    """
  with_tool(() => {
    result = plan_on(Files { ..four_tides, plots, targets }, long_gaps)
    expect result.exit_code == 1 and result.stdout == expected
  })
}

test "a column for a worst case shows all three, even if it sets no limit" with scenarios {
  column = each("max_worst_year_hot_min", "max_hot_spell_min", "max_wait_days")
  with_tool(() => {
    expected = run_command("{plan_command} --worst")
    write_file(
      "targets",
      falling_tide.targets.replace("0\n", "0,none\n").replace("year\n", "year,{column}\n"),
    )
    expect run_command(plan_command) == expected
  })
}

test "a blank limit on a worst case is refused" with scenarios {
  targets = four_tides.targets.replace("none,299", ",299")
  with_tool(() => {
    expect plan_on(Files { ..four_tides, targets }, long_gaps) == refusal(
      "targets: line 2: max_wait_days: is empty, but must be a number with at most 1 decimal places (write none for no limit)"
    )
  })
}

test "a misspelt limit is refused, and isn't dropped" with scenarios {
  targets = four_tides.targets.replace("max_wait_days", "max_wait_day")
  with_tool(() => {
    expect plan_on(Files { ..four_tides, targets }, long_gaps)
      == refusal("targets: line 1: max_wait_day: there's no limit with this name")
  })
}

// Its notches are at 2.27, 2.37 and so on, if they're 10 cm apart.
const uneven_legs = plot_header + "Penfoul,1.92,0.35,0.83,500"

test "--leg-step rounds the legs to the notch that's nearer the ideal" with scenarios {
  expected = """
    Counted 100 minutes from 2024-07-01 to 2024-07-01, leaving out 0 in gaps.

    batch       plot     bags  height_m  legs_m  submerged_pct  hot_min_per_year  work_min_per_year
    spat        Penfoul   100      2.40    0.50           60.0            210384             157788
    half-grown  Penfoul   100      2.60    0.70           40.0            315576             262980
    market      Penfoul   100      2.70    0.80           30.0            368172             315576

    plot     bags  holds
    Penfoul   300    500

    Placed 3 of 3 batches.

    """
  with_tool(() => {
    result = plan_on(with_ideals([57, 43, 30]), "--leg-step 0.10")
    expect result.exit_code == 0 and result.stdout == expected
  })
}

test "notches start at the shortest legs, and stop short of the longest" with scenarios {
  with_tool(() => {
    files = Files { ..with_ideals([90, 55, 20]), plots: uneven_legs }
    expect rows(plan_on(files, "--leg-step 0.10")) == [
      "spat Penfoul 100 2.27 0.35 73.0 142010 89413",
      "half-grown Penfoul 100 2.47 0.55 53.0 247202 194605",
      "market Penfoul 100 2.67 0.75 33.0 352394 299797",
    ]
    expect rows(plan_on(with_ideals([40]), "--leg-step 1.00"))
      == ["spat Penfoul 100 2.30 0.40 70.0 157788 105192"]
  })
}

test "a tie goes to the lower notch, and the worst cases are that notch's" with scenarios {
  with_tool(() => {
    expect rows(plan_on(with_ideals([55]), "--worst --visit 20m --leg-step 0.10"))
      == ["spat Penfoul 100 2.40 0.50 60.0 210384 157788 40 40 0.1"]
  })
}

test "a notch is nearer by its time submerged, and not by its height" with scenarios {
  lingering_tide = """
    time,level_m
    2024-07-01T12:00:00Z,2.010
    2024-07-01T12:09:00Z,2.410
    2024-07-01T12:59:00Z,2.430
    2024-07-01T13:09:00Z,2.500
    2024-07-01T13:39:00Z,3.000
    """
  with_tool(() => {
    expect rows(plan_on(Files { ..with_ideals([55]), water: lingering_tide }, "--leg-step 0.10"))
      == ["spat Penfoul 100 2.50 0.60 30.0 368172 47336"]
  })
}

test "plots are compared at their notches" with scenarios {
  plots = plot_header + "Penfoul,1.90,0.40,0.55,500\nChenal,2.03,0.45,0.80,500"
  with_tool(() => {
    expect rows(plan_on(Files { ..with_ideals([55]), plots }, "--leg-step 0.10"))
      == ["spat Chenal 100 2.48 0.45 52.0 252461 199864"]
  })
}

test "the step is a centimetre unless it's given" with scenarios {
  with_tool(() => {
    expect rows(plan_on(with_ideals([57, 48]), each("", "--leg-step 0.01"))) == [
      "spat Penfoul 100 2.43 0.53 57.0 226163 173566",
      "half-grown Penfoul 100 2.52 0.62 48.0 273500 220903",
    ]
  })
}

test "a step has to be whole centimetres up to a metre, and only plan takes one" with scenarios {
  step = each("0", "-0.10", "1.01", "0.005", "0.015", "10cm", "nan")
  with_tool(() => {
    for command in ["{plan_command} --leg-step {step}", "heights {records} --leg-step 0.10"] {
      result = run_command(command)
      expect result.exit_code == 2 and result.stdout == "" and result.stderr.contains("--leg-step")
    }
  })
}

test "the nearer notch is passed over if it breaks a limit" with scenarios {
  with_tool(() => {
    result = plan_on(with_targets(["0,57,59,525960,0"]), "--leg-step 0.10")
    expect result.exit_code == 0 and result.stdout.contains(" 2.50    0.60           50.0 ")
  })
}

test "a batch whose limits are only met between notches is turned away, or moves" with scenarios {
  reasons = """
    Not placed: spat (100 bags, 3 months old)
      No plot suits it.
      On Penfoul: at least 53.0% submerged needs 2.40 m or lower, but at most 57.0% submerged needs 2.50 m or higher.

    """
  with_tool(() => {
    narrow = with_targets(["53,55,57,525960,0"])
    refused = plan_on(narrow, "--leg-step 0.10")
    expect refused.exit_code == 1 and refused.stdout.ends_with(reasons)

    plots = narrow.plots + "Chenal,2.07,0.40,0.90,500"
    moved = plan_on(Files { ..narrow, plots }, "--leg-step 0.10")
    expect moved.exit_code == 0 and moved.stdout.contains("Chenal   100      2.47 ")
  })
}

// Legs of 0.83 m would get 341,874 workable minutes if the farmer could wade out to them.
test "a conflict's highest table is the top notch, even in blaming the wading" with scenarios {
  (needed, ending) = each((299_797, ", wading in up to 0.30 m."), (299_798, "."))
  with_tool(() => {
    files = Files { ..with_targets(["0,50,100,525960,{needed}"]), plots: uneven_legs }
    result = plan_on(files, "--leg-step 0.10 --wade 0.3")
    expect result.stdout.ends_with("but the highest table gets 115,711{ending}\n")
  })
}

test "a limit under the output's heading is refused, and isn't dropped" with scenarios {
  sheet = "{target_header.trim()},worst_year_hot_min\n0,11,0,57,100,525960,0,35\n"
  with_tool(() => {
    expect plan_on(Files { ..rising_tide, targets: sheet })
      == refusal("targets: line 1: worst_year_hot_min: there's no limit with this name")
  })
}

test "ditto marks in the notes can't swallow a batch" with scenarios {
  sheet = "batch,age_months,bags,note\na,6,100,hatchery\nb,6,200,\"\nc,6,300,\"\n"
  with_tool(() => {
    expect plan_on(Files { ..rising_tide, batches: sheet })
      == refusal("batches: line 3: a quote isn't closed before the end of the line")
  })
}

test "a curly apostrophe doesn't let a plot be filled twice" with scenarios {
  sheet = """
    plot,ground_m,min_legs_m,max_legs_m,bags
    Ar Roc'h,1.90,0.40,0.90,60
    Ar Roc’h,1.90,0.40,0.90,60
    """
  with_tool(() => {
    expect plan_on(Files { ..rising_tide, plots: sheet })
      == refusal("plots: line 3: there's already a plot called Ar Roc’h")
  })
}

test "invisible characters don't let a batch be placed twice" with scenarios {
  again = "nais\u{ad}sain\u{200b}"
  batches = batch_header + "naissain,3,100\n{again},3,100\n"
  with_tool(() => {
    expect plan_on(Files { ..rising_tide, batches })
      == refusal("batches: line 3: there's already a batch called {again}")
  })
}

test "notes, extra columns and quotes within a line don't change a plan" with scenarios {
  plots = "plot,ground_m,min_legs_m,max_legs_m,bags,surveyed\nAr Roc’h,1.90,0.40,0.90,1000,2023\n"
  targets = "{target_header.trim()},Notes on heat,max_worst_year_hot_min,\n"
    + "0,11,0,57,100,525960,0,\"spat, first summer\",35,\n"
  batches = "batch,age_months,bags,source\na,6,100,hatchery\nb,6,200,\"\"\"\"\nc,6,300,\"\"\"\"\n"
  expected = """
    Counted 100 minutes from 2024-07-01 to 2024-07-01, leaving out 0 in gaps.

    batch  plot      bags  height_m  legs_m  submerged_pct  hot_min_per_year  work_min_per_year  worst_year_hot_min  hot_spell_min  wait_days
    a      Ar Roc’h   100      2.35    0.45           65.0            184086             131490                  35             35      never
    b      Ar Roc’h   200      2.35    0.45           65.0            184086             131490                  35             35      never
    c      Ar Roc’h   300      2.35    0.45           65.0            184086             131490                  35             35      never

    plot      bags  holds
    Ar Roc’h   600   1000

    Placed 3 of 3 batches.

    """
  with_tool(() => {
    result = plan_on(Files { ..rising_tide, plots, targets, batches })
    expect result.exit_code == 0 and result.stdout == expected
  })
}

test "a reader that goes away ends the tool with 141" with scenarios {
  with_tool(() => {
    process = start_command("heights {records}")
    process.close_output()
    expect process.wait_for_exit(1m) == 141
  })
}
