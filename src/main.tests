// What the tests in end_to_end/ share. They run the real main on a simulated machine, and each file
// there has one subject.
import server/scenarios { CommandResult, run_command, write_file }
import ./fixtures { batch_header, plot_header, target_header }

// What the five files hold.
pub data Files { water: Text, air: Text, plots: Text, targets: Text, batches: Text }

// The tide falls a centimetre a minute from 5 m to 3 m, in 201 minutes that are all in daylight.
// It's 28 degrees or more from noon, when the water is at 3.80 m.
pub const falling_tide = Files {
  water: """
    time,level_m
    2024-07-01T10:00:00Z,5.000
    2024-07-01T11:00:00Z,4.400
    2024-07-01T12:00:00Z,3.800
    2024-07-01T13:00:00Z,3.200
    2024-07-01T13:20:00Z,3.000
    """,
  air: """
    time,air_c
    2024-07-01T11:00:00+02:00,19
    2024-07-01T14:00:00+02:00,28
    2024-07-01T17:00:00+02:00,31
    """,
  plots: plot_header + "Le Bas,3.00,0.40,0.80,100\nLe Haut,3.90,0.40,0.80,60",
  targets: target_header + "0,11,60,75,100,150000,100000\n12,48,0,25,70,525960,0\n",
  batches: batch_header + "spat,4,70\nmarket,30,80\n",
}

// In 100 hot minutes of daylight, a table at h cm is submerged for 300 - h.
pub const rising_tide = Files {
  water: """
    time,level_m
    2024-07-01T12:00:00Z,2.010
    2024-07-01T12:50:00Z,2.510
    2024-07-01T13:39:00Z,3.000
    """,
  air: "time,air_c\n2024-07-01T12:00:00Z,30\n2024-07-01T13:39:00Z,30\n",
  plots: plot_header + "Penfoul,1.90,0.40,0.90,500\n",
  targets: target_header + "0,11,0,57,100,525960,0\n",
  batches: batch_header + "spat,3,100\n",
}

// The rising tide with up to three batches of 100 bags. Each has its own target, given without its
// ages.
pub fn with_targets(limits: [Text]) -> Files {
  var targets = target_header, batches = Text(batch_header)
  for at, row in limits {
    targets.add("{12 * at},{12 * at + 11},{row}\n")
    batches.add("{["spat", "half-grown", "market"][at]},{12 * at + 3},100\n")
  }

  Files { ..rising_tide, targets, batches }
}

// The same, for targets that have ideals but no limits.
pub fn with_ideals(ideals: [Int]) -> Files {
  with_targets(ideals.map(ideal => "0,{ideal},100,525960,0"))
}

// Four low tides at noon, to 2, 3, 4 and 2.5 m, each in the heat of the day.
pub const four_tides = Files {
  water: """
    time,level_m
    2024-07-01T00:00:00Z,6.000
    2024-07-01T12:00:00Z,2.000
    2024-07-02T00:00:00Z,6.000
    2024-07-02T12:00:00Z,3.000
    2024-07-03T00:00:00Z,6.000
    2024-07-03T12:00:00Z,4.000
    2024-07-04T00:00:00Z,6.000
    2024-07-04T12:00:00Z,2.500
    2024-07-05T00:00:00Z,6.000
    """,
  air: """
    time,air_c
    2024-07-01T00:00:00Z,16
    2024-07-01T12:00:00Z,32
    2024-07-02T00:00:00Z,16
    2024-07-02T12:00:00Z,32
    2024-07-03T00:00:00Z,16
    2024-07-03T12:00:00Z,32
    2024-07-04T00:00:00Z,16
    2024-07-04T12:00:00Z,32
    2024-07-05T00:00:00Z,16
    """,
  plots: plot_header + "Penfoul,2.50,0.20,1.20,100",
  targets: """
    from_months,to_months,min_submerged_pct,ideal_submerged_pct,max_submerged_pct,max_hot_min_per_year,min_work_min_per_year,max_wait_days,max_hot_spell_min
    0,11,0,80,100,525960,0,none,299
    12,23,0,95,100,525960,0,2.0,none
    24,35,0,90,100,525960,0,none,none
    """,
  batches: batch_header + "spat,6,30\nhalf-grown,18,30\nmarket,30,30\n",
}

pub const records = "--water water --air air --latitude 48.39 --longitude -4.49"

pub const plan_command = "plan {records} --plots plots --targets targets --batches batches"

pub const long_gaps = "--water-gap 24h --air-gap 24h"

pub fn unused_warning(counted: Str, all: Str, first: Str, last: Str) -> Text {
  "oysters: warning: the figures use only {counted} of the {all} minutes from {first} to {last}, "
    + "so they may miss the worst heat\n"
}

pub const only_a_july_noon =
  "oysters: warning: the records have little or nothing for January, February, "
    + "March, April, May, June, August, September, October, November, December, so the yearly "
    + "figures may mislead\n"
    + "oysters: warning: the records have little or nothing for 00:00 to 10:00, 13:00 to 24:00 UTC, "
    + "so the yearly figures may mislead\n"

// The air goes on for longer than the water.
pub const usual_warnings =
  only_a_july_noon + unused_warning("201", "361", "2024-07-01", "2024-07-01")

fn Files.by_name(self) -> List<(Str, [u8])> {
  [
    ("water", @water),
    ("air", @air),
    ("plots", @plots),
    ("targets", @targets),
    ("batches", @batches),
  ]
}

// Starts the scene with the falling tide's files.
pub fn with_tool(scene: fn()) {
  scenarios.run(main, autostart: false, files: falling_tide.by_name(), scene)
}

pub fn write_files(files: Files) {
  for (name, text) in files.by_name() { write_file(name, text) }
}

// Puts these options in place of those with the same names, since none may be given twice.
pub fn changed(command: Str, options: Str) -> Text {
  var words = command.words().map(word => "{word}")
  for name in options.words() {
    if name.starts_with("--") and words.find(name) is some(at) { words.remove_range(at, at + 2) }
  }

  "{words.join(" ")} {options}"
}

pub fn heights(options: Str = "") -> CommandResult {
  run_command(changed("heights {records}", options))
}

pub fn plan_on(files: Files, options: Str = "") -> CommandResult {
  write_files(files)
  run_command("{plan_command} {options}")
}

// The rows of a successful run's first table, with one space between cells.
pub fn rows(result: CommandResult, columns: Size? = none) -> List<Text> {
  expect result.exit_code == 0
  table = result.stdout.split_text("\n\n").get(1) else panic("a table follows the summary")
  table.lines()[1..].map(line => {
    cells = line.words().list()
    cells[..columns else cells.size].join(" ")
  })
}

pub fn refusal(message: Str) -> CommandResult {
  CommandResult { exit_code: 2, stderr: "oysters: {message}\n" }
}
