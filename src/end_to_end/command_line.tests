// Options that are refused, and output that nobody reads.
import server/scenarios { run_command, start_command, write_file }
import ../main { falling_tide, heights, plan_command, records, refusal, with_tool }

test "an option that's out of range is refused" with scenarios {
  option = each(
    "--latitude 91",
    "--latitude nan",
    "--longitude -181",
    "--hot 61",
    "--clearance -1",
    "--water-gap 25h",
    "--visit 0m",
    "--visit 59s",
    "--visit 90s",
    "--visit 60.5s",
    "--visit 1441m",
    "--visit -1h",
    "--visit 60",
    "--step 0",
    "--to 30.01",
    "--from 4 --to 3",
  )
  with_tool(() => {
    result = heights(option)
    expect result.exit_code == 2 and result.stdout == ""
    expect result.stderr.contains(option.cut(' ').0) and not result.stderr.contains("twice")
  })
}

test "a second file for an option is refused, and doesn't replace the first" with scenarios {
  with_tool(() => {
    write_file("later", falling_tide.water.replace("07-01", "07-02"))
    expect run_command("heights --water later {records}")
      == refusal("--water was given twice (see --help)")

    write_file("market", "batch,age_months,bags\nmarket,32,30\n")
    expect run_command("{plan_command} --batches=market")
      == refusal("--batches was given twice (see --help)")

    expect run_command("--hot 25 heights {records} --hot 25")
      == refusal("--hot was given twice (see --help)")
  })
}

// The options that a help page shows with a value, each with a value that would do.
fn options_in(help: Str) -> List<(Text, Text)> {
  var options = List<(Text, Text)>()
  for line in run_command(help).stdout.lines() {
    [name, kind, ..] = line.words().list() else continue
    if not name.starts_with("--") or kind != kind.upper_ascii() { continue }
    options.push(
      (
        name,
        match kind {
          "PATH" => name[2..]
          "TIME" => "3h"
          else => "1"
        },
      )
    )
  }

  options
}

// The options come from the help, so one that's added later is tried too.
test "every option with a value is taken once, and refused twice" with scenarios {
  command = each("heights", "plan")
  (first_form, second_form) = (each(" ", "="), each(" ", "="))
  with_tool(() => {
    (common, options) = (options_in("--help"), options_in("{command} --help"))
    expect options.size > common.size >= 8

    once = options.map(((name, value)) => "{name}{first_form}{value}").join(" ")
    expect run_command("{command} {once}").stdout.starts_with("Counted 201 minutes")
    for (name, value) in options {
      (again, refused) =
        ("{name}{second_form}{value}", refusal("{name} was given twice (see --help)"))
      expect run_command("{command} {once} {again}") == refused
      if common.has((name, value)) {
        expect run_command("{again} {command} {once}") == refused
        expect run_command("{again} {again} {command}") == refused
      }
    }
  })
}

test "a reader that goes away ends the tool with 141" with scenarios {
  with_tool(() => {
    process = start_command("heights {records}")
    process.close_output()
    expect process.wait_for_exit(1m) == 141
  })
}
