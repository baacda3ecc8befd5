// Each kind of warning, when it's given, and their order.
import random
import time
import server/scenarios { CommandResult, run_command, write_file }
import ../made_up { one_of }
import ../main {
  falling_tide, heights, long_gaps, only_a_july_noon, plan_command, records, refusal, rising_tide,
  rows, unused_warning, with_tool,
}

// A year with these values in turn, at each hour that `is_measured` picks. Hours count from its
// start.
fn hourly_year(column: Str, values: [Int], is_measured: fn(Int) -> Bool) -> Text {
  var text = "time,{column}\n"
  for hour in 0..365 * 24 {
    if is_measured(hour) {
      text.add("{time.format(Moment.from_seconds(3600 * hour))},{values[hour % values.size]}\n")
    }
  }

  text
}

test "a station that only reports by day is warned of" with scenarios {
  with_tool(() => {
    write_file("water", hourly_year("level_m", [4, 5], _ => true))
    write_file("air", hourly_year("air_c", [20], hour => 6 <= hour % 24 <= 18))
    expect heights().stderr
      == "oysters: warning: the records have little or nothing for 00:00 to 06:00, "
        + "18:00 to 24:00 UTC, so the yearly figures may mislead\n"
        + unused_warning("263,165", "525,541", "1970-01-01", "1970-12-31")
  })
}

// Above the water, a table is workable whenever the sun is up: about 268,000 minutes a year.
test "holes at one time of day can't skew a yearly figure by a third unannounced" with scenarios {
  (start, hours, period) = (each(0, 6, 12, 18), each(4, 8, 12, 23), each(24, 48))
  with_tool(() => {
    write_file("water", hourly_year("level_m", [4, 5], _ => true))
    write_file("air", hourly_year("air_c", [20], hour => (hour + period - start) % period >= hours))
    result = heights("--from 9")
    workable = result.stdout.words().last()?.to_int() else panic("a row ends with a number")
    expect result.stderr.contains("little or nothing") or 178_000 < workable < 358_000
  })
}

fn still_water_warning(level: Str, first: Str, last: Str) -> Text {
  "oysters: warning: the water stays at {level} m from {first}Z to {last}Z, "
    + "so the gauge may have failed\n"
}

fn still_air_warning(temperature: Str, first: Str, last: Str) -> Text {
  "oysters: warning: the air stays at {temperature} °C from {first}Z to {last}Z, "
    + "so the thermometer may have failed\n"
}

// Checks the row for 2.50 m, and which warnings come before and after those of thin records.
fn expect_still(options: Str, row: Str, warnings: [Text], last_warning: Str = "") {
  result = heights("--from 2.5 --to 2.5 {options}")
  expect rows(result) == [row]
  expect result.stderr.cut_text("oysters: warning: the records have").0 == warnings.join("")
  expect result.stderr.ends_with("so the yearly figures may mislead\n{last_warning}")
}

test "a day of a station's marker is warned of, and still counted" with scenarios {
  with_tool(() => {
    write_file("water", "time,level_m\n2024-07-01T00:00:00Z,-9.999\n2024-07-01T23:59:00Z,-9.999\n")
    write_file("air", "time,air_c\n2024-07-01T00:00:00Z,20\n2024-07-02T00:00:00Z,20\n")
    expect_still("--water-gap 24h --air-gap 24h", "2.50 0 0 961 0.0 0 351005", [
      still_water_warning("-9.999", "2024-07-01T00:00", "2024-07-01T23:59"),
      still_air_warning("20.00", "2024-07-01T00:00", "2024-07-02T00:00"),
    ])
  })
}

test "still water is given in UTC, with the minutes that have no temperature" with scenarios {
  levels = """
    time;level_m
    2024-07-01T00:00:00+02:00;4,000
    2024-07-01T01:00:00+02:00;0,000
    2024-07-01T13:00:00+02:00;0
    2024-07-02T01:00:00+02:00;0,0
    2024-07-02T07:00:00+02:00;0,000
    2024-07-02T08:00:00+02:00;4,000
    """
  with_tool(() => {
    write_file("water", levels)
    write_file("air", "time,air_c\n2024-07-02T04:00:00Z,20\n2024-07-02T07:00:00Z,20\n")
    expect_still(
      "--water-gap 12h",
      "2.50 23 0 75 19.0 0 326008",
      [still_water_warning("0.000", "2024-06-30T23:00", "2024-07-02T05:00")],
      unused_warning("121", "1,981", "2024-06-30", "2024-07-02"),
    )
  })
}

test "a hole ends still water, and 1,439 minutes get no warning" with scenarios {
  levels = """
    time,level_m
    2024-07-01T00:00:00Z,3.100
    2024-07-01T23:58:00Z,3.100
    2024-07-03T00:00:00Z,3.100
    2024-07-04T00:00:00Z,3.100
    """
  with_tool(() => {
    write_file("water", levels)
    write_file("air", "time,air_c\n2024-07-03T10:00:00Z,20\n2024-07-03T12:00:00Z,20\n")
    expect_still(
      "--water-gap 24h",
      "2.50 121 0 0 100.0 0 0",
      [still_water_warning("3.100", "2024-07-03T00:00", "2024-07-04T00:00")],
      unused_warning("121", "4,321", "2024-07-01", "2024-07-04"),
    )
  })
}

test "a millimetre ends still water" with scenarios {
  levels = """
    time,level_m
    2024-07-01T00:00:00Z,2.500
    2024-07-01T23:59:00Z,2.500
    2024-07-02T00:00:00Z,2.501
    2024-07-02T23:59:00Z,2.501
    """
  with_tool(() => {
    write_file("water", levels)
    write_file("air", "time,air_c\n2024-07-01T23:00:00Z,29\n2024-07-02T01:00:00Z,29\n")
    expect_still(
      "--water-gap 24h",
      "2.50 61 60 0 50.4 260807 0",
      [
        still_water_warning("2.500", "2024-07-01T00:00", "2024-07-01T23:59"),
        still_water_warning("2.501", "2024-07-02T00:00", "2024-07-02T23:59"),
      ],
      unused_warning("121", "2,880", "2024-07-01", "2024-07-02"),
    )
  })
}

test "plan warns of still water too, but a run that's refused prints only its error"
    with scenarios {
  with_tool(() => {
    expected = run_command(plan_command)
    dead = "{falling_tide.water}\n2024-07-05T00:00:00Z,0\n2024-07-06T00:00:00Z,0\n"
    write_file("water", dead)
    command = "{plan_command} --water-gap 24h"
    warning = still_water_warning("0.000", "2024-07-05T00:00", "2024-07-06T00:00")
    expect run_command(command) == CommandResult {
      ..expected,
      stderr: warning
        + only_a_july_noon
        + unused_warning("201", "6,661", "2024-07-01", "2024-07-06"),
    }

    (file, text, message) = each(
      (
        "water",
        "{dead}2024-07-07T00:00:00Z,x",
        "water: line 9: expected one number after the time",
      ),
      ("air", "time,air_c\n", "no minute has both a water level and an air temperature"),
      ("air", "x", "air: line 1: expected the header time,air_c"),
      (
        "batches",
        "{falling_tide.batches}old,60,5",
        "batches: line 4: no target covers an age of 60 months",
      ),
    )
    write_file(file, text)
    expect run_command(command) == refusal(message)
  })
}

test "a day of still air is warned of in UTC, though a minute less isn't" with scenarios {
  temperatures = """
    time;air_c
    2024-07-01T00:00:00+02:00;-9,9
    2024-07-01T23:58:00+02:00;-9,9
    2024-07-03T00:00:00+02:00;-9,9
    2024-07-03T23:59:00+02:00;-9,90
    2024-07-04T00:00:00+02:00;17,5
    """
  with_tool(() => {
    write_file("water", rising_tide.water.replace("07-01", "07-03"))
    write_file("air", temperatures)
    expect_still(
      "--air-gap 24h",
      "2.50 50 0 40 50.0 0 210384",
      [still_air_warning("-9.90", "2024-07-02T22:00", "2024-07-03T21:59")],
      unused_warning("100", "4,321", "2024-06-30", "2024-07-03"),
    )
  })
}

test "both commands warn of still air after still water, unless they're refused" with scenarios {
  command = "{each("heights {records}", plan_command)} {long_gaps}"
  with_tool(() => {
    expected = run_command(command)
    write_file("water", "{falling_tide.water}\n2024-07-09T00:00:00Z,0\n2024-07-10T00:00:00Z,0\n")
    write_file("air", "{falling_tide.air}\n2024-07-05T00:00:00Z,0.0\n2024-07-06T00:00:00Z,0.0\n")
    warnings = still_water_warning("0.000", "2024-07-09T00:00", "2024-07-10T00:00")
      + still_air_warning("0.00", "2024-07-05T00:00", "2024-07-06T00:00")
      + only_a_july_noon
      + unused_warning("201", "12,421", "2024-07-01", "2024-07-10")
    expect run_command(command) == CommandResult { ..expected, stderr: warnings }

    write_file("water", "time,level_m\n")
    expect run_command(command)
      == refusal("no minute has both a water level and an air temperature")
  })
}

test "water that goes unused for want of air is warned of last" with scenarios {
  levels = """
    time,level_m
    2024-07-01T00:00:00Z,6.000
    2024-07-01T12:00:00Z,2.000
    2024-07-02T00:00:00Z,6.000
    2024-07-02T12:00:00Z,2.000
    2024-07-03T00:00:00Z,6.000
    2024-07-03T12:00:00Z,2.000
    2024-07-03T23:59:00Z,6.000
    """
  temperatures = """
    time,air_c
    2024-06-30T12:00:00Z,
    2024-07-02T00:00:00Z,16
    2024-07-02T12:00:00Z,24
    2024-07-02T23:59:00Z,16
    """
  with_tool(() => {
    write_file("water", levels)
    write_file("air", temperatures)
    options = "--water-gap 12h --air-gap 12h --from 2.5 --to 2.5"
    expect rows(heights("--worst {options}")) == ["2.50 1259 0 145 87.4 0 52961 0 0 0.5"]
    expect heights("--worst {options}").stderr
      .ends_with(unused_warning("1,440", "4,320", "2024-07-01", "2024-07-03"))
  })
}

test "levels that are too far apart to be bridged are warned of, by both commands" with scenarios {
  levels = """
    time,level_m
    2024-07-01T11:00:00Z,2.400
    2024-07-01T12:10:00Z,2.000
    2024-07-01T13:20:00Z,2.400
    2024-07-01T14:30:00Z,3.200
    """
  temperatures = """
    time,air_c
    2024-07-01T10:00:00Z,29
    2024-07-01T13:00:00Z,32
    2024-07-01T15:00:00Z,30
    """
  with_tool(() => {
    write_file("water", levels)
    write_file("air", temperatures)
    expect rows(heights("--worst --from 2.5 --to 2.5"))
      == ["2.50 1 3 3 25.0 394470 394470 3 1 never"]
    expect run_command(each("heights {records} --worst", plan_command)).stderr
      .ends_with(unused_warning("4", "301", "2024-07-01", "2024-07-01"))
  })
}

// Makes up a record of a few minutes around the start of 1970, and returns the minutes that have a
// value. None is bridged to the next, so one that's between two minutes gives neither.
fn write_any_minutes(edit rng: random.Rng, file: Str, column: Str) -> List<Int> {
  var text = "time,{column}\n", known = List<Int>()
  for minute in -rng.below(9)..rng.below(9) {
    (second, cell) = one_of(edit rng, [(30, "1"), (0, "")] + List.filled(16, (0, "1")))
    text.add("{time.format(Moment.from_seconds(60 * minute + second))},{cell}\n")
    if second == 0 and cell == "1" { known.push(minute) }
  }

  write_file(file, text)
  known
}

test "there's a warning just if under three quarters of both records' span is counted" (seed: u64)
    with scenarios {
  set_time_limit(120s)
  with_tool(() => {
    var rng = random.new(seed)
    levels = write_any_minutes(edit rng, "water", "level_m")
    temperatures = write_any_minutes(edit rng, "air", "air_c")
    result = heights("--water-gap 0s --air-gap 0s")

    counted = levels.count(minute => temperatures.has(minute))
    if counted == 0 {
      expect result == refusal("no minute has both a water level and an air temperature")
      return
    }

    either = (levels + temperatures).sorted()
    (first, last) = (either[0], either[either.size - 1])
    all = last - first + 1
    dates = [first, last].map(minute => if minute < 0 { "1969-12-31" } else { "1970-01-01" })
    expect result.exit_code == 0
    expect result.stderr.cut_text("UTC, so the yearly figures may mislead\n").1
      == if F64(counted) < 0.75 * F64(all) {
        unused_warning("{counted}", "{all}", dates[0], dates[1])
      } else {
        ""
      }
  })
}
