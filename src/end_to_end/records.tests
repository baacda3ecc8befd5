// Reading the water and the air, with their holes and mistakes.
import server/scenarios { write_file }
import ../main { falling_tide, heights, refusal, rising_tide, with_tool }

test "a gap that's too long is left out, and the summary says so" with scenarios {
  with_tool(() => {
    expect heights("--water-gap 59m").stdout
      .starts_with("Counted 24 minutes from 2024-07-01 to 2024-07-01, leaving out 177 in gaps.")
    expect heights("--air-gap 2h").stdout.starts_with("Counted 1 minute ")
  })
}

test "records may have a byte-order mark, CR LF and very long lines" with scenarios {
  with_tool(() => {
    expected = heights()
    long_line = "#".repeat(each(1, 4096, 200_000))
    write_file(
      "water",
      "\u{feff}{falling_tide.water.replace("\n", "\r\n{long_line}\r\n")}{each("", "\r\n")}",
    )
    expect heights() == expected
  })
}

test "records may be French, in local time, with comments and missing values" with scenarios {
  levels = """
    \u{feff}# Brest
    time;level_m
    2024-07-01T14:00:00+02:00;2,010
    2024-07-01T14:20:00+02:00;
    2024-07-01T14:50:00+02:00;2,51

    2024-07-01T15:39:00+02:00;3

    """
  expected = """
    Counted 100 minutes from 2024-07-01 to 2024-07-01, leaving out 0 in gaps.

    height_m  submerged_min  hot_dry_min  workable_min  submerged_pct  hot_min_per_year  work_min_per_year
        2.00            100            0             0          100.0                 0                  0
        2.10             90            0             0           90.0                 0                  0
        2.20             80            0             0           80.0                 0                  0
        2.30             70            0             5           70.0                 0              26298
        2.40             60            0            15           60.0                 0              78894
        2.50             50            0            25           50.0                 0             131490
        2.60             40           10            35           40.0             52596             184086
        2.70             30           20            45           30.0            105192             236682
        2.80             20           30            55           20.0            157788             289278
        2.90             10           40            65           10.0            210384             341874
        3.00              0           50            75            0.0            262980             394470

    """
  with_tool(() => {
    write_file("water", levels.replace("\n", "\r\n"))
    write_file(
      "air",
      "time;air_c\n2024-07-01T14:00:00+02:00;24,0\n2024-07-01T15:40:00+02:00;26,0\n",
    )
    result = heights("--hot 25 --clearance 0.25")
    expect result.exit_code == 0 and result.stdout == expected
    expect result.stderr.contains("little or nothing for 00:00 to 12:00, 13:00 to 24:00 UTC")
  })
}

test "a mistake in the records names its file and line" with scenarios {
  with_tool(() => {
    expect heights("--air gone") == refusal("gone: no such file or folder")
    expect heights("--water air") == refusal("air: line 1: expected the header time,level_m")

    expect heights("--water plots --air {each("gone", "plots")}")
      == refusal("plots: line 1: expected the header time,level_m")

    write_file("air", "time,air_c\n2024-07-01T10:00:00Z,-99.9\n")
    expect heights()
      == refusal("air: line 2: the value is outside -90 to 60 °C (leave a missing value empty)")

    write_file("air", each("", "time,air_c\n2023-07-01T10:00:00Z,20\n"))
    expect heights() == refusal("no minute has both a water level and an air temperature")
  })
}

test "a line that can't be trusted is refused, and says why" with scenarios {
  (line, problem) = each(
    ("2024-07-01T14:00:00,3", "expected a time with its offset, such as 2024-07-01T14:30:00Z"),
    ("2024-07-01T14:00:00Z,low", "expected one number after the time"),
    ("2024-07-01T15:20:00+02:00,3", "the time isn't later than the one before it"),
  )
  with_tool(() => {
    write_file("water", "{falling_tide.water}\n{line}\n")
    expect heights() == refusal("water: line 7: {problem}")
  })
}

test "a time can't be repeated with another offset, and comments count as lines" with scenarios {
  again = "# from another gauge\n2024-07-01T15:39:00+02:00,3.010\n"
  with_tool(() => {
    write_file("water", "{rising_tide.water}\n{again}")
    expect heights() == refusal("water: line 6: the time isn't later than the one before it")
  })
}
