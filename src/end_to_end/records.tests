// Reading the water and the air, with their holes and mistakes.
import server/scenarios { write_file }
import ../main { falling_tide, heights, refusal, with_tool }

test "a gap that's too long is left out, and the summary says so" with scenarios {
  with_tool(() => {
    expect heights("--water-gap 59m").stdout
      .starts_with("Counted 24 minutes from 2024-07-01 to 2024-07-01, leaving out 177 in gaps.")
    expect heights("--air-gap 2h").stdout.starts_with("Counted 1 minute ")
  })
}

test "records may have a byte-order mark, CR LF and very long lines" with scenarios {
  with_tool(() => {
    expected = heights()
    long_line = "#".repeat(each(1, 4096, 200_000))
    write_file(
      "water",
      "\u{feff}{falling_tide.water.replace("\n", "\r\n{long_line}\r\n")}{each("", "\r\n")}",
    )
    expect heights() == expected
  })
}

test "a mistake in the records names its file and line" with scenarios {
  with_tool(() => {
    expect heights("--air gone") == refusal("gone: no such file or folder")
    expect heights("--water air") == refusal("air: line 1: expected the header time,level_m")

    expect heights("--water plots --air {each("gone", "plots")}")
      == refusal("plots: line 1: expected the header time,level_m")

    write_file("air", "time,air_c\n2024-07-01T10:00:00Z,-99.9\n")
    expect heights()
      == refusal("air: line 2: the value is outside -90 to 60 °C (leave a missing value empty)")

    write_file("air", each("", "time,air_c\n2023-07-01T10:00:00Z,20\n"))
    expect heights() == refusal("no minute has both a water level and an air temperature")
  })
}

test "a line that can't be trusted is refused, and says why" with scenarios {
  (line, problem) = each(
    ("2024-07-01T14:00:00,3", "expected a time with its offset, such as 2024-07-01T14:30:00Z"),
    ("2024-07-01T14:00:00Z,low", "expected one number after the time"),
    ("2024-07-01T15:20:00+02:00,3", "the time isn't later than the one before it"),
  )
  with_tool(() => {
    write_file("water", "{falling_tide.water}\n{line}\n")
    expect heights() == refusal("water: line 7: {problem}")
  })
}
