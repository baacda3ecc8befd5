import io
import random
import system { FakeDisk }
import ./made_up { any_file, damage, one_of }
import ./readings { BadLine, Parser, Quantity }
import ./series { Gap, Kept }

with Fs, Disk, FileInfo, FileControl = FakeDisk.new()

// Each minute with its value, or else the first mistake.
type Outcome = parsed(List<(Int, Int)>) | refused(BadLine)

fn outcome(text: [u8], quantity: Quantity, max_gap: Gap, sizes: Sizes) -> Outcome {
  Fs.files["file"] = copy text
  sinks = read(
    io.open("file"),
    Parser.new(quantity, max_gap),
    sizes,
    () => Kept {},
  ) catch BadLine(bad) {
    return :refused(bad)
  }

  var minutes = List<(Int, Int)>()
  for run in sinks.flat_map(kept => kept.runs) {
    for at, value in run.values { minutes.push((run.first_minute + at, Int(value))) }
  }

  :parsed(minutes.sorted())
}

test "a file gives the same minutes or mistake in pieces as it does whole" (seed: u64) {
  var rng = random.new(seed)
  quantity = one_of(edit rng, Quantity.all)
  max_gap = Gap(one_of(edit rng, [0, 60, 600, 3600]))
  sizes = Sizes { piece: 30 + rng.below(2000), block: 1 + rng.below(1000) }
  var text = any_file(edit rng, quantity)
  for _ in 0..2 {
    expect outcome(text, quantity, max_gap, sizes) == outcome(text, quantity, max_gap, Sizes {})
    damage(edit rng, edit text)
  }
}

test "a piece can end at any byte" {
  start = "\u{feff}# Brest\n\ntime,air_c\r\n1970-01-01T00:00:00Z,1\n# {"-".repeat(300)}\n"
    + "1970-01-01T00:01:00Z,\n\n1970-01-01T00:02:00Z,3\r\n"
  (ending, expected) = each(
    ("", Outcome.parsed([(0, 100), (1, 200), (2, 300)])),
    ("1970-01-01T00:03:00Z,4", Outcome.parsed([(0, 100), (1, 200), (2, 300), (3, 400)])),
    ("#\n1970-01-01T00:02:00Z,4\nx", Outcome.refused(BadLine { line: 10, problem: :out_of_order })),
    ("1970-01-01T00:03:00Z,4\r", Outcome.refused(BadLine { line: 9, problem: :bad_number })),
  )
  text = start + ending
  block = each(1, 50, 1000)
  for piece in 1..=text.size {
    expect outcome(text, :air, 600, Sizes { piece, block }) == expected
  }
}

test "a file may end at or before its header" {
  text = each("time,air_c", "time,air_c\n", "# Nothing yet\n")
  expect outcome(text, :air, 600, Sizes { piece: 2 }) == :parsed([])
  expect outcome("time,air_c\r", :air, 600, Sizes { piece: 2 })
    == :refused(BadLine { line: 1, problem: :bad_header })
}

test "the cores may take the pieces in any order, and the first mistake is still the one shown" {
  var text = "time,air_c\n"
  for minute in 0..30 {
    text.add("1970-01-01T00:{minute.zero_pad(2)}:00Z,{minute}\n")
  }

  sizes = Sizes { piece: 60, block: 128 }
  simulate(only: [], () => {
    expect outcome(text, :air, 600, sizes) == :parsed(List.filled_by(30, at => (at, 100 * at)))
    expect outcome(text.replace(",11", ",x").replace(",15", ",99"), :air, 600, sizes)
      == :refused(BadLine { line: 13, problem: :bad_number })
  })
}
