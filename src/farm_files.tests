import csv
import random
import ./fixtures { batch_header, plot_header, target_header }
import ./made_up { one_of }

const two_targets = target_header + "12,23,50,60,70,900,20000\n0,11,60,75.5,90,300,30000\n"

test "a plot's tables stand on its ground" {
  text = each(
    plot_header + "Île Verte, 2.1, 0.4, 0.85, 500",
    "\u{feff}bags;plot;note;ground_m;min_legs_m;max_legs_m\r\n500;Île Verte;mud;2,1;0,4;0,85\r\n",
  )
  expect parse_plots(text)
    == [Plot { name: "Île Verte", ground: 210, on_min_legs: 250, on_max_legs: 295, capacity: 500 }]
}

test "extra columns may share a heading, or have a semicolon or a comma in one" {
  text = each(
    "batch,age_months,bags,note,note\na,1,5,x,y",
    "batch,age_months,bags,origin; size\na,1,5,x",
    "\"sorted, on\";batch;age_months;bags\nx;a;1;5",
  )
  expect parse_batches(text, parse_targets(two_targets))
    == [Batch { name: "a", age_months: 1, bags: 5, target: 1 }]
}

// Anything that a person might put in a column of their own, on one line.
fn any_note(edit rng: random.Rng) -> Text {
  parts: List<Text> = ["note", "é", "1,5", ",", ";", " ", "\"", ";bags;", ",plot,"]
  List.filled_by(rng.below(4), _ => one_of(edit rng, parts)).join("")
}

test "no extra column, and no order of columns, changes what a sheet says" (seed: u64) {
  var rng = random.new(seed)
  is_french = rng.below(2) == 0
  var columns: List<(Text, Text)> = [
    ("plot", "Île Verte"),
    ("ground_m", if is_french { "2,1" } else { "2.1" }),
    ("min_legs_m", "0"),
    ("max_legs_m", "1"),
    ("bags", "500"),
  ]
  for _ in 0..rng.below(6) { columns.push((any_note(edit rng), any_note(edit rng))) }

  rng.shuffle(edit columns)
  var sheet = csv.Writer.for_programs(if is_french { ';' } else { ',' })
  sheet.write_row(columns.map(column => column.0))
  sheet.write_row(columns.map(column => column.1))
  expect parse_plots(sheet.take_text())
    == [Plot { name: "Île Verte", ground: 210, on_min_legs: 210, on_max_legs: 310, capacity: 500 }]
}

type Kind = plots | targets | batches

// A header, and then rows that are all valid together.
fn Kind.line(self, number: Int) -> Text {
  match self {
    :plots => if number == 0 { plot_header.trim() } else { "p{number},1,0,1,5" }
    :targets => if number == 0 { target_header.trim() } else { "{number},{number},0,50,100,0,0" }
    :batches => if number == 0 { batch_header.trim() } else { "b{number},1,5" }
  }
}

fn Kind.count_rows(self, text: Str) -> Int {
  match self {
    :plots => parse_plots(text).size
    :targets => parse_targets(text).size
    :batches => parse_batches(text, parse_targets(two_targets)).size
  }
}

test "every line of a sheet is a row, or the first that runs on is refused" (
  sheet: Kind,
  seed: u64,
) {
  var rng = random.new(seed)
  whole: List<Text> = ["note", "\"note, \"\"dry\"\"\"", "\"\"", ""]
  running_on: List<Text> = [
    "\"", "\"note", "\"note\"\"", "\"\n\"", "\"note\r\n\nmore\"", "\"note\rmore\"",
  ]
  ending = one_of(edit rng, ["\n", "\r\n"])
  row_count = 1 + rng.below(5)

  var text = "", first_bad_line: Int? = none
  for number in 0..=row_count {
    text.add(ending.repeat(rng.below(2)))
    runs_on = rng.below(4) == 0
    if runs_on and first_bad_line is none { first_bad_line = text.count("\n") + 1 }
    note = one_of(edit rng, if runs_on { running_on } else { whole })
    text.add("{sheet.line(number)},{note}{ending}")
  }

  if rng.below(2) == 0 { text = text.replace(",", ";") }
  if first_bad_line is some(line) {
    expect sheet.count_rows(text) fails BadSheet {
      message: "line {line}: a quote isn't closed before the end of the line",
    }
  } else {
    expect sheet.count_rows(text) == row_count
  }
}

test "a column that's needed can't be there twice" {
  expect parse_batches(
    "batch,age_months,bags,bags\na,1,5,6",
    parse_targets(two_targets),
  ) fails BadSheet { message: "line 1: two columns have the same name" }
}

test "a spreadsheet's empty row is skipped" {
  expect parse_plots(plot_header + "a,1,0,1,5\n,,,,\nb,1,0,1,5").size == 2
}

test "a target is read by its columns' names" {
  expect parse_targets(two_targets)[1] == Target {
    from_months: 0,
    to_months: 11,
    min_submerged: 60,
    ideal_submerged: 75.5,
    max_submerged: 90,
    max_hot: 300,
    min_work: 30_000,
  }
}

test "each batch gets the target for its age" {
  batches =
    parse_batches(batch_header + "a,0,1\nb,11,2\nc,12,3\nd,23,4", parse_targets(two_targets))
  expect batches.map(batch => (batch.bags, batch.target)) == [(1, 1), (2, 1), (3, 0), (4, 0)]
}

fn plot_mistake(lines: Str) -> Text {
  _ = parse_plots(plot_header + lines) catch bad { return bad.message }
  "none"
}

test plot_mistake {
  ""                             => "expected a header and at least one row"
  "a,1,0,1,5\n\na,2,0,1,5"       => "line 4: there's already a plot called a"
  "a,1,0.6,0.5,5"                => "line 2: min_legs_m is above max_legs_m"
  "a,29.5,0,0.51,5"              => "line 2: the tables would be above 30 m"
  "a,29.5,0,0.5,0"               => "none"
  "a,1,-1,1,5"                   => "line 2: min_legs_m: has to be from 0 to 30 m"
  "a,1.005,0,1,5"                => "line 2: ground_m: must be a number with at most 2 decimal places"
  "a,1,0,1,-5"                   => "line 2: bags: has to be from 0 to a billion"
  " ,1,0,1,5"                    => "line 2: plot: can't be blank"
  "a,1,0,1,5\n\"b,1,0,1,5\nc"    => "line 3: a quote isn't closed before the end of the line"
  "\"a\nb\",1,0,1,5\nc,1,1,0,5"  => "line 2: a quote isn't closed before the end of the line"
  "a,1,0,1,\"5"                  => "line 2: a quote isn't closed before the end of the line"
  "a 5\",1,0,1,5\nb 6\",1,0,1,5" => "line 2: an unquoted cell contains a quote"
  "a,1,0,1"                      => "line 2: a row has a different number of cells than the header"
}

fn target_mistake(line: Str) -> Text {
  _ = parse_targets(two_targets + line) catch bad { return bad.message }
  "none"
}

test target_mistake {
  "24,24,0,0,100,525960,0" => "none"
  "23,30,0,50,100,0,0"     => "line 4: these ages overlap an earlier target's"
  "0,99,0,50,100,0,0"      => "line 4: these ages overlap an earlier target's"
  "30,24,0,50,100,0,0"     => "line 4: from_months is after to_months"
  "24,30,60,50,100,0,0"    => "line 4: ideal_submerged_pct has to be between the min and the max"
  "24,30,0,50,101,0,0"     => "line 4: max_submerged_pct: has to be from 0 to 100"
  "24,30,0,50,100,,0"      => "line 4: max_hot_min_per_year: is empty, but must be a whole number"
}

// A sheet with one target, and these further columns.
fn target_with(names: Str, cells: Str) -> Text {
  "{target_header.trim()},{names}\n0,99,0,50,100,525960,0,{cells}\n"
}

fn worst_limits(sheet: Str) -> WorstLimits? { parse_targets(sheet)[0].max_worst }

test "a target may limit any of the worst cases" {
  all = "max_wait_days, max_hot_spell_min ,max_worst_year_hot_min"
  expect worst_limits(target_with(all, "16.5,0,600000"))
    == WorstLimits { hot_year: 600_000, hot_spell: 0, wait: 16.5 }
  expect worst_limits(target_with(all, "16, none ,none")) == WorstLimits { wait: 16 }
  expect worst_limits(target_with("max_hot_spell_min", "none")) == WorstLimits {}
  expect worst_limits(target_with("note", "none")) is none

  french = target_with("max_wait_days", "2.5").replace(",", ";").replace(".", ",")
  expect worst_limits(french) == WorstLimits { wait: 2.5 }
}

fn limit_mistake(names: Str, cells: Str) -> Text {
  _ = parse_targets(target_with(names, cells)) catch bad {
    return bad.message.trim_suffix(" (write none for no limit)")
  }

  "none"
}

test limit_mistake {
  "max_wait_days", ""                     => "line 2: max_wait_days: is empty, but must be a number with at most 1 decimal places"
  "max_wait_days", "2.05"                 => "line 2: max_wait_days: must be a number with at most 1 decimal places"
  "max_wait_days", "\"2,5\""              => "line 2: max_wait_days: must be a number with at most 1 decimal places"
  "max_wait_days", "never"                => "line 2: max_wait_days: must be a number with at most 1 decimal places"
  "max_wait_days", "-0.1"                 => "line 2: max_wait_days: can't be negative"
  "max_hot_spell_min", " "                => "line 2: max_hot_spell_min: is empty, but must be a whole number"
  "max_hot_spell_min", "1.5"              => "line 2: max_hot_spell_min: must be a whole number"
  "max_hot_spell_min", "-1"               => "line 2: max_hot_spell_min: can't be negative"
  "max_worst_year_hot_min", ""            => "line 2: max_worst_year_hot_min: is empty, but must be a whole number"
  "max_worst_year_hot_min", "-1"          => "line 2: max_worst_year_hot_min: can't be negative"
  "max_wait_days,max_wait_days", "none,1" => "line 1: two columns have the same name"
}

test "an unknown column in the targets is refused by name" {
  name = each(
    "max_wait_day",
    "MAX_WAIT_DAYS",
    "Min_visits",
    "max_",
    "min_submerged",
    "\u{a0}max_wait_days",
    "minimum",
    "max",
    "tide_max_m",
    "wait_days",
    "not",
    "my notes",
  )
  sheet = target_with("note, {name}", "x,{each("", "none", "5")}").replace(",", each(",", ";"))
  expect parse_targets(sheet) fails BadSheet {
    message: "line 1: {name}: there's no limit with this name",
  }
}

test "a misspelt limit is named even if it takes the place of one that's needed" {
  expect parse_targets(two_targets.replace("max_hot_min_per_year", "max_hot")) fails BadSheet {
    message: "line 1: max_hot: there's no limit with this name",
  }
}

// Makes up to three slips in a heading. Each cuts a few letters, puts something in their place or
// both.
fn mistyped(edit rng: random.Rng, heading: Str) -> Text {
  slips: List<Text> = [
    "",
    "",
    " ",
    "-",
    "_",
    "M",
    "s",
    "imum",
    "é",
    "\u{a0}",
    "\u{200b}",
    "\u{feff}",
  ]
  var letters = heading.char_list().map(letter => "{letter}")
  for _ in 0..rng.below(4) {
    at = rng.below(2) * rng.below(letters.size + 1)
    letters.remove_range(at, min(at + one_of(edit rng, [0, 1, 4]), letters.size))
    letters.insert(at, one_of(edit rng, slips))
  }

  letters.join("")
}

test "however a limit's heading is typed, the limit is used or the heading is named" (seed: u64) {
  var rng = random.new(seed)
  for (column, limits) in [
    ("max_worst_year_hot_min", WorstLimits { hot_year: 7 }),
    ("max_hot_spell_min", WorstLimits { hot_spell: 7 }),
    ("max_wait_days", WorstLimits { wait: 7 }),
  ] {
    heading = mistyped(edit rng, column)
    sheet = one_of(edit rng, [
      target_with(heading, "7"),
      target_with("note,{heading},", "x,7,"),
      "\u{feff}{heading},{target_header}7,0,99,0,50,100,525960,0\n",
    ]).replace(",", one_of(edit rng, [",", ";"]))
    if heading.trim() == column {
      expect worst_limits(sheet) == limits
    } else {
      expect parse_targets(sheet) fails BadSheet {
        message: "line 1: {heading.trim()}: there's no limit with this name",
      }
    }
  }
}

test "the targets' notes and blank headings are ignored, as is any extra in the other sheets" {
  heading = each("", " ", "\u{a0}", "note", " NOTES", "Note on max_wait_days")
  expect worst_limits(target_with("{heading},{heading}", "a,5")) is none
  expect parse_plots("{plot_header.trim()},max_load\na,1,0,1,5,x").size == 1
  expect parse_batches("{batch_header.trim()},min_size\na,1,5,x", parse_targets(two_targets)).size
    == 1
}

fn batch_mistake(lines: Str) -> Text {
  _ = parse_batches(batch_header + lines, parse_targets(two_targets)) catch bad {
    return bad.message
  }

  "none"
}

test batch_mistake {
  "a,1,5\na,2,5" => "line 3: there's already a batch called a"
  "a,1,0"        => "line 2: a batch needs at least one bag"
  "a,24,5"       => "line 2: no target covers an age of 24 months"
}

test "a name can't be repeated or left blank by typing it another way" {
  again = each("La Gre\u{300}ve", "La Grève\u{a0}", "La\u{a0}Grève", "La  Grève", "la grève")
  expect plot_mistake("La Grève,1,0,1,5\n{again},1,0,1,5")
    == "line 3: there's already a plot called {again}"
  expect batch_mistake("La Grève,1,5\n{again},1,5")
    == "line 3: there's already a batch called {again}"
  expect plot_mistake("\u{a0},1,0,1,5") == "line 2: plot: can't be blank"
}

// Types a name in one of the ways that count as the same.
fn retyped(edit rng: random.Rng, name: Str) -> Text {
  invisible = "\u{ad}\u{200b}\u{200c}\u{200d}\u{2060}\u{feff}".char_list()
  var typed = ""
  for letter in " {name} ".chars {
    ways: List<Text> = match letter {
      '\'' => ["'", "\u{2018}", "\u{2019}", "\u{2bc}"]
      ' ' => [" ", "  ", "\u{a0}"]
      'è' => ["è", "È", "e\u{300}"]
      else => ["{letter}", "{letter}".upper_ascii()]
    }

    for part in one_of(edit rng, ways).chars {
      if rng.below(3) == 0 { typed.push_char(one_of(edit rng, invisible)) }
      typed.push_char(part)
    }
  }

  typed.trim()
}

test "two names are the same just if they're ways of typing one name" (seed: u64) {
  var rng = random.new(seed)
  names: List<Text> = ["roc'h è", "roch è", "roc''h è", "roc`h è", "roc′h è", "roc'hè", "roc'h-è"]
  for name in names {
    other = one_of(edit rng, [name, one_of(edit rng, names)])
    (first, second) = (retyped(edit rng, name), retyped(edit rng, other))
    plot_rows = "{first},1,0,1,5\n{second},1,0,1,5"
    batch_rows = "{first},1,5\n{second},1,5"
    if name == other {
      expect plot_mistake(plot_rows) == "line 3: there's already a plot called {second}"
      expect batch_mistake(batch_rows) == "line 3: there's already a batch called {second}"
    } else {
      expect parse_plots(plot_header + plot_rows).map(plot => plot.name) == [first, second]
      expect parse_batches(batch_header + batch_rows, parse_targets(two_targets))
          .map(batch => batch.name)
        == [first, second]
    }
  }
}

test "a letter that's spelt with an apostrophe is the same with any of them" {
  expect plot_mistake("ŉ,1,0,1,5\n{each("'", "’", "ʼ")}n,1,0,1,5").contains("already")
}

test "names that differ by an accent or a space are different" {
  expect plot_mistake("Pré 1,1,0,1,5\nPre 1,1,0,1,5\nPré1,1,0,1,5") == "none"
}

test "a missing column is named" {
  expect parse_batches("batch,bags\na,5", parse_targets(two_targets)) fails BadSheet {
    message: "line 2: age_months: there's no column with this name",
  }
}
