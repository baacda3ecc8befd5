import ./farm { Bags, Batch, Farm, Plot, Target, WorstLimits }
import ./fixtures { even_tide, no_limits }
import ./plan
import ./units { Visit }

fn named(name: Str, bags: Bags) -> Batch { Batch { name, age_months: 18, bags, target: 0 } }

// The lines about the last batch that's turned away.
fn explained(target: Target, batches: [Batch], visit: Visit? = none) -> List<Text> {
  farm = Farm {
    plots: [
      Plot { name: "Low", ground: 300, on_min_legs: 340, on_max_legs: 420, capacity: 1000 },
      Plot { name: "High", ground: 600, on_min_legs: 640, on_max_legs: 680, capacity: 50 },
    ],
    targets: [target],
    batches,
    wade: 80,
  }

  var printed = List<u8>()
  shortages(
    farm,
    plan.make(farm, even_tide(visit)),
    even_tide(visit),
    piece => printed.extend(piece),
  )
  printed.utf8_lossy()
      .lines()
      .split_where(line => line.is_empty())
      .last()
      .map(lines => lines.map(line => Text(line)))
    else []
}

test "limits that clash at every height are blamed once" {
  target = Target { ..no_limits, max_hot: 236_682, min_work: 289_278 }
  expect explained(target, [named("a", 1)]) == [
    "Not placed: a (1 bag, 18 months old)",
    "  On any plot: at most 236,682 hot min/year needs 4.50 m or lower, "
      + "but at least 289,278 workable min/year needs 5.50 m or higher.",
  ]
}

test "each plot says which limit it misses, and by how much" {
  target = Target { ..no_limits, min_submerged: 45, max_submerged: 55 }
  expect explained(target, [named("a", 5)])[1..] == [
    "  No plot suits it.",
    "  On Low: it needs at most 55.0% submerged, but the highest table gets 58.0%.",
    "  On High: it needs at least 45.0% submerged, but the lowest table gets 36.0%.",
  ]
}

test "a full plot names the batches on it, and wading is blamed only if it's the cause" {
  expect explained(Target { ..no_limits, min_work: 210_000 }, [named("a", 30), named("b", 30)]) == [
    "Not placed: b (30 bags, 18 months old)",
    "  There's room for 20 of its bags.",
    "  It competes with earlier batches, which need 30: a.",
    "  The plots that suit it or them hold 50: High.",
    "  On Low: it needs at least 210,000 workable min/year, "
      + "but the highest table gets 199,864, wading in up to 0.80 m.",
  ]
  expect explained(Target { ..no_limits, min_work: 230_000 }, [named("a", 51)])[3]
    == "  On Low: it needs at least 230,000 workable min/year, but the highest table gets 199,864."
}

fn explained_worst(max_worst: WorstLimits, visit: Visit) -> List<Text> {
  explained(Target { ..no_limits, max_worst }, [named("a", 2000)], visit)
    .filter(line => line.starts_with("  On "))
}

test "the worst year and the hot spell have words of their own" {
  expect explained_worst(WorstLimits { hot_year: 639, hot_spell: 339 }, 60) == [
    "  On Low: it needs at most 339 hot min in a spell, but the lowest table gets 340.",
    "  On High: it needs at most 639 hot min in any year, but the lowest table gets 640.",
    "  On High: it needs at most 339 hot min in a spell, but the lowest table gets 640.",
  ]
}

test "wading is only blamed for a wait if the highest table would meet the limit without it" {
  low = "  On Low: it needs at most"
  expect explained_worst(WorstLimits { wait: 0.4 }, 60)
    == ["{low} 0.4 days between visits, but the highest table gets 0.5."]
  expect explained_worst(WorstLimits { wait: 0.5 }, 420) == [
    "{low} 0.5 days between visits, but the highest table gets no visit, wading in up to 0.80 m.",
  ]
  expect explained_worst(WorstLimits { wait: 1000 }, 421)
    == ["{low} 1000.0 days between visits, but the highest table gets no visit."]
}

test "a wait that no table on the shore could meet is blamed once" {
  expect explained_worst(WorstLimits { wait: 16 }, 1001) == [
    "  On any plot: it needs at most 16.0 days between visits, but the highest table gets no visit.",
  ]
}

test "a batch can be too large for the whole farm" {
  expect explained(no_limits, [named("a", 1051)])[1..]
    == ["  There's room for 1,050 of its bags.", "  The plots that suit it hold 1,050: Low, High."]
}

test "a name can't send codes to the terminal" {
  expect not explained(no_limits, [named("a\u{1b}[2J", 2000)])[0].contains("\u{1b}")
}

test "each batch is only shown the rivals that came before it" {
  batches = [named("a", 1000), named("b", 60), named("c", 40), named("d", 11), named("e", 10)]
  expect explained(no_limits, batches[..2])[2]
    == "  It competes with earlier batches, which need 1,000: a."
  expect explained(no_limits, batches)[2]
    == "  It competes with earlier batches, which need 1,040: a, c."
}
