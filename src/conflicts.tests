import ./farm { Share, Target, WorstLimits }
import ./fixtures { even_tide, no_limits }
import ./units { Percent }

const four_to_six = Notches { bottom: 400, top: 600, wading_level: 1000 }

test "limits that leave even one height don't conflict" {
  target = Target { ..no_limits, max_hot: 236_682, min_work: 236_682 }
  expect find(four_to_six, Reach.of(target, even_tide())).is_empty()
}

test "heat and access pull in opposite directions" {
  target = Target { ..no_limits, max_hot: 236_682, min_work: 236_683 }
  expect find(four_to_six, Reach.of(target, even_tide())) == [:clash(:max_hot, 450, :min_work, 451)]
}

test "limits that only leave heights between two notches clash, at those notches" {
  reach = Reach.of(Target { ..no_limits, min_submerged: 49.1, max_submerged: 49.9 }, even_tide())
  expect find(four_to_six, reach).is_empty()
  expect find(Notches { ..four_to_six, step: 10 }, reach)
    == [:clash(:min_submerged, 500, :max_submerged, 510)]
}

test "a limit that the plot can't reach is blamed alone, with the best that it offers" {
  target = Target { ..no_limits, min_submerged: 60.1, min_work: 289_278 }
  expect find(four_to_six, Reach.of(target, even_tide())) == [:out_of_reach(:min_submerged, 600)]
  expect find(Notches { ..four_to_six, wading_level: 450 }, Reach.of(target, even_tide()))
    == [:out_of_reach(:min_submerged, 600), :out_of_reach(:min_work, 236_682)]
}

test "single limits come before pairs, and the worst cases follow the averages" {
  max_worst = WorstLimits { hot_year: 399, hot_spell: 410, wait: 0.3 }
  target = Target { ..no_limits, max_submerged: 39, max_hot: 236_682, min_work: 289_278, max_worst }
  expect find(four_to_six, Reach.of(target, even_tide(60))) == [
    :out_of_reach(:max_submerged, 400),
    :out_of_reach(:max_hot_year, 400),
    :clash(:max_hot, 450, :min_work, 550),
    :clash(:max_hot, 450, :max_wait, 568),
    :clash(:max_hot_spell, 410, :min_work, 550),
    :clash(:max_hot_spell, 410, :max_wait, 568),
  ]
}

// On the even tide, each of these is the height at which a limit starts to bite.
type Near = Int where 495 <= it <= 505
type SmallStep = Int where 1 <= it <= 4

test "there's a conflict just when no height fits, and each one is real" (
  feeding: Near,
  drying: Near,
  heat: Near,
  access: Near,
  wading_level: Near,
  ends: (Near, Near),
  step: SmallStep,
  year: Near?,
  spell: Near?,
  visit: Near,
  needs_visit: Bool,
) {
  tide = even_tide(visit)
  bottom = min(ends.0, ends.1)
  top = bottom + (ends.0 - ends.1).abs() / step * step
  plot = Notches { bottom, top, step, wading_level }
  target = Target {
    ..no_limits,
    min_submerged: Share(Percent.units(1000 - feeding)),
    max_submerged: Share(Percent.units(1000 - drying)),
    max_hot: 526 * heat,
    min_work: 525 * access,
    max_worst: WorstLimits {
      hot_year: year,
      hot_spell: spell,
      wait: if needs_visit { 1 } else { none },
    },
  }

  found = find(plot, Reach.of(target, tide))
  expect found.is_empty() == (Reach.of(target, tide).best_height(plot) is not none)
  for height in bottom..=top by step {
    met = Limit.all.filter(limit => limit.is_met(target, plot.counts(tide, height), 1000))
    for conflict in found {
      match conflict {
        :out_of_reach(limit, _) => expect not met.has(limit)
        :clash(lower, up_to, higher, from) => {
          expect up_to < from
          expect met.has(lower) == (height <= up_to) and met.has(higher) == (height >= from)
        }
      }
    }
  }
}
