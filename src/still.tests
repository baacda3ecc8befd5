import random
import ./flats { Bridged, ByMinute, Flat }
import ./made_up { one_of }
import ./series { Run, Steady }
import ./units { Sample }

// Makes up runs of values that stay the same for a moment or for about a day, with holes between.
fn any_runs(edit rng: random.Rng) -> List<Run> {
  var runs = List<Run>(), first_minute = -rng.below(2) * rng.below(3000)
  for _ in 0..rng.below(4) {
    var values = List<Sample>()
    for _ in 0..1 + rng.below(7) {
      minutes = one_of(edit rng, [1, 1, 2, 719, 720, 1438, 1439, 1440, 1441, 2880])
      values.grow_by(minutes, Sample(rng.below(3) - 1))
    }

    runs.push(Run { first_minute, values })
    first_minute += values.size + one_of(edit rng, [1, 1, 1440])
  }

  runs
}

// Looks at every minute.
fn plain_stretches(runs: [Run]) -> List<Stretch> {
  var found = List<Stretch>()
  for run in runs {
    var first = run.first_minute
    for same in run.values.chunks_by(value => value) {
      if same.size >= 1440 {
        found.push(Stretch { first, end: first + same.size, value: same[0] })
      }

      first += same.size
    }
  }

  found
}

// Each watch stands for a core.
test "the stretches are a plain look's, however the values are cut up and shared out" (seed: u64) {
  var rng = random.new(seed), pieces = List<Run>()
  runs = any_runs(edit rng)
  for run in runs {
    var at: Size = 0
    while at < run.values.size {
      size = min(one_of(edit rng, [0, 1, 2, 100, 720, 1439, 1440, 5000]), run.values.size - at)
      pieces.push(Run { first_minute: run.first_minute + at, values: run.values[at..at + size] })
      at += size
    }
  }

  if rng.below(2) == 0 { rng.shuffle(edit pieces) }
  var watches = List.filled(1 + rng.below(3), Watch.new()), whole = Watch.new()
  for piece in pieces {
    core = rng.below(watches.size)
    watches[core].add(ByMinute { first_minute: piece.first_minute, values: piece.values })
  }

  for watch in watches { whole.add_all(watch) }

  expect whole.stretches() == plain_stretches(runs)
}

// The readings needn't be on a minute, and a slow change holds each value for a long time.
test "the stretches between readings are a plain look's, at any spacing" (seed: u64) {
  var rng = random.new(seed), watch = Watch.new()
  var second = -rng.below(200_000), value = Sample(0)
  var run = Run { first_minute: second.floor_div(60) + 1, values: [] }
  for _ in 0..1 + rng.below(6) {
    step = one_of(edit rng, [20, 97, 600, 3600, 43_200, 86_340, 86_400])
    var values: List<Sample> = [value]
    for _ in 0..1 + rng.below(4) {
      value += one_of(edit rng, [Sample(0), 1, -1, 2, -700])
      seconds = one_of(edit rng, [1, 43_200, 86_280, 86_340, 86_400])
      values.grow_by(seconds.ceil_div(step), value)
    }

    readings = Steady { first: second, step, values }
    watch.add(Bridged { readings })
    run.add(readings)
    second += step * (values.size - 1)
  }

  expect watch.stretches() == plain_stretches([run])
}

test "of a tide that comes in order, only the two ends are held, even if it's full of holes" {
  (size, hole) = (each(1, 100, 4096), each(0, 1, 600))
  var watch = Watch.new(), minute = 0
  for piece in List.filled_by(10_000, at => Sample(at)).chunks(size) {
    watch.add(ByMinute { first_minute: minute, values: piece })
    minute += piece.size + hole
  }

  expect watch.kept == [Flat { first: 0, end: 1, value: 0 }] and watch.latest?.value == 9999
}
