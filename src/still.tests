import random
import ./made_up { one_of }
import ./series { Run }
import ./units { Sample }

// Makes up runs of values that stay the same for a moment or for about a day, with holes between.
fn any_runs(edit rng: random.Rng) -> List<Run> {
  var runs = List<Run>(), first_minute = -rng.below(2) * rng.below(3000)
  for _ in 0..rng.below(4) {
    var values = List<Sample>()
    for _ in 0..1 + rng.below(7) {
      minutes = one_of(edit rng, [1, 1, 2, 719, 720, 1438, 1439, 1440, 1441, 2880])
      values.grow_by(minutes, Sample(rng.below(3) - 1))
    }

    runs.push(Run { first_minute, values })
    first_minute += values.size + one_of(edit rng, [1, 1, 1440])
  }

  runs
}

// Looks at every minute.
fn plain_stretches(runs: [Run]) -> List<Flat> {
  var found = List<Flat>()
  for run in runs {
    var first = run.first_minute
    for same in run.values.chunks_by(value => value) {
      if same.size >= 1440 {
        found.push(Flat { first, end: first + same.size, value: same[0] })
      }

      first += same.size
    }
  }

  found
}

// Each watch stands for a core.
test "the stretches are a plain look's, however the values are cut up and shared out" (seed: u64) {
  var rng = random.new(seed), pieces = List<Run>()
  runs = any_runs(edit rng)
  for run in runs {
    var at: Size = 0
    while at < run.values.size {
      size = min(one_of(edit rng, [0, 1, 2, 100, 720, 1439, 1440, 5000]), run.values.size - at)
      pieces.push(Run { first_minute: run.first_minute + at, values: run.values[at..at + size] })
      at += size
    }
  }

  if rng.below(2) == 0 { rng.shuffle(edit pieces) }
  var watches = List.filled(1 + rng.below(3), Watch.new()), whole = Watch.new()
  for piece in pieces {
    core = rng.below(watches.size)
    watches[core].add(piece.first_minute, piece.values)
  }

  for watch in watches { whole.add_all(watch) }

  expect whole.stretches() == plain_stretches(runs)
}

test "of a tide that comes in order, only the two ends are held, even if it's full of holes" {
  (size, hole) = (each(1, 100, 4096), each(0, 1, 600))
  var watch = Watch.new(), minute = 0
  for piece in List.filled_by(10_000, at => Sample(at)).chunks(size) {
    watch.add(minute, piece)
    minute += piece.size + hole
  }

  expect watch.kept == [Flat { first: 0, end: 1, value: 0 }] and watch.latest?.value == 9999
}
