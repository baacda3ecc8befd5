import ./cheapest { Choice }
import ./fixtures { batch }

// Target 0 suits plots 0 and 1, target 1 just plot 1, and target 2 plots 0 and 2.
fn accepts(shortages: [Shortage], plots: [Size], rivals: [Size]) -> Bool {
  batches = [batch(0, 8), batch(2, 1), batch(1, 3), batch(1, 4), batch(1, 2)]
  choices = [(0, 0), (0, 1), (1, 1), (2, 0), (2, 2)].map(((target, plot)) => Choice {
    target,
    plot,
    cost: 0,
  })

  capacities: List<Bags> = [5, 5, 9]
  are_real(shortages, [Bottleneck { plots, batches: rivals }], Problem {
    batches,
    capacities,
    choices,
    target_count: 3,
  })
}

fn short(batch: Size, room: Bags) -> Shortage { Shortage { batch, room, bottleneck: 0 } }

test "a real shortage passes, and later batches don't count against it" {
  expect accepts([short(2, 2), short(3, 2)], [0, 1], [0, 4])
}

test "a batch that would just fit can't be turned away" {
  expect not accepts([short(4, 2)], [0, 1], [0])
}

test "the room has to be exactly what's left" {
  expect not accepts([short(2, each(1, 3))], [0, 1], [0])
}

test "a batch or a rival that has another plot isn't stuck" {
  expect not accepts([short(2, 0)], [], [])
  expect not accepts([short(2, 1)], [0, 1], [0, 1])
}

test "a rival that was itself turned away takes no room" {
  expect accepts([short(3, 2)], [1], [2])
  expect not accepts([short(2, 2), short(4, 0)], [0, 1], [0, 2])
}

test "a rival can't be counted twice, and a shortage needs a bottleneck" {
  expect not accepts([short(3, 2)], [0, 1, 2], [0, 0, 1])
  expect not accepts([Shortage { batch: 2, room: 2, bottleneck: 1 }], [0, 1], [0])
}

test "the shortages have to be in order, with no batch twice" {
  expect not accepts([short(3, 2), short(each(2, 3), 2)], [0, 1], [0])
}
