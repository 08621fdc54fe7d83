import ./bond { Direction }

const pairs = [
  Pair { first: 0, second: 1 },
  Pair { first: 0, second: 2 },
  Pair { first: 1, second: 2 },
]

// With these steps, no bond goes on unless it's matched again.
fn Ledger.rematch(edit self, matches: [Match]) -> List<Event> {
  @update([step.broken; 3], matches, cutoff: 0.5)
}

fn together(pair: Pair, correlation: F64) -> Match { Match { pair, correlation } }

test "a bond is reported once as it starts, and once with its length as it stops" {
  var ledger = Ledger.new()
  first = Bond { pair: pairs[0], direction: :together, correlation: 0.9, ticks: 1 }
  last = Bond { ..first, correlation: 0.95, ticks: 2 }
  expect ledger.rematch([together(pairs[0], 0.9)]) == [:started(first)]
  expect ledger.rematch([together(pairs[0], 0.95)]) == []
  expect ledger.bonds == [last]
  expect ledger.rematch([]) == [:stopped(last)]
  expect ledger.rematch([]) == []
}

test "a bond that changes direction stops, and then starts afresh" {
  var ledger = Ledger.new()
  _ = ledger.rematch([together(pairs[0], 1.0)])
  expect ledger.rematch([Match { pair: pairs[0], correlation: -1.0 }]) == [
    :stopped(Bond { pair: pairs[0], direction: :together, correlation: 1.0, ticks: 1 }),
    :started(Bond { pair: pairs[0], direction: :opposed, correlation: -1.0, ticks: 1 }),
  ]
}

test "a series' bonds can be stopped between ticks, and the others go on" {
  var ledger = Ledger.new()
  matches = pairs.map(pair => together(pair, 0.9))
  _ = ledger.rematch(matches)
  before = copy ledger.bonds
  expect ledger.stop_series([1], count: 3) == [:stopped(before[0]), :stopped(before[2])]
  expect ledger.bonds == [before[1]]
  expect ledger.stop_series([1], count: 3) == []
  expect ledger.rematch(matches) == [:started(before[0]), :started(before[2])]
  expect ledger.bonds.map(bond => bond.ticks) == [1, 2, 1]
}

test "each pair's reports are those it would get alone" (ticks: List<[Direction?; 3]>) {
  var ledger = Ledger.new(), held: List<Bond?> = [none, none, none]
  for directions in ticks {
    var matches = List<Match>(), expected = List<Event>()
    for i, pair in pairs {
      if held[i] is some(bond) and directions[i] != bond.direction {
        expected.push(:stopped(bond))
        held[i] = none
      }

      direction = directions[i] else continue
      correlation = if direction == :together { 0.5 } else { -0.5 }
      bond = Bond { pair, direction, correlation, ticks: (held[i]?.ticks else 0) + 1 }
      if held[i] is none { expected.push(:started(bond)) }
      held[i] = bond
      matches.push(Match { pair, correlation })
    }

    expect ledger.rematch(matches) == expected
    expect ledger.bonds == held.filter_map(bond => bond)
  }
}
