const pairs = [
  Pair { first: 0, second: 1 },
  Pair { first: 0, second: 2 },
  Pair { first: 1, second: 2 },
]

fn together(pair: Pair, correlation: F64) -> Match {
  Match { pair, direction: :together, correlation }
}

test "a bond is reported once as it starts, and once with its length as it stops" {
  var ledger = Ledger.new()
  first = Bond { pair: pairs[0], direction: :together, correlation: 0.9, ticks: 1 }
  last = Bond { ..first, correlation: 0.95, ticks: 2 }
  expect ledger.update([together(pairs[0], 0.9)]) == [:started(first)]
  expect ledger.update([together(pairs[0], 0.95)]) == []
  expect ledger.bonds == [last]
  expect ledger.update([]) == [:stopped(last)]
  expect ledger.update([]) == []
}

test "a bond that changes direction stops, and then starts afresh" {
  var ledger = Ledger.new()
  _ = ledger.update([together(pairs[0], 1.0)])
  expect ledger.update([Match { pair: pairs[0], direction: :opposed, correlation: -1.0 }]) == [
    :stopped(Bond { pair: pairs[0], direction: :together, correlation: 1.0, ticks: 1 }),
    :started(Bond { pair: pairs[0], direction: :opposed, correlation: -1.0, ticks: 1 }),
  ]
}

test "each pair's reports are those it would get alone" (ticks: List<[Direction?; 3]>) {
  var ledger = Ledger.new(), held: List<Bond?> = [none, none, none]
  for directions in ticks {
    var matches = List<Match>(), expected = List<Event>()
    for i, pair in pairs {
      if held[i] is some(bond) and directions[i] != bond.direction {
        expected.push(:stopped(bond))
        held[i] = none
      }

      direction = directions[i] else continue
      bond = Bond { pair, direction, correlation: 0.5, ticks: (held[i]?.ticks else 0) + 1 }
      if held[i] is none { expected.push(:started(bond)) }
      held[i] = bond
      matches.push(Match { pair, direction, correlation: 0.5 })
    }

    expect ledger.update(matches) == expected
    expect ledger.bonds == held.filter_map(bond => bond)
  }
}
