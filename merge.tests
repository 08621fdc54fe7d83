import ./bond { Direction }

// Each of the six pairs of four series may be matched at a tick, and the steps carry the others.
type Level = Int where -2 <= it <= 2
data Tick { shrinks: [Level; 4], matched: [Level?; 6], part_size: Int where 1 <= it <= 6 }

test "bonds are carried alike in parts of any size, whatever the order of the matches" (
  ticks: List<Tick>,
) {
  all_pairs = [(0, 1), (0, 2), (0, 3), (1, 2), (1, 3), (2, 3)]
  var bonds = List<Bond>(), held = List.filled<Bond?>(6, none)
  for tick in ticks {
    shrinks = tick.shrinks.map(level => 0.625 * F64(level))
    steps = shrinks.map(shrink => Step { loss: shrink - 1.0, entering: 0.0, leaving: 0.0 })
    var matches = List<Match>(), expected = List<Event>()
    for i, (first, second) in all_pairs {
      pair = Pair { first, second }
      var correlation = (held[i]?.correlation else 0.0) * (shrinks[first] * shrinks[second])
      if tick.matched[i] is some(level) and level != 0 {
        correlation = F64(level) / 2.0
        matches.push(Match { pair, correlation })
      }

      direction: Direction = if correlation > 0.0 { :together } else { :opposed }
      if held[i] is some(bond) and (correlation.abs() < 0.5 or bond.direction != direction) {
        expected.push(:stopped(bond))
        held[i] = none
      }

      if correlation.abs() < 0.5 { continue }
      ticks_now = (held[i]?.ticks else 0) + 1
      bond = Bond { pair, direction, correlation: correlation.clamp(-1.0, 1.0), ticks: ticks_now }
      if held[i] is none { expected.push(:started(bond)) }
      held[i] = bond
    }

    jumbled = matches.reversed() + matches
    events = if bonds.is_empty() {
      start_all(edit bonds, jumbled, steps.size)
    } else {
      update_in_parts(edit bonds, tick.part_size, steps, jumbled, cutoff: 0.5)
    }

    expect events == expected
    expect bonds == held.filter_map(bond => bond)
  }
}
