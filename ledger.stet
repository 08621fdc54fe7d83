// Remembers which pairs are bonded, and turns each tick's matches into start and stop reports.

// Two series, by their positions in a tick's readings.
pub data Pair { first: Size, second: Size } where first < second

pub type Direction = together | opposed

// A pair whose correlation reaches the threshold at one tick.
pub data Match { pair: Pair, direction: Direction, correlation: F64 }

// A pair that has matched in the same direction at `ticks` ticks in a row. The correlation is from
// the last of them.
pub data Bond { pair: Pair, direction: Direction, correlation: F64, ticks: Int } where ticks >= 1

// A stop holds the bond as it was at the tick before, which was the last one at which it held.
pub type Event = started(Bond) | stopped(Bond)

// `reported` is every event that `update` has returned so far.
pub type Ledger { pub readonly bonds: List<Bond>, pub readonly reported: ProofOnly<List<Event>> }
  claim alternates(@reported)
  claim every pair: Pair { is_open(@reported, pair) == has_pair(@bonds, pair) }
  claim is_in_order(@bonds)

pub fn Ledger.new() -> Ledger {
  claim result.bonds.is_empty() and result.reported.is_empty()

  Ledger { bonds: [], reported: proof_only([]) }
}

// Makes the matches the current bonds, and returns what changed, in order of pair. A pair that
// changes direction stops and then starts.
pub fn Ledger.update(edit self, matches: [Match]) -> List<Event> {
  require every i in 1..matches.size { matches[i - 1].pair.precedes(matches[i].pair) }

  claim identical(@reported, old @reported + result)
  claim @bonds.size == matches.size
  claim every i, bond in @bonds {
    bond.pair == matches[i].pair and bond.direction == matches[i].direction
  }

  claim every bond in @bonds { follows(bond, old @bonds) }

  proof neighbors_give_order(matches)
  var bonds = List<Bond>(), events = List<Event>(), next = 0
  bonds.reserve(matches.size)

  // Both lists are in order of pair, so one pass merges them.
  for at, found in matches {
    invariant 0 <= next <= @bonds.size and bonds.size == at
    invariant every i, bond in bonds {
      bond.pair == matches[i].pair and bond.direction == matches[i].direction
    }

    invariant every i in next..@bonds.size {
      at == 0 or matches[at - 1].pair.precedes(@bonds[i].pair)
    }

    invariant is_merging(@reported + events, bonds, @bonds, next)

    while next < @bonds.size and @bonds[next].pair.precedes(found.pair) {
      invariant every i in 0..next { @bonds[i].pair.precedes(found.pair) }

      invariant is_merging(@reported + events, bonds, @bonds, next)

      events.push(:stopped(@bonds[next]))
      next += 1
    }

    var ticks_before = 0
    if @bonds.get(next) is some(bond) and bond.pair == found.pair {
      if bond.direction == found.direction {
        ticks_before = bond.ticks
      } else {
        proof after_event(@reported, events, :stopped(bond))
        events.push(:stopped(bond))
      }

      next += 1
    }

    bond = found.lasting(ticks_before + 1)
    if ticks_before == 0 { events.push(:started(bond)) }

    bonds.push(bond)
  }

  for i in next..@bonds.size {
    invariant is_merging(@reported + events, bonds, @bonds, i)

    events.push(:stopped(@bonds[i]))
  }

  @bonds = bonds
  @reported = proof_only(@reported + events)
  events
}

pub fn Pair.precedes(self, other: Pair) -> Bool {
  @first < other.first or (@first == other.first and @second < other.second)
}

fn Match.lasting(self, ticks: Int) -> Bond {
  Bond { pair: @pair, direction: @direction, correlation: @correlation, ticks }
}

pub fn Event.pair(self) -> Pair {
  match self {
    :started(bond) | :stopped(bond) => bond.pair
  }
}

// The claims above are written in these terms.

// Whether each start is of a pair that isn't open, and each stop is of one that is.
pub spec fn alternates(events: [Event]) -> Bool {
  last = events.last() else return true
  earlier = events[..events.size - 1]
  alternates(earlier) and (last is :stopped(_)) == is_open(earlier, last.pair())
}

// Whether the pair has an event, and its latest is a start.
pub spec fn is_open(events: [Event], pair: Pair) -> Bool {
  last = events.last() else return false
  if last.pair() == pair { last is :started(_) } else { is_open(events[..events.size - 1], pair) }
}

pub spec fn has_pair(bonds: [Bond], pair: Pair) -> Bool {
  any bond in bonds { bond.pair == pair }
}

// Whether a bond is one tick longer than it was at the tick before, or has one tick if it's new.
pub spec fn follows(bond: Bond, before: [Bond]) -> Bool {
  (every was in before {
    if is_same_bond(was, bond) { bond.ticks == was.ticks + 1 }
  }) and (bond.ticks == 1 or any was in before { is_same_bond(was, bond) })
}

spec fn is_same_bond(a: Bond, b: Bond) -> Bool { a.pair == b.pair and a.direction == b.direction }

spec fn is_in_order(bonds: [Bond]) -> Bool {
  every j in 0..bonds.size {
    every i in 0..j { bonds[i].pair.precedes(bonds[j].pair) }
  }
}

// Partway through a merge, the open pairs are the new bonds so far, and the old ones from `next`
// on.
spec fn is_merging(events: [Event], new: [Bond], before: [Bond], next: Int) -> Bool {
  alternates(events) and every pair: Pair {
    is_open(events, pair)
      == (has_pair(new, pair) or any i in next..before.size { before[i].pair == pair })
  }
}

proof fn after_event(earlier: [Event], events: [Event], event: Event) {
  claim alternates(earlier + (events + [event]))
    == (alternates(earlier + events)
      and (event is :stopped(_)) == is_open(earlier + events, event.pair()))
  claim every pair: Pair {
    is_open(earlier + (events + [event]), pair)
      == if event.pair() == pair { event is :started(_) } else { is_open(earlier + events, pair) }
  }
}

proof fn neighbors_give_order(matches: [Match]) {
  require every i in 1..matches.size { matches[i - 1].pair.precedes(matches[i].pair) }

  claim every j in 0..matches.size {
    every i in 0..j { matches[i].pair.precedes(matches[j].pair) }
  }

  if matches.size > 0 { neighbors_give_order(matches[..matches.size - 1]) }
}
