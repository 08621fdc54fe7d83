// The terms in which the claims on bonds and events are written, in lockstep.stet, ledger.stet and
// merge.stet. None of this is built. It's kept apart from the code that it checks, even where the
// two look alike, so that one slip can't change both.
import ./bond { Bond, Event, Pair, most_series }
import ./matches { Match }
import ./step { Step }

// Whether each start is of a pair that isn't open, and each stop is of one that is.
pub spec fn alternates(events: [Event]) -> Bool {
  last = events.last() else return true
  earlier = events[..events.size - 1]
  alternates(earlier) and (last is :stopped(_)) == is_open(earlier, last.pair())
}

// Whether the pair has an event, and its latest is a start.
pub spec fn is_open(events: [Event], pair: Pair) -> Bool {
  last = events.last() else return false
  if last.pair() == pair { last is :started(_) } else { is_open(events[..events.size - 1], pair) }
}

pub spec fn has_pair(bonds: [Bond], pair: Pair) -> Bool {
  any bond in bonds { bond.pair == pair }
}

// Whether the bonds are in order of pair, with no pair twice.
pub spec fn is_in_order(bonds: [Bond]) -> Bool {
  every j in 0..bonds.size {
    every i in 0..j { bonds[i].pair.is_before(bonds[j].pair) }
  }
}

// Whether one tick's events and lengths are right for the bonds before and after it.
pub spec fn leads_to(before: [Bond], events: [Event], after: [Bond]) -> Bool {
  opaque

  explains(before, events, after) and every bond in after { follows(bond, before) }
}

// Whether the events are just what changed between two lists of bonds.
pub spec fn explains(before: [Bond], events: [Event], after: [Bond]) -> Bool {
  is_in_order(before)
    and is_in_order(after)
    and are_sorted(events)
    and are_stops(events, before, after)
    and are_starts(events, before, after)
}

// Whether the events stop just some series' bonds, as they were, and the others are untouched.
pub spec fn is_cut(before: [Bond], ids: [Int], events: [Event], after: [Bond]) -> Bool {
  identical(after, before.filter(bond => not includes(bond.pair, ids)))
    and identical(
      events,
      before.filter(bond => includes(bond.pair, ids)).map(bond => Event.stopped(bond)),
    )
}

pub spec fn includes(pair: Pair, ids: [Int]) -> Bool { ids.has(pair.first) or ids.has(pair.second) }

// Whether the events are in order of pair. A pair that has two stops and then starts.
pub spec fn are_sorted(events: [Event]) -> Bool {
  every j in 0..events.size {
    every i in 0..j {
      events[i].pair().is_before(events[j].pair())
        or (events[i] is :stopped(a) and events[j] is :started(b) and a.pair == b.pair)
    }
  }
}

// Whether the stops hold just the bonds of `before` that haven't gone on, exactly as they were.
pub spec fn are_stops(events: [Event], before: [Bond], after: [Bond]) -> Bool {
  (every event in events {
    if event is :stopped(was) { is_among(was, before) and not has_same(after, was) }
  })
    and every was in before {
      has_same(after, was)
        or any event in events { event is :stopped(held) and identical(held, was) }
    }
}

// Whether the starts hold just the bonds of `after` that are new, exactly as they are.
pub spec fn are_starts(events: [Event], before: [Bond], after: [Bond]) -> Bool {
  (every event in events {
    if event is :started(bond) { is_among(bond, after) and not has_same(before, bond) }
  })
    and every bond in after {
      has_same(before, bond)
        or any event in events { event is :started(held) and identical(held, bond) }
    }
}

// Whether a bond is one tick longer than it was at the tick before, or has one tick if it's new.
pub spec fn follows(bond: Bond, before: [Bond]) -> Bool {
  (every was in before {
    if is_same_bond(was, bond) { bond.ticks == was.ticks + 1 }
  }) and (bond.ticks == 1 or has_same(before, bond))
}

spec fn has_same(bonds: [Bond], bond: Bond) -> Bool {
  any other in bonds { is_same_bond(other, bond) }
}

pub spec fn is_same_bond(a: Bond, b: Bond) -> Bool {
  a.pair == b.pair and a.direction == b.direction
}

pub spec fn is_among<T: Exact>(item: T, items: [T]) -> Bool {
  any other in items { identical(other, item) }
}

// Whether all the pairs are of series that have steps, and the matches reach the cutoff.
pub spec fn can_update(bonds: [Bond], steps: [Step], matches: [Match], cutoff: F64) -> Bool {
  is_in_order(bonds)
    and steps.size <= most_series
    and (every bond in bonds { bond.pair.second < steps.size })
    and every found in matches { found.pair.second < steps.size and found.reaches(cutoff) }
}

// Whether each bond reaches the cutoff, and has been either matched, or carried by steps that
// aren't idle.
pub spec fn are_backed(
  bonds: [Bond],
  before: [Bond],
  steps: [Step],
  matches: [Match],
  cutoff: F64,
) -> Bool {
  every bond in bonds {
    bond.reaches(cutoff)
      and ((any found in matches { found.pair == bond.pair })
        or (has_pair(before, bond.pair) and is_moving(bond.pair, steps)))
  }
}

// Whether every matched pair is bonded.
pub spec fn has_matches(bonds: [Bond], matches: [Match]) -> Bool {
  every found in matches { has_pair(bonds, found.pair) }
}

// Whether every pair of `before` is still bonded if its carried correlation reaches the cutoff.
pub spec fn has_carried(bonds: [Bond], before: [Bond], steps: [Step], cutoff: F64) -> Bool {
  every was in before {
    if is_still_strong(was, steps, cutoff) { has_pair(bonds, was.pair) }
  }
}

spec fn is_still_strong(was: Bond, steps: [Step], cutoff: F64) -> Bool {
  was.pair.second < steps.size
    and step.carry(was.correlation, steps[was.pair.first], steps[was.pair.second]).abs() >= cutoff
}

pub spec fn is_moving(pair: Pair, steps: [Step]) -> Bool {
  pair.second < steps.size and steps[pair.first] != step.idle and steps[pair.second] != step.idle
}
