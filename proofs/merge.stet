// The terms and lemmas that merge.stet's proofs use.
part of merge

spec fn are_in_order(matches: [Match]) -> Bool {
  every j in 0..matches.size {
    every i in 0..j { matches[i].pair.is_before(matches[j].pair) }
  }
}

proof fn dedup_gives_order(matches: [Match]) {
  require every j in 0..matches.size {
    every i in 0..j { not matches[j].pair.is_before(matches[i].pair) }
  }

  spec kept = matches.deduped_by(found => found.pair)

  claim are_in_order(kept) and every found in kept { is_among(found, matches) }
  claim every found in matches {
    any one in kept { one.pair == found.pair }
  }

  if matches.size > 0 { dedup_gives_order(matches[..matches.size - 1]) }
}

// Joining the changes of neighboring pairs.

spec fn all_precede(before: [Bond], after: [Bond], pair: Pair) -> Bool {
  (every bond in before { bond.pair.is_before(pair) })
    and every bond in after { bond.pair.is_before(pair) }
}

spec fn none_precede(before: [Bond], after: [Bond], pair: Pair) -> Bool {
  (every bond in before { not bond.pair.is_before(pair) })
    and every bond in after { not bond.pair.is_before(pair) }
}

spec fn lie_between(bonds: [Bond], low: Pair, high: Pair) -> Bool {
  every bond in bonds { not bond.pair.is_before(low) and bond.pair.is_before(high) }
}

proof fn leads_on(
  before: [Bond],
  events: [Event],
  after: [Bond],
  fence: Pair,
  more_before: [Bond],
  more_events: [Event],
  more_after: [Bond],
) {
  require leads_to(before, events, after) and all_precede(before, after, fence)
  require leads_to(more_before, more_events, more_after)
  require none_precede(more_before, more_after, fence)

  claim leads_to(before + more_before, events + more_events, after + more_after)
}

// Merging one part's bonds with its matches.

spec fn outcome(bonds: [Bond], part: Part) -> [Bond] {
  splice.spliced(bonds, part.places, part.changes)
}

spec fn goes_on(was: Bond, bond: Bond) -> Bool {
  is_same_bond(was, bond) and bond.ticks == was.ticks + 1
}

// Whether the bonds in `from..to` have gone on, and the others are as they were.
spec fn is_carried(
  before: [Bond],
  bonds: [Bond],
  from: Int,
  to: Int,
  limit: Pair,
  steps: [Step],
  cutoff: F64,
) -> Bool {
  from <= to <= bonds.size and bonds.size == before.size and every i, bond in bonds {
    if from <= i < to {
      goes_on(before[i], bond)
        and bond.pair.is_before(limit)
        and bond.reaches(cutoff)
        and is_moving(bond.pair, steps)
    } else {
      identical(bond, before[i])
    }
  }
}

// Whether the part's changes turn `bonds` into `after`, and are right for what they were before.
spec fn is_noted(before: [Bond], bonds: [Bond], part: Part, after: [Bond]) -> Bool {
  opaque

  splice.fits(bonds.size, part.places, part.changes)
    and part.growth == splice.growth_of(part.changes)
    and identical(after, splice.spliced(bonds, part.places, part.changes))
    and leads_to(before, part.changes, after)
}

// Whether the first `at` bonds have become `done`, and the others are as they were.
spec fn is_merging(before: [Bond], bonds: [Bond], at: Int, part: Part, done: [Bond]) -> Bool {
  0 <= at <= bonds.size <= 1 << 48
    and part.size == bonds.size
    and before.size == bonds.size
    and (every i, bond in bonds {
      bond.pair == before[i].pair and (i < at or identical(bond, before[i]))
    })
    and (at == bonds.size or all_precede(before[..at], done, before[at].pair))
    and is_noted(before[..at], bonds[..at], part, done)
}

spec fn has_added(part: Part, earlier: Part, places: [Size], events: [Event], growth: Int) -> Bool {
  part.size == earlier.size
    and identical(part.places, earlier.places + places)
    and identical(part.changes, earlier.changes + events)
    and part.growth == earlier.growth + growth
}

proof fn merge_carried(
  before: [Bond],
  earlier: [Bond],
  bonds: [Bond],
  from: Size,
  to: Size,
  part: Part,
  done: [Bond],
) {
  require is_in_order(before) and is_merging(before, earlier, from, part, done)
  require from <= to <= bonds.size and bonds.size == before.size
  require every i, bond in bonds {
    if from <= i < to { goes_on(earlier[i], bond) } else { identical(bond, earlier[i]) }
  }

  claim is_merging(before, bonds, to, part, done + bonds[from..to])

  if from < to {
    leads_on(
      before[..from],
      part.changes,
      done,
      before[from].pair,
      before[from..to],
      [],
      bonds[from..to],
    )
  }
}

proof fn merge_stopped(
  before: [Bond],
  bonds: [Bond],
  at: Size,
  earlier: Part,
  part: Part,
  done: [Bond],
) {
  require is_in_order(before) and is_merging(before, bonds, at, earlier, done) and at < bonds.size
  require has_added(part, earlier, [at], [Event.stopped(bonds[at])], -1)

  claim is_merging(before, bonds, at + 1, part, done)

  was = before[at]

  leads_on(before[..at], earlier.changes, done, was.pair, [was], [Event.stopped(was)], [])
}

proof fn merge_started(
  before: [Bond],
  bonds: [Bond],
  at: Size,
  earlier: Part,
  part: Part,
  done: [Bond],
  bond: Bond,
) {
  require is_merging(before, bonds, at, earlier, done)
    and all_precede(before[..at], done, bond.pair)
  require bond.ticks == 1 and (at == before.size or bond.pair.is_before(before[at].pair))
  require has_added(part, earlier, [at], [Event.started(bond)], 1)

  claim is_merging(before, bonds, at, part, done + [bond])

  leads_on(before[..at], earlier.changes, done, bond.pair, [], [Event.started(bond)], [bond])
}

proof fn merge_turned(
  before: [Bond],
  bonds: [Bond],
  at: Size,
  earlier: Part,
  part: Part,
  done: [Bond],
  bond: Bond,
) {
  require is_in_order(before) and is_merging(before, bonds, at, earlier, done) and at < bonds.size
  require bond.ticks == 1 and bond.pair == bonds[at].pair and bond.direction != bonds[at].direction
  require has_added(part, earlier, [at, at + 1], [Event.stopped(bonds[at]), Event.started(bond)], 0)

  claim is_merging(before, bonds, at + 1, part, done + [bond])

  was = before[at]
  events = [Event.stopped(was), Event.started(bond)]
  splice.spliced_push(
    bonds[..at] + [was],
    [],
    earlier.places + [at],
    earlier.changes + [events[0]],
    events[1],
  )
  leads_on(before[..at], earlier.changes, done, was.pair, [was], events, [bond])
}

proof fn merge_ends(before: [Bond], bonds: [Bond], part: Part, done: [Bond]) {
  require is_merging(before, bonds, bonds.size, part, done)

  claim splice.is_proper(part) and leads_to(before, part.changes, done)
  claim identical(done, splice.spliced(bonds, part.places, part.changes))
}

// Joining the parts.

// Whether one part has been moved on rightly, and stays between its fences.
spec fn is_part(
  before: [Bond],
  bonds: [Bond],
  part: Part,
  low: Pair,
  high: Pair,
  steps: [Step],
  matches: [Match],
  cutoff: F64,
) -> Bool {
  opaque

  after = outcome(bonds, part)
  splice.is_proper(part)
    and part.size == bonds.size
    and leads_to(before, part.changes, after)
    and are_backed(after, before, steps, matches, cutoff)
    and has_carried(after, before, steps, cutoff)
    and (every found in matches {
      found.pair.is_before(low) or not found.pair.is_before(high) or has_pair(after, found.pair)
    })
    and lie_between(before, low, high)
    and lie_between(after, low, high)
    and not high.is_before(low)
}

spec fn events_of(parts: [Part], count: Int) -> [Event] {
  if count <= 0 or count > parts.size {
    []
  } else {
    events_of(parts, count - 1) + parts[count - 1].changes
  }
}

proof fn join_parts(
  before: [Bond],
  bonds: [Bond],
  part_size: Size,
  parts: [Part],
  fences: [Pair],
  steps: [Step],
  matches: [Match],
  cutoff: F64,
  count: Int,
) {
  require 0 <= count <= parts.size and fences.size == parts.size + 1 and before.size == bonds.size
  require every k, part in parts {
    is_part(
      splice.items_of(before, part_size, k),
      splice.items_of(bonds, part_size, k),
      part,
      fences[k],
      fences[k + 1],
      steps,
      matches,
      cutoff,
    )
  }

  decreases count

  spec was = before[..min(count * part_size, before.size)]
  spec after = splice.joined(bonds, part_size, parts, count)

  claim leads_to(was, events_of(parts, count), after) and all_precede(was, after, fences[count])
  claim are_backed(after, before, steps, matches, cutoff) and has_carried(after, was, steps, cutoff)
  claim every found in matches {
    found.pair.is_before(fences[0])
      or not found.pair.is_before(fences[count])
      or has_pair(after, found.pair)
  }

  claim every k in 0..count {
    splice.is_proper(parts[k]) and parts[k].size == splice.items_of(bonds, part_size, k).size
  }

  claim after.size <= was.size + count * (1 << 48)

  if count == 0 { return }

  last = count - 1
  part = parts[last]
  (ours, carried) =
    (splice.items_of(before, part_size, last), splice.items_of(bonds, part_size, last))
  earlier = before[..min(last * part_size, before.size)]
  join_parts(before, bonds, part_size, parts, fences, steps, matches, cutoff, last)
  splice.spliced_size(carried, part.places, part.changes)
  leads_on(
    earlier,
    events_of(parts, last),
    splice.joined(bonds, part_size, parts, last),
    fences[last],
    ours,
    part.changes,
    splice.piece(bonds, part_size, parts, last),
  )
}
