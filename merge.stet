// Merges a tick's matches into the ledger's list of bonds, in place and on all cores.
part proofs/merge

import parallel
import ./bond { Bond, Event, Pair, SeriesCount }
import ./ledger_terms {
  are_backed, can_update, has_carried, has_matches, has_pair, is_among, is_in_order, is_moving,
  is_same_bond, leads_to,
}
import ./matches { Cutoff, Match }
import ./splice
import ./step { Step }

// The bonds are shared among cores in about this many parts. Their size is a multiple of the second
// number, so that it seldom changes.
const part_count = 8
const part_grain = 256

// The events of some neighboring bonds, with the places in the list that they change.
type Part = splice.Part<Event>

// Does to a list of bonds what `Ledger.update` describes, and returns the events.
pub fn update(
  edit bonds: List<Bond>,
  steps: [Step],
  take matches: List<Match>,
  cutoff: Cutoff,
) -> List<Event> {
  proved require can_update(bonds, steps, matches, cutoff)

  claim leads_to(old bonds, result, bonds)
  claim are_backed(bonds, old bonds, steps, old matches, cutoff)
  claim has_matches(bonds, old matches) and has_carried(bonds, old bonds, steps, cutoff)

  if bonds.is_empty() { return start_all(edit bonds, matches, steps.size) }
  part_size = bonds.size.ceil_div(part_count).round_up(part_grain)
  update_in_parts(edit bonds, part_size, steps, matches, cutoff)
}

// When the windows first fill, every bond starts at once. This keeps fewer copies of them alive.
fn start_all(
  edit bonds: List<Bond>,
  take matches: List<Match>,
  series_count: SeriesCount,
) -> List<Event> {
  proved require every found in matches { found.pair.second < series_count }

  claim leads_to([], result, bonds) and has_matches(bonds, old matches)
  claim every bond in bonds {
    any found in old matches { identical(bond, found.first_bond()) }
  }

  bonds = in_order(matches, series_count).map(found => found.first_bond())
  bonds.map(bond => :started(bond))
}

fn in_order(take matches: List<Match>, series_count: SeriesCount) -> List<Match> {
  proved require every found in matches { found.pair.second < series_count }

  claim are_in_order(result) and every found in result { is_among(found, old matches) }
  claim every found in old matches {
    any kept in result { kept.pair == found.pair }
  }

  matches.sort_by_int(found => found.pair.first * series_count + found.pair.second)
  proof dedup_gives_order(matches)
  matches.dedup_by(found => found.pair)
  matches
}

fn update_in_parts(
  edit bonds: List<Bond>,
  part_size: Size,
  steps: [Step],
  matches: [Match],
  cutoff: Cutoff,
) -> List<Event> {
  proved require can_update(bonds, steps, matches, cutoff)
  proved require 0 < bonds.size <= part_count * part_size

  spec before = old bonds

  claim leads_to(before, result, bonds) and are_backed(bonds, before, steps, matches, cutoff)
  claim has_matches(bonds, matches) and has_carried(bonds, before, steps, cutoff)

  // A part has the pairs from its own fence up to the next.
  count = bonds.size.ceil_div(part_size)
  fences = List.filled_by(count + 1, at => {
    if at == 0 { return Pair { first: 0, second: 1 } }
    bonds.get(at * part_size)?.pair else Pair { first: steps.size, second: steps.size + 1 }
  })

  prove every k in 0..count {
    lie_between(splice.items_of(before, part_size, k), fences[k], fences[k + 1])
      and not fences[k + 1].precedes(fences[k])
  }

  var parts = List.filled(count, Part { size: 0 })
  parallel.each_index(count, at => {
    invariant every i in min(at * part_size, bonds.size)..bonds.size {
      identical(bonds[i], before[i])
    }

    invariant every k in 0..at {
      is_part(
        splice.items_of(before, part_size, k),
        splice.items_of(bonds, part_size, k),
        parts[k],
        fences[k],
        fences[k + 1],
        steps,
        matches,
        cutoff,
      )
    }

    parts[at] = advance_between(
      edit bonds.chunk_up_to(at, part_size),
      fences[at],
      fences[at + 1],
      steps,
      matches,
      cutoff,
    )
  })

  proof join_parts(before, bonds, part_size, parts, fences, steps, matches, cutoff, count)
  placeholder = Match { pair: fences[0], correlation: 1.0 }.first_bond()
  splice.apply(edit bonds, part_size, parts, placeholder)

  var events = List<Event>()
  events.reserve_exact(parts.sum(part => part.changes.size))
  for at, part in parts {
    invariant identical(events, events_of(parts, at))

    events.extend(part.changes)
  }

  events
}

// Moves one part's bonds on, with the matches whose pairs are from `low` up to `high`.
fn advance_between(
  edit bonds: [Bond],
  low: Pair,
  high: Pair,
  steps: [Step],
  matches: [Match],
  cutoff: Cutoff,
) -> Part {
  proved require can_update(bonds, steps, matches, cutoff)
  proved require lie_between(bonds, low, high) and not high.precedes(low)

  claim is_part(old bonds, bonds, result, low, high, steps, matches, cutoff)

  ours = in_order(matches.filter(found => is_between(found.pair, low, high)), steps.size)
  advance(edit bonds, steps, ours, cutoff)
}

// Updates the bonds that go on, and notes those that stop or start.
simd fn advance(edit bonds: [Bond], steps: [Step], matches: [Match], cutoff: Cutoff) -> Part {
  proved require can_update(bonds, steps, matches, cutoff) and are_in_order(matches)

  spec before = old bonds

  claim splice.is_proper(result) and result.size == bonds.size
  claim leads_to(before, result.changes, outcome(bonds, result))
  claim are_backed(outcome(bonds, result), before, steps, matches, cutoff)
  claim has_matches(outcome(bonds, result), matches)
  claim has_carried(outcome(bonds, result), before, steps, cutoff)

  var part = Part { size: bonds.size }, at: Size = 0
  part.places.reserve(2 * matches.size)
  part.changes.reserve(2 * matches.size)

  // The bonds that the first `at` have become.
  spec var done: [Bond] = []
  for next in 0..matches.size + 1 {
    // The first `at` bonds and the first `next` matches have been merged, and the rest are
    // untouched.
    invariant is_merging(before, bonds, at, part, done)
    invariant are_backed(done, before, steps, matches, cutoff)
    invariant if next < matches.size { all_precede(before[..at], done, matches[next].pair) }
    invariant has_carried(done, before[..at], steps, cutoff)
    invariant next <= matches.size or at == bonds.size

    limit = matches.get(next)?.pair else Pair { first: steps.size, second: steps.size + 1 }
    loop {
      invariant are_backed(done, before, steps, matches, cutoff)
      invariant all_precede(before[..at], done, limit)
      invariant has_matches(done, matches[..next])
        and has_carried(done, before[..at], steps, cutoff)
      decreases bonds.size - at

      spec (from, earlier) = (at, bonds)
      at = carry_on(edit bonds, at, limit, steps, cutoff)
      proof merge_carried(before, earlier, bonds, from, at, part, done)
      spec done = done + bonds[from..at]
      if at == bonds.size or not bonds[at].pair.precedes(limit) { break }

      Bond { pair, correlation, .. } = bonds[at]
      carried = step.carry(correlation, steps[pair.first], steps[pair.second])
      spec noted = part
      stop(edit part, at, bonds[at])
      at += 1
      if carried.abs() >= cutoff {
        turned = Match { pair, correlation: carried.clamp(-1.0, 1.0) }
        start(edit part, at, turned)
        proof merge_turned(before, bonds, at - 1, noted, part, done, turned.first_bond())
        spec done = done + [turned.first_bond()]
      } else {
        proof merge_stopped(before, bonds, at - 1, noted, part, done)
      }
    }

    found = matches.get(next) else break
    spec (noted, earlier) = (part, bonds)
    if at < bonds.size and bonds[at].pair == found.pair {
      edit bond = bonds[at]
      at += 1
      if bond.direction == found.direction() {
        bond.correlation = found.correlation
        bond.ticks += 1
        proof merge_carried(before, earlier, bonds, at - 1, at, part, done)
        spec done = done + [bonds[at - 1]]
        continue
      }

      stop(edit part, at - 1, bond)
      start(edit part, at, found)
      proof merge_turned(before, bonds, at - 1, noted, part, done, found.first_bond())
    } else {
      start(edit part, at, found)
      proof merge_started(before, bonds, at, noted, part, done, found.first_bond())
    }

    spec done = done + [found.first_bond()]
  }

  proof merge_ends(before, bonds, part, done)
  part
}

// Carries the bonds from `from` on, until one doesn't go on or doesn't precede `limit`. Returns
// that one's index, and leaves it as it was.
inline fn carry_on(
  edit bonds: [Bond],
  from: Size,
  limit: Pair,
  steps: [Step],
  cutoff: Cutoff,
) -> Size {
  proved require from <= bonds.size and every bond in bonds { bond.pair.second < steps.size }

  claim is_carried(old bonds, bonds, from, result, limit, steps, cutoff)
  claim if bonds.get(result) is some(bond) and bond.pair.precedes(limit) {
    not bond.direction.has(
      step.carry(bond.correlation, steps[bond.pair.first], steps[bond.pair.second]),
      cutoff,
    )
  }

  var at = from
  while at < bonds.size and bonds[at].pair.first <= limit.first {
    invariant is_carried(old bonds, bonds, from, at, limit, steps, cutoff)

    // The bonds of one first series are taken together, so that its step is looked up once.
    first = bonds[at].pair.first
    ours = steps[first]
    theirs = steps[..if first == limit.first { min(limit.second, steps.size) } else { steps.size }]
    while at < bonds.size {
      invariant is_carried(old bonds, bonds, from, at, limit, steps, cutoff)

      edit bond = bonds[at]
      if bond.pair.first != first { break }
      sign = signs[Int(bond.direction)]
      strength =
        sign * step.carry(bond.correlation, ours, theirs.get(bond.pair.second) else return at)
      if not (strength >= cutoff) { return at }

      // Rounding can take a perfect correlation just past 1.
      bond.correlation = sign * if strength < 1.0 { strength } else { 1.0 }
      bond.ticks += 1
      at += 1
    }
  }

  at
}

// By direction. Looking one up takes no branch.
const signs = [1.0, -1.0]

fn stop(edit part: Part, at: Size, bond: Bond) {
  part.places.push(at)
  part.changes.push(:stopped(bond))
  part.growth -= 1
}

fn start(edit part: Part, before: Size, found: Match) {
  part.places.push(before)
  part.changes.push(:started(found.first_bond()))
  part.growth += 1
}

// This takes no branches, as it's asked of many pairs in no order.
fn is_between(pair: Pair, low: Pair, high: Pair) -> Bool {
  claim result == (not pair.precedes(low) and pair.precedes(high))

  (low.first < pair.first + Int(low.second <= pair.second))
    & (pair.first < high.first + Int(pair.second < high.second))
}
