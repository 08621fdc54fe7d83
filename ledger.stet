// Remembers which pairs are bonded, and turns each tick's matches into start and stop reports.
part proofs/ledger

import ./bond { Bond, Event, Pair }
import ./ledger_terms {
  alternates, are_backed, can_update, explains, has_carried, has_matches, has_pair, is_cut,
  is_in_order, is_open, leads_to,
}
import ./matches { Cutoff, Match }
import ./merge
import ./step { Step }

// `reported` is every event that has been returned so far.
pub type Ledger { pub readonly bonds: List<Bond>, pub readonly reported: ProofOnly<List<Event>> }
  claim is_in_order(@bonds)
  claim alternates(@reported)
  claim every pair: Pair { is_open(@reported, pair) == has_pair(@bonds, pair) }

pub fn Ledger.new() -> Ledger {
  claim result.bonds.is_empty() and result.reported.is_empty()

  Ledger { bonds: [], reported: proof_only([]) }
}

// Moves on by a tick, and returns what changed, in order of pair. Each bond's correlation is
// carried by its series' steps, and it goes on if that still reaches the cutoff. The matches start
// bonds, or stand in for what's carried. They can be in any order, and only a pair's first counts.
// A pair that changes direction stops and then starts.
pub fn Ledger.update(
  edit self,
  steps: [Step],
  take matches: List<Match>,
  cutoff: Cutoff,
) -> List<Event> {
  proved require can_update(@bonds, steps, matches, cutoff)

  claim identical(@reported, old @reported + result)
  claim leads_to(old @bonds, result, @bonds)
  claim are_backed(@bonds, old @bonds, steps, old matches, cutoff)
  claim has_matches(@bonds, old matches) and has_carried(@bonds, old @bonds, steps, cutoff)

  spec before = @bonds
  events = merge.update(edit @bonds, steps, matches, cutoff)
  proof keeps_alternating(@reported, before, events, @bonds, events.size)
  @reported = proof_only(@reported + events)
  events
}

// Stops the bonds of some of the `count` series between ticks, and returns those stops, in order of
// pair.
pub fn Ledger.stop_series(edit self, ids: [Int], count: Size) -> List<Event> {
  proved require every id in ids { 0 <= id < count }
  proved require every bond in @bonds { bond.pair.second < count }

  claim identical(@reported, old @reported + result)
  claim is_cut(old @bonds, ids, result, @bonds)

  var is_gone = List.filled(count, false)
  for at, id in ids {
    invariant is_gone.size == count and every k in 0..count { is_gone[k] == ids[..at].has(k) }

    is_gone[id] = true
  }

  spec before = @bonds
  var stops = List<Event>(), kept: Size = 0
  for at in 0..@bonds.size {
    invariant kept <= at and @bonds.size == before.size and identical(@bonds[at..], before[at..])
    invariant is_cut(before[..at], ids, stops, @bonds[..kept])

    bond = @bonds[at]
    if is_gone[bond.pair.second] or is_gone[bond.pair.first] {
      stops.push(:stopped(bond))
    } else {
      @bonds[kept] = bond
      kept += 1
    }
  }

  @bonds.truncate(kept)
  proof keeps_alternating(@reported, before, stops, @bonds, stops.size)
  @reported = proof_only(@reported + stops)
  stops
}
