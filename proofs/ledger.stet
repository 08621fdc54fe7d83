// The lemma that takes ledger.stet's proofs from one tick to a ledger's whole life.
part of ledger

// The first `count` of a tick's events keep each pair's alternating.
proof fn keeps_alternating(
  reported: [Event],
  before: [Bond],
  events: [Event],
  after: [Bond],
  count: Int,
) {
  require explains(before, events, after) and 0 <= count <= events.size
  require alternates(reported),
    every pair: Pair { is_open(reported, pair) == has_pair(before, pair) }
  decreases count

  spec all = reported + events[..count]

  claim alternates(all)
  claim every pair: Pair {
    is_open(all, pair)
      == ((any i in 0..count { events[i] is :started(bond) and bond.pair == pair })
        or (has_pair(before, pair) and every i in 0..count { events[i].pair() != pair }))
  }

  claim if count == events.size {
    every pair: Pair { is_open(all, pair) == has_pair(after, pair) }
  }

  if count > 0 {
    keeps_alternating(reported, before, events, after, count - 1)
    prove identical(all[..all.size - 1], reported + events[..count - 1])
  }
}
