// Remembers which pairs are bonded, and turns each tick's matches into start and stop reports.
import parallel
import ./splice
import ./step { Step }

// Two series, by their positions in a tick's readings.
pub data Pair { first: Size, second: Size } where first < second

pub type Direction = together | opposed

// The least size that a bond's correlation can have.
pub type Cutoff = F64 where 0.0 < it <= 1.0

// A pair whose correlation reaches the cutoff at one tick, in either direction.
pub data Match { pair: Pair, correlation: F64 }

// A pair that has matched in the same direction at `ticks` ticks in a row. The correlation is from
// the last of them.
pub data Bond { pair: Pair, direction: Direction, correlation: F64, ticks: Int } where ticks >= 1

// A stop holds the bond as it was at the tick before, which was the last one at which it held.
pub type Event = started(Bond) | stopped(Bond)

Event is splice.Change {
  Item = Bond

  fn inserted(self) -> Bond? {
    if self is :started(bond) { bond } else { none }
  }
}

pub type Ledger { pub readonly bonds: List<Bond> }

pub fn Ledger.new() -> Ledger {
  claim result.bonds.is_empty()

  Ledger { bonds: [] }
}

// The bonds are shared among cores in about this many parts. Their size is a multiple of the second
// number, so that it seldom changes.
const part_count = 8
const part_grain = 256

// The events of some neighboring bonds, with the places in the list that they change.
type Part = splice.Part<Event>

// Moves on by a tick, and returns what changed, in order of pair. Each bond's correlation is
// carried by its series' steps, and it goes on if that still reaches the cutoff. The matches start
// bonds, or stand in for what's carried. They can be in any order, and only a pair's first counts.
// A pair that changes direction stops and then starts.
pub fn Ledger.update(
  edit self,
  steps: [Step],
  take matches: List<Match>,
  cutoff: F64,
) -> List<Event> {
  // A watcher's calls are all like this.
  spec is_proper = cutoff > 0.0
    and is_in_order(old @bonds)
    and (every bond in old @bonds { bond.pair.second < steps.size })
    and every found in old matches { found.pair.second < steps.size }

  tested claim if is_proper { is_in_order(@bonds) and leads_to(old @bonds, result, @bonds) }
  tested claim if is_proper {
    every bond in @bonds { follows(bond, old @bonds) }
  }

  if @bonds.is_empty() { return @start_all(matches, steps.size) }
  @update_in_parts(@bonds.size.ceil_div(part_count).round_up(part_grain), steps, matches, cutoff)
}

// When the windows first fill, every bond starts at once. This keeps fewer copies of them alive.
fn Ledger.start_all(edit self, take matches: List<Match>, series_count: Size) -> List<Event> {
  @bonds = in_order(matches, series_count).map(found => found.first_bond())
  @bonds.map(bond => :started(bond))
}

fn in_order(take matches: List<Match>, series_count: Size) -> List<Match> {
  matches.sort_by_int(found => found.pair.first * series_count + found.pair.second)
  matches.dedup_by(found => found.pair)
  matches
}

fn Ledger.update_in_parts(
  edit self,
  part_size: Size,
  steps: [Step],
  matches: [Match],
  cutoff: F64,
) -> List<Event> {
  // A part has the pairs from its own fence up to the next.
  count = @bonds.size.ceil_div(part_size)
  fences = List.filled_by(count + 1, at => {
    if at == 0 { return Pair { first: 0, second: 1 } }
    @bonds.get(at * part_size)?.pair else Pair { first: steps.size, second: steps.size + 1 }
  })

  var parts = List.filled(count, Part { size: 0 })
  edit bonds = @bonds[..]
  parallel.each_index(count, at => {
    (low, high) = (fences[at], fences[at + 1])
    ours = in_order(matches.filter(found => found.pair.is_between(low, high)), steps.size)
    parts[at] = advance(edit bonds.chunk_up_to(at, part_size), steps, ours, cutoff)
  })

  filler = Match { pair: fences[0], correlation: 1.0 }.first_bond()
  splice.apply(edit @bonds, part_size, parts, filler)

  var events = List<Event>()
  events.reserve_exact(parts.sum(part => part.changes.size))
  for part in parts { events.extend(part.changes) }
  events
}

// Updates the bonds that go on, and notes those that stop or start. The matches are in order.
simd fn advance(edit bonds: [Bond], steps: [Step], matches: [Match], cutoff: F64) -> Part {
  var part = Part { size: bonds.size }, at: Size = 0
  part.places.reserve(2 * matches.size)
  part.changes.reserve(2 * matches.size)
  for next in 0..=matches.size {
    limit = matches.get(next)?.pair else Pair { first: steps.size, second: steps.size + 1 }
    loop {
      at = carry_on(edit bonds, at, limit, steps, cutoff)
      if at == bonds.size or not bonds[at].pair.precedes(limit) { break }
      Bond { pair, correlation, .. } = bonds[at]
      carried = step.carry(correlation, steps[pair.first], steps[pair.second])
      stop(edit part, at, bonds[at])
      at += 1
      if carried.abs() >= cutoff {
        start(edit part, at, Match { pair, correlation: carried.clamp(-1.0, 1.0) })
      }
    }

    found = matches.get(next) else break
    if edit bonds.get(at) is some(bond) and bond.pair == found.pair {
      at += 1
      if bond.direction == found.direction() {
        (bond.correlation, bond.ticks) = (found.correlation, bond.ticks + 1)
        continue
      }

      stop(edit part, at - 1, bond)
    }

    start(edit part, at, found)
  }

  part
}

// Carries the bonds from `from` on, until one doesn't go on or doesn't precede `limit`. Returns
// that one's index, and leaves it as it was.
inline fn carry_on(
  edit bonds: [Bond],
  from: Size,
  limit: Pair,
  steps: [Step],
  cutoff: F64,
) -> Size {
  var at = from
  while at < bonds.size and bonds[at].pair.first <= limit.first {
    // The bonds of one first series are taken together, so that its step is looked up once.
    first = bonds[at].pair.first
    ours = steps[first]
    theirs = steps[..if first == limit.first { min(limit.second, steps.size) } else { steps.size }]
    while at < bonds.size {
      edit bond = bonds[at]
      if bond.pair.first != first { break }
      sign = signs[Int(bond.direction)]
      strength =
        sign * step.carry(bond.correlation, ours, theirs.get(bond.pair.second) else return at)
      if not (strength >= cutoff) { return at }

      // Rounding can take a perfect correlation just past 1.
      bond.correlation = sign * if strength < 1.0 { strength } else { 1.0 }
      bond.ticks += 1
      at += 1
    }
  }

  at
}

// By direction. Looking one up takes no branch.
const signs = [1.0, -1.0]

fn stop(edit part: Part, at: Size, bond: Bond) {
  part.places.push(at)
  part.changes.push(:stopped(bond))
  part.growth -= 1
}

fn start(edit part: Part, before: Size, found: Match) {
  part.places.push(before)
  part.changes.push(:started(found.first_bond()))
  part.growth += 1
}

pub fn Pair.precedes(self, other: Pair) -> Bool {
  @first < other.first or (@first == other.first and @second < other.second)
}

// This takes no branches, as it's asked of many pairs in no order.
fn Pair.is_between(self, low: Pair, high: Pair) -> Bool {
  (low.first < @first + Int(low.second <= @second))
    & (@first < high.first + Int(@second < high.second))
}

fn Match.direction(self) -> Direction {
  if @correlation > 0.0 { :together } else { :opposed }
}

fn Match.first_bond(self) -> Bond {
  Bond { pair: @pair, direction: @direction(), correlation: @correlation, ticks: 1 }
}

pub fn Event.pair(self) -> Pair {
  match self {
    :started(bond) | :stopped(bond) => bond.pair
  }
}

// The claims above are written in these terms.

pub spec fn Match.reaches(self, cutoff: F64) -> Bool { cutoff <= @correlation.abs() <= 1.0 }

// Whether each start is of a pair that isn't open, each stop is of one that is, and just the pairs
// of `after` are open at the end. If that holds at every tick, a pair's events alternate for life.
pub spec fn leads_to(before: [Bond], events: [Event], after: [Bond]) -> Bool {
  (every at, event in events {
    (event is :stopped(_)) == is_open(before, events[..at], event.pair())
  })
    and (every bond in after { is_open(before, events, bond.pair) })
    and (every bond in before {
      is_open(before, events, bond.pair) == has_pair(after, bond.pair)
    })
    and every event in events {
      is_open(before, events, event.pair()) == has_pair(after, event.pair())
    }
}

// Whether the pair's latest event is a start, or it has none and was bonded before.
spec fn is_open(before: [Bond], events: [Event], pair: Pair) -> Bool {
  last = events.last_where(event => event.pair() == pair) else return has_pair(before, pair)
  last is :started(_)
}

spec fn has_pair(bonds: [Bond], pair: Pair) -> Bool {
  any bond in bonds { bond.pair == pair }
}

// Whether a bond is one tick longer than it was at the tick before, or has one tick if it's new.
pub spec fn follows(bond: Bond, before: [Bond]) -> Bool {
  (every was in before {
    if is_same_bond(was, bond) { bond.ticks == was.ticks + 1 }
  }) and (bond.ticks == 1 or any was in before { is_same_bond(was, bond) })
}

spec fn is_same_bond(a: Bond, b: Bond) -> Bool { a.pair == b.pair and a.direction == b.direction }

spec fn is_in_order(bonds: [Bond]) -> Bool {
  every at in 1..bonds.size { bonds[at - 1].pair.precedes(bonds[at].pair) }
}
