// Remembers which pairs are bonded, and turns each tick's matches into start and stop reports.

// Two series, by their positions in a tick's readings.
pub data Pair { first: Size, second: Size } where first < second

pub type Direction = together | opposed

// A pair whose correlation reaches the threshold at one tick.
pub data Match { pair: Pair, direction: Direction, correlation: F64 }

// A pair that has matched in the same direction at `ticks` ticks in a row. The correlation is from
// the last of them.
pub data Bond { pair: Pair, direction: Direction, correlation: F64, ticks: Int }

// A stop holds the bond as it was at the tick before, which was the last one at which it held.
pub type Event = started(Bond) | stopped(Bond)

pub type Ledger { pub readonly bonds: List<Bond> }

pub fn Ledger.new() -> Ledger { Ledger { bonds: [] } }

// Makes the matches the current bonds, and returns what changed, in order of pair. A pair that
// changes direction stops and then starts.
pub fn Ledger.update(edit self, matches: [Match]) -> List<Event> {
  require every i in 1..matches.size { matches[i - 1].pair.precedes(matches[i].pair) }

  var bonds = List<Bond>(), events = List<Event>(), next = 0
  bonds.reserve(matches.size)

  // Both lists are in order of pair, so one pass merges them.
  for found in matches {
    while next < @bonds.size and @bonds[next].pair.precedes(found.pair) {
      events.push(:stopped(@bonds[next]))
      next += 1
    }

    var ticks_before = 0
    if @bonds.get(next) is some(bond) and bond.pair == found.pair {
      if bond.direction == found.direction {
        ticks_before = bond.ticks
      } else {
        events.push(:stopped(bond))
      }

      next += 1
    }

    bond = found.lasting(ticks_before + 1)
    if ticks_before == 0 { events.push(:started(bond)) }
    bonds.push(bond)
  }

  for bond in @bonds[next..] { events.push(:stopped(bond)) }
  @bonds = bonds
  events
}

pub fn Pair.precedes(self, other: Pair) -> Bool {
  @first < other.first or (@first == other.first and @second < other.second)
}

fn Match.lasting(self, ticks: Int) -> Bond {
  Bond { pair: @pair, direction: @direction, correlation: @correlation, ticks }
}
