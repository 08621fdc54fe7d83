// Pairs, bonds and events, as users see them.
import ./splice

// Two series, by their positions in a tick's readings.
pub data Pair { first: Size, second: Size } where first < second

pub type Direction = together | opposed

// A pair that has matched in the same direction at `ticks` ticks in a row. The correlation is from
// the last of them.
pub data Bond { pair: Pair, direction: Direction, correlation: F64, ticks: Int } where ticks >= 1

// A stop holds the bond as it was at the tick before, which was the last one at which it held.
pub type Event = started(Bond) | stopped(Bond)

pub fn Event.pair(self) -> Pair {
  match self {
    :started(bond) | :stopped(bond) => bond.pair
  }
}

pub fn Pair.precedes(self, other: Pair) -> Bool {
  @first < other.first or (@first == other.first and @second < other.second)
}

// With no more series than this, a pair's two positions fit in one Int.
pub const most_series = 1 << 31
pub type SeriesCount = Size where it <= most_series

// Events are also the changes that a tick makes to the list of bonds.
pub Event is splice.Change {
  Item = Bond

  fn inserted(self) -> Bond? {
    if self is :started(bond) { bond } else { none }
  }
}

// Claims are written in these terms. They don't call the code above, so that they can check it.

pub spec fn Pair.is_before(self, other: Pair) -> Bool {
  if @first == other.first { @second < other.second } else { @first < other.first }
}

// Whether a correlation reaches the cutoff in this direction.
pub spec fn Direction.has(self, correlation: F64, cutoff: F64) -> Bool {
  if self == :together { correlation >= cutoff } else { correlation <= -cutoff }
}

pub spec fn Bond.reaches(self, cutoff: F64) -> Bool {
  @direction.has(@correlation, cutoff) and @correlation.abs() <= 1.0
}
