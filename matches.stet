// What the search finds at a tick, and gives to the ledger.
import ./bond { Bond, Direction, Pair }

// The least size that a bond's correlation can have.
pub type Cutoff = F64 where 0.0 < it <= 1.0

// A pair whose correlation reaches the cutoff at one tick, in either direction.
pub data Match { pair: Pair, correlation: F64 }

pub fn Match.direction(self) -> Direction {
  if @correlation > 0.0 { :together } else { :opposed }
}

pub fn Match.first_bond(self) -> Bond {
  Bond { pair: @pair, direction: @direction(), correlation: @correlation, ticks: 1 }
}

pub spec fn Match.reaches(self, cutoff: F64) -> Bool { cutoff <= @correlation.abs() <= 1.0 }
