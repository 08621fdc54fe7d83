// Carries a correlation from one tick to the next with a few multiplications, whatever the window.
//
// When a window slides, the sum of a pair's centered products gains one term and loses one, and
// each term is a number from one series times a number from the other.

// One series' numbers for one tick. `shrink` is the length of its centered window before the tick,
// over its length now. The readings that enter and leave are centered, and in units of that length.
pub data Step { shrink: F64, entering: F64, leaving: F64 }

// The step of a varying series whose correlations can't be carried over this tick. It turns them to
// NaN.
pub const broken = Step { shrink: F64.nan(), entering: F64.nan(), leaving: F64.nan() }

// The step of a series that isn't varying. It turns correlations to 0.
pub const idle = Step { shrink: 0.0, entering: 0.0, leaving: 0.0 }

pub fn Step.is_broken(self) -> Bool { @shrink.is_nan() }

pub fn Step.is_idle(self) -> Bool { @shrink == 0.0 }

pub inline fn carry(correlation: F64, a: Step, b: Step) -> F64 {
  claim if a == idle or b == idle { result == 0.0 or result.is_nan() }

  correlation * (a.shrink * b.shrink) + (a.entering * b.entering - a.leaving * b.leaving)
}
