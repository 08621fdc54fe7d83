// Carries a correlation from one tick to the next with a few multiplications, whatever the window.
//
// When a window slides, the sum of a pair's centered products gains one term and loses one, and
// each term is a number from one series times a number from the other.

// One series' numbers for one tick. `loss` is the length that its centered window has lost at the
// tick, over its length now. The readings that enter and leave are centered, and in units of that
// length.
pub data Step { loss: F64, entering: F64, leaving: F64 }

// The step of a varying series whose correlations can't be carried over this tick. It turns them to
// NaN.
pub const broken = Step { loss: F64.nan(), entering: F64.nan(), leaving: F64.nan() }

// The broken step of a series that was varying already, and has just had its sums made again.
pub const worn = Step { loss: F64.nan(), entering: 0.0, leaving: 0.0 }

// The step of a series that isn't varying. It turns correlations to 0.
pub const idle = Step { loss: -F64.infinity(), entering: 0.0, leaving: 0.0 }

pub fn Step.is_broken(self) -> Bool { @loss.is_nan() }

pub fn Step.is_worn(self) -> Bool { @is_broken() and @entering == 0.0 }

// This takes one test, as it's asked for every pair at every tick.
pub fn Step.is_idle(self) -> Bool { @loss < -F64.max_value() }

// The length of the window before the tick, over its length now.
pub fn Step.shrink(self) -> F64 {
  if @is_idle() { 0.0 } else { 1.0 + @loss }
}

// This goes by losses, as a float near 1 has too few bits for what a long window loses in a tick.
// Only the last sum is as large as the correlation, and the losses bring their dither to it.
pub inline fn carry(correlation: F64, a: Step, b: Step) -> F64 {
  claim if a == idle or b == idle { result == 0.0 }

  if a.is_idle() or b.is_idle() { return 0.0 }
  loss = b.loss.mul_add(1.0 + a.loss, a.loss)
  correlation + correlation.mul_add(loss, a.entering.mul_add(b.entering, -a.leaving * b.leaving))
}
