// Carries a correlation from one tick to the next with a few multiplications, whatever the window.
//
// When a window slides, the sum of a pair's centered products gains one term and loses one, and
// each term is a number from one series times a number from the other.

// What has happened to a series at a tick, and so what its step does to a correlation.
pub type State =
  // It's varying, and its sums have slid. Its correlations are carried.
  | ordinary
  // It's constant or incomplete. Its correlations become 0.
  | idle
  // It's varying, but its window doesn't follow on from one that was: it has just begun to vary, or
  // a late reading has changed it. Its correlations become NaN, and have to be found afresh.
  | broken
  // It has gone on varying, but rounding had worn its sums out, so they were made again. Its
  // correlations become NaN too, but what a survey saw of its readings is still right.
  | worn

// One series' numbers for one tick. `loss` is the length that its centered window has lost at the
// tick, over its length now. The readings that enter and leave are centered, and in units of that
// length.
//
// That's so of an ordinary step. The other states are kept in the same three floats, so that a NaN
// spoils a correlation with no test, even in vector code. Only this module tells them apart.
pub data Step { loss: F64, entering: F64, leaving: F64 }

pub const idle = Step { loss: -F64.infinity(), entering: 0.0, leaving: 0.0 }
pub const broken = Step { loss: F64.nan(), entering: F64.nan(), leaving: F64.nan() }
pub const worn = Step { loss: F64.nan(), entering: 0.0, leaving: 0.0 }

pub fn Step.state(self) -> State {
  if @is_idle() { return :idle }
  if not @spoils_correlations() { return :ordinary }
  if @entering == 0.0 { :worn } else { :broken }
}

// These two take one test each, as they're asked of every pair or series at every tick.
pub fn Step.is_idle(self) -> Bool { @loss < -F64.max_value() }

// Whether the step is either broken or worn.
pub fn Step.spoils_correlations(self) -> Bool { @loss.is_nan() }

// The length of the window before the tick, over its length now.
pub fn Step.shrink(self) -> F64 {
  if @is_idle() { 0.0 } else { 1.0 + @loss }
}

// This goes by losses, as a float near 1 has too few bits for what a long window loses in a tick.
// Only the last sum is as large as the correlation, and the losses bring their dither to it.
pub inline fn carry(correlation: F64, a: Step, b: Step) -> F64 {
  claim if a == idle or b == idle { result == 0.0 }

  if a.is_idle() or b.is_idle() { return 0.0 }
  loss = b.loss.mul_add(1.0 + a.loss, a.loss)
  correlation + correlation.mul_add(loss, a.entering.mul_add(b.entering, -a.leaving * b.leaving))
}

test "each state is told apart, and does its own thing to a correlation" {
  ordinary = Step { loss: -0.5, entering: 0.0, leaving: 0.0 }
  steps = [ordinary, idle, broken, worn]
  expect steps.map(one => one.state()) == [:ordinary, :idle, :broken, :worn]
  expect steps.map(one => one.spoils_correlations()) == [false, false, true, true]
  expect carry(1.0, ordinary, ordinary) == 0.25 and carry(1.0, each(ordinary, broken), idle) == 0.0
  expect carry(1.0, each(broken, worn), ordinary).is_nan()
}
