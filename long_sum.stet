// Adds up floats with an error that doesn't grow with how many there are.
//
// A plain sum rounds once for each term. Where terms repeat, those errors all lean the same way,
// and over a long window they'd outgrow the allowance at the threshold. So only short runs are
// added plainly, and what rounding takes from the sum of the runs goes in with the next one.
import math

// A long sum is off by about this many roundings at most.
pub const run_size = 1024

pub type LongSum { rounded: F64, lost: F64 = 0.0 }

pub fn LongSum.new(start: F64 = 0.0) -> LongSum { LongSum { rounded: start } }

// Adds a sum that has been rounded no more than `run_size` times.
pub inline fn LongSum.add(edit self, run: F64) {
  term = run + @lost
  sum = @rounded + term
  @lost = term - (sum - @rounded)
  @rounded = sum
}

pub fn LongSum.value(self) -> F64 { @rounded }

// The sum of a term for each of the values.
pub inline fn of(values: [F64], term: fn(F64) -> F64) -> F64 {
  var total = LongSum.new()
  for run in 0..values.size.ceil_div(run_size) {
    total.add(math.sum_of(values.chunk_up_to(run, run_size), term))
  }

  total.value()
}

test "each value is counted once" {
  size = each(0, 1, run_size - 1, run_size, run_size + 1, 3 * run_size + 5)
  expect of(List.filled_by(size, k => F64(k)), x => 2.0 * x) == F64(size * (size - 1))
}

test "runs that are too small to change the sum one at a time still count" {
  var total = LongSum.new()
  total.add(1.0)
  for _ in 0..4000 { total.add(F64.epsilon() / 4.0) }
  expect total.value() == 1.0 + 1000.0 * F64.epsilon()
}
