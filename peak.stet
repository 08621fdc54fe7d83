// Finds the largest of many floats with vector code.

const lanes = 8

// The largest size of any of the values, or 0 if there are none. None may be NaN.
pub simd fn of(values: [F64]) -> F64 {
  var largest = [0.0; lanes]
  rows = values.size / lanes
  for row in 0..rows {
    for k in 0..lanes {
      largest[k] = larger(largest[k], values[row * lanes + k].abs())
    }
  }

  var peak = 0.0
  for size in largest { peak = larger(peak, size) }
  for value in values[rows * lanes..] { peak = larger(peak, value.abs()) }
  peak
}

// Unlike `max`, this needn't look for NaN, and so is one instruction.
pub inline fn larger(a: F64, b: F64) -> F64 {
  if a > b { a } else { b }
}

test "the peak is found wherever it is" {
  size = each(1, 7, 8, 9, 30)
  for at in 0..size {
    expect of(List.filled_by(size, k => if k == at { -3.0 } else { 2.0 })) == 3.0
  }
}
