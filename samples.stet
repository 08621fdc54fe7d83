// Rough copies of sixteen series' readings, side by side, from which vector code estimates many
// dot products at once.
import masks { Lane16 }
import ./peak

pub const lanes = 16

// A number for each lane.
pub type Floats = [F32; lanes]

// A number for each lane of one set of samples, and each lane of another.
pub type Table = [Floats; lanes]

// This many rows of products of the largest samples still fit an i32.
const largest_sample = 4000
const rows_per_sum = 67

type Sample = i16 where -largest_sample <= it <= largest_sample

// Two readings of the first lane, then two of the second, and so on, as one instruction multiplies
// and adds such twos.
type Row = [Sample; 2 * lanes]

pub type Samples { rows: List<Row>, units: Floats }

pub fn rows_for(readings: Size) -> Size { readings.ceil_div(2) }

// Has no rows, until it's given some by `reset`.
pub fn Samples.new() -> Samples { Samples { rows: [], units: [0.0; lanes] } }

pub fn Samples.row_count(self) -> Size { @rows.size }

pub fn Samples.is_empty(self) -> Bool { @rows.is_empty() }

// Makes it this many rows of zeros, in the room that it has if that's enough.
pub fn Samples.reset(edit self, row_count: Size) {
  claim @row_count() == row_count

  @rows.clear()
  @rows.reserve_exact(row_count)
  @rows.grow_to(row_count, [0; 2 * lanes])
  @units = [0.0; lanes]
}

// Fills a lane with two runs of values, each of which begins a row. Returns the most that the
// vector of samples can be from the vector of values.
pub simd fn Samples.put(edit self, lane: Lane16, first: [F64], second: [F64]) -> F32 {
  require rows_for(first.size) + rows_for(second.size) <= @row_count()

  claim @row_count() == (old self).row_count()

  largest = max(max(peak.of(first), peak.of(second)), 1e-9)
  unit = F32(largest / F64(largest_sample))
  @units[lane] = unit
  split = rows_for(first.size)
  fill(edit @rows[..split], lane, first, 1.0 / F64(unit))
  fill(edit @rows[split..split + rows_for(second.size)], lane, second, 1.0 / F64(unit))

  // Each is off by half a unit, and a little more for the floats' rounding.
  (0.5 * unit + @rounding() * F32(largest)) * F32(2 * @rows.size).sqrt()
}

// The most that adding up all the rows' products can round a total by, as a share of its size.
pub fn Samples.rounding(self) -> F32 { 0.5 * F32(@rows.size / rows_per_sum + 16) * F32.epsilon() }

inline fn fill(edit rows: [Row], lane: Lane16, values: [F64], per_unit: F64) {
  require rows.size == rows_for(values.size)

  // Vector code rounds eight rows' worth at a time.
  whole = values.size / 16
  for at in 0..whole {
    var rounded: [Sample; 16] = [0; 16]
    for k in 0..16 { rounded[k] = nearest_sample(values[16 * at + k] * per_unit) }
    for k in 0..8 {
      rows[8 * at + k][2 * lane] = rounded[2 * k]
      rows[8 * at + k][2 * lane + 1] = rounded[2 * k + 1]
    }
  }

  for at in 16 * whole..values.size {
    rows[at / 2][2 * lane + at % 2] = nearest_sample(values[at] * per_unit)
  }
}

// The number is in range already, and giving the range lets vector code convert it.
inline fn nearest_sample(x: F64) -> Sample {
  i16(F32(x).round_half_even().to_int_clamped(-largest_sample, largest_sample))
}

// Adds to `products[own][lane]` the dot product of our lane `own` and the other's `lane`, over rows
// `from..to`. That's done for each `own` whose bit is set in `owns`.
pub simd fn Samples.add_products(
  self,
  other: Samples,
  from: Size,
  to: Size,
  owns: u16,
  edit products: Table,
) {
  require to <= @row_count() and to <= other.row_count()

  their_units = other.units
  for start in from..to by rows_per_sum {
    end = min(start + rows_per_sum, to)
    var left = u64(owns)
    while left != 0 {
      // Four lanes share each load. If there are fewer, the last is worked out again, and ignored.
      var picks: [Lane16; 4] = [0; 4], count = 0, pick: Lane16 = 0
      for k in 0..4 {
        if left != 0 {
          pick = masks.first_set_bit(left)
          left = masks.clear_first_set_bit(left)
          count += 1
        }

        picks[k] = pick
      }

      sums = sum_products(@rows[start..end], picks, other.rows[start..end])
      for k in 0..4 {
        unit = if k < count { @units[picks[k]] } else { 0.0 }
        var row = products[picks[k]]
        for lane in 0..lanes { row[lane] += F32(sums[k][lane]) * unit * their_units[lane] }
        products[picks[k]] = row
      }
    }
  }
}

inline fn sum_products(ours: [Row], picks: [Lane16; 4], theirs: [Row]) -> [[i32; lanes]; 4] {
  require ours.size == theirs.size and ours.size <= rows_per_sum

  var sums = [[i32(0); lanes]; 4]
  for at in 0..ours.size {
    invariant every j in 0..4 {
      every i in 0..lanes { is_sum_of(sums[j][i], at) }
    }

    for k in 0..4 {
      invariant every j in 0..4 {
        every i in 0..lanes { is_sum_of(sums[j][i], at + Int(j < k)) }
      }

      x = i32(ours[at][2 * picks[k]])
      y = i32(ours[at][2 * picks[k] + 1])
      for lane in 0..lanes {
        invariant every j in 0..4 {
          every i in 0..lanes {
            is_sum_of(sums[j][i], at + Int(j < k or (j == k and i < lane)))
          }
        }

        products = i32(theirs[at][2 * lane]) * x + i32(theirs[at][2 * lane + 1]) * y
        sums[k][lane] = add_in_range(sums[k][lane], products)
      }
    }
  }

  sums
}

// A guard here would keep the sums scalar, so each caller proves that this doesn't wrap.
inline fn add_in_range(a: i32, b: i32) -> i32 {
  proved require Int(i32.min_value()) <= a + b <= Int(i32.max_value())

  claim result == a + b

  a +% b
}

// Whether a sum is small enough to be of this many rows' products.
spec fn is_sum_of(sum: Int, rows: Int) -> Bool {
  most = rows * (2 * largest_sample * largest_sample)
  -most <= sum <= most
}
