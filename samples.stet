// Rough copies of sixteen series' readings, side by side, from which vector code estimates many
// dot products at once.
import masks { Lane16 }

pub const lanes = 16

// A number for each lane.
pub type Floats = [F32; lanes]

// A number for each lane of one set of samples, and each lane of another.
pub type Table = [Floats; lanes]

// This many rows of products of the largest samples still fit an i32.
const largest_sample = 4000
const rows_per_sum = 67

// Two readings of the first lane, then two of the second, and so on, as one instruction multiplies
// and adds such twos.
type Row = [i16; 2 * lanes]

pub type Samples { rows: List<Row>, units: Floats }

pub fn rows_for(readings: Size) -> Size { readings.ceil_div(2) }

pub fn Samples.new(row_count: Size) -> Samples {
  Samples { rows: List.filled(row_count, [0; 2 * lanes]), units: [0.0; lanes] }
}

// Fills a lane with two values for each row. Returns the most that the vector of samples can be
// from the vector of values.
pub simd fn Samples.put(edit self, lane: Lane16, values: [F32]) -> F32 {
  require values.size == 2 * @rows.size

  var largest = F32.smallest_normal().sqrt()
  for value in values { largest = max(largest, value.abs()) }
  unit = largest / F32(largest_sample)
  per_unit = 1.0 / unit
  for at, edit row in @rows {
    row[2 * lane] = nearest_sample(values[2 * at] * per_unit)
    row[2 * lane + 1] = nearest_sample(values[2 * at + 1] * per_unit)
  }

  @units[lane] = unit

  // Each is off by half a unit. The rest stands for the floats' rounding, here and in the products.
  roundings = F32(@rows.size / rows_per_sum + 8)
  (0.5 * unit + 0.5 * roundings * F32.epsilon() * largest) * F32(values.size).sqrt()
}

inline fn nearest_sample(x: F32) -> i16 { i16(x.round_half_even().to_int() else panic("finite")) }

// Adds to `products[own][lane]` the dot product of our lane `own` and the other's `lane`, over rows
// `from..to`. That's done for each `own` whose bit is set in `owns`.
pub simd fn Samples.add_products(
  self,
  other: Samples,
  from: Size,
  to: Size,
  owns: u16,
  edit products: Table,
) {
  their_units = other.units
  for start in from..to by rows_per_sum {
    end = min(start + rows_per_sum, to)
    var left = u64(owns)
    while left != 0 {
      // Four lanes share each load. If there are fewer, the last is worked out again, and ignored.
      var picks: [Lane16; 4] = [0; 4], count = 0, pick: Lane16 = 0
      for k in 0..4 {
        if left != 0 {
          pick = masks.first_set_bit(left)
          left = masks.clear_first_set_bit(left)
          count += 1
        }

        picks[k] = pick
      }

      sums = sum_products(@rows[start..end], picks, other.rows[start..end])
      for k in 0..4 {
        unit = if k < count { @units[picks[k]] } else { 0.0 }
        var row = products[picks[k]]
        for lane in 0..lanes { row[lane] += F32(sums[k][lane]) * unit * their_units[lane] }
        products[picks[k]] = row
      }
    }
  }
}

inline fn sum_products(ours: [Row], picks: [Lane16; 4], theirs: [Row]) -> [[i32; lanes]; 4] {
  require ours.size == theirs.size

  var sums = [[i32(0); lanes]; 4]
  for at in 0..ours.size {
    for k in 0..4 {
      x = i32(ours[at][2 * picks[k]])
      y = i32(ours[at][2 * picks[k] + 1])
      for lane in 0..lanes {
        // These never wrap, by the choice of `rows_per_sum`, but a guard would keep them scalar.
        sums[k][lane] =
          sums[k][lane] +% (i32(theirs[at][2 * lane]) * x +% i32(theirs[at][2 * lane + 1]) * y)
      }
    }
  }

  sums
}
