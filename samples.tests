import math
import random
import ./checks/plain { length }

test "the largest sum fits an i32" {
  expect 2 * rows_per_sum * largest_sample * largest_sample <= Int(i32.max_value())
}

// The lanes are noises of many sizes, a spike, zeros, and the square waves whose sums are largest.
fn lane_values(lane: Int, size: Size, edit rng: random.Rng) -> List<F64> {
  List.filled_by(size, at => match lane {
    0 => 0.0
    1 => 1.0
    2 => -1.0
    3 => if at == 1 { 5.0 } else { 0.0001 }
    else => rng.normal().ldexp(lane - 10)
  })
}

test "a product is as near as the errors say, for just the lanes that were asked for" {
  rows = each(1, 64, 65, 150)
  owns = each(u16(0), 0b10, 0b1000_0000_0000_1100, 0b1_1111, 0xffff)
  var rng = random.new(rows), samples = Samples.new(), products = [[F32(0); lanes]; lanes]
  samples.reset(rows)
  values = List.filled_by(lanes, lane => lane_values(lane, 2 * rows, edit rng))
  errors =
    List.filled_by(lanes, lane => F64(samples.put(lane, values[lane][..2], values[lane][2..])))
  samples.add_products(samples, 0, rows / 2, owns, edit products)
  samples.add_products(samples, rows / 2, rows, owns, edit products)
  for a in 0..lanes {
    expect errors[a] <= 0.003 * length(values[a]) + 1e-11
    for b in 0..lanes {
      if (owns >> a) & 1 == 0 {
        expect products[a][b] == 0.0
        continue
      }

      margin = errors[a] * (length(values[b]) + errors[b]) + errors[b] * length(values[a])
      expect (F64(products[a][b]) - math.dot(values[a], values[b])).abs() <= margin
    }
  }
}
