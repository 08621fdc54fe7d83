// A little noise that keeps the rounding errors of a running total from adding up.
//
// A total that gets much the same term at each tick is rounded the same way each time, so its error
// grows with the number of ticks. With noise in the terms it's rounded either way by chance, and
// the error grows only with the root of that number. Each tick takes the last one's noise back out,
// so the noise itself doesn't add up.

// The noise spans at least sixteen of the gaps between floats near 1.
const span = 16.0 * F64.epsilon()

pub type Dither { state: u64 = 0, noise: F64 = 0.0 }

pub fn Dither.new() -> Dither { Dither {} }

// Returns what to add at this tick, as a share of the total.
pub fn Dither.next(edit self) -> F64 {
  @state = @state *% 6_364_136_223_846_793_005 +% 1_442_695_040_888_963_407
  before = @noise
  @noise = span * (F64(@state >> 32) / F64(1 << 32) - 0.5)
  @noise - before
}

test "terms that are too small to change a total one at a time still count" {
  (start, term) = (each(0.3, 0.75, 1.0), each(-0.1, 0.01, 0.2) * F64.epsilon())
  var dither = Dither.new(), total = start
  for _ in 0..1_000_000 { total += term + total * dither.next() }
  expect (total - (start + 1e6 * term)).abs() < 1000.0 * F64.epsilon()
}
