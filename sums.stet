// Sliding sums over a varying series' window, which know when rounding has worn them out.
import math

// Each update can be off by a rounding error of the sum of squares at that time, so a spike leaves
// its errors behind when it goes. Once those sums add up to this many times the window's present
// spread, the sums are worn. That keeps their relative error near 1e-12.
const wear_limit = 16_384.0

// Adding up a whole window has errors too, so fresh sums count as this many updates.
const fresh_wear = 1_024.0

// Sums also count as worn long before a product of two could overflow.
const largest_wear = 1e100

// Maps readings to numbers near 0. The scale keeps the squares of huge or tiny readings in range,
// and the origin keeps a large offset from drowning small movements. Neither changes a correlation.
pub data Frame { scale: F64, origin: F64 }

fn Frame.fit(readings: [F64]) -> Frame {
  var largest = 0.0
  for reading in readings { largest = max(largest, reading.abs()) }

  // Scaling by a power of two loses nothing. The limits keep the scale itself in range.
  (_, exponent) = largest.frexp()
  scale = F64(1.0).ldexp(-exponent.clamp(-1000, 1000))

  // The mean is found from a reading, so that it's accurate even if they differ only in a last bit.
  rough = Frame { scale, origin: readings[0] * scale }
  offset = math.sum_of(readings, reading => rough.place(reading)) / F64(readings.size)
  Frame { scale, origin: rough.origin + offset }
}

pub fn Frame.place(self, reading: F64) -> F64 { reading * @scale - @origin }

// The sums are of the window's readings, as `frame` places them.
pub type Sums { pub readonly frame: Frame, count: F64, total: F64, squares: F64, wear: F64 }

// The readings have to be finite, and not all equal.
pub fn Sums.of(readings: [F64]) -> Sums {
  require readings.size >= 2

  frame = Frame.fit(readings)
  total = math.sum_of(readings, reading => frame.place(reading))
  squares = math.sum_of(readings, reading => frame.place(reading) * frame.place(reading))
  Sums { frame, count: F64(readings.size), total, squares, wear: fresh_wear * squares }
}

// Replaces one slot's reading.
pub fn Sums.slide(edit self, leaving: F64, entering: F64) {
  before = @frame.place(leaving)
  after = @frame.place(entering)
  @total += after - before
  @squares += after * after - before * before
  @wear += @squares.abs()
}

// Worn sums have to be made again from the readings. Ones that have become NaN are worn too.
pub fn Sums.is_worn(self) -> Bool {
  not (@wear < largest_wear and @wear <= wear_limit * @spread())
}

pub fn Sums.mean(self) -> F64 { @total / @count }

// The sum of the squared distances from the mean.
pub fn Sums.spread(self) -> F64 { @squares - @total * @mean() }

// Some of the window's readings, as components of its unit vector.
pub fn Sums.normalize(self, readings: [F64]) -> List<F64> {
  mean = @mean()
  shrink = 1.0 / @spread().sqrt()
  readings.map(reading => (@frame.place(reading) - mean) * shrink)
}

// Pearson's correlation of two windows, whose readings are in the same order.
pub simd fn correlation(a: Sums, a_readings: [F64], b: Sums, b_readings: [F64]) -> F64 {
  require a_readings.size == b_readings.size

  products =
    math.sum_of_pairs(a_readings, b_readings, (x, y) => a.frame.place(x) * b.frame.place(y))

  // Rounding can take a perfect correlation just past 1.
  ((products - a.total * b.mean()) / (a.spread() * b.spread()).sqrt()).clamp(-1.0, 1.0)
}
