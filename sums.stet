// Sliding sums over a varying series' window, which know when rounding has worn them out.
import math
import ./long_sum { LongSum }
import ./lull { Lull }
import ./peak
import ./step { Step }
import ./streak { longest_window }

// Each update can put a correlation off by a rounding error of the sum of squares at that time, so
// a spike leaves its errors behind when it goes. Once those sums add up to this many times the
// window's present squared length, the sums are worn. That keeps the error near 1e-12, both in the
// sums and in a correlation that's carried by their steps.
const wear_limit = 16_384.0

// Adding up a whole window has errors too, so fresh sums count as this many updates.
const fresh_wear = F64(long_sum.run_size)

// A correlation can also take on one series' errors at a tick when the other's window is at its
// longest, as when it's cut back to 1, and they grow as that window shrinks. So the greatest
// squared length counts as this many updates, however short the window is, and they grow 8 times at
// most.
const peak_wear = 256.0

// Sums also count as worn long before a product of two could overflow.
const largest_wear = 1e100

// Maps readings to numbers near 0. The scale keeps the squares of huge or tiny readings in range,
// and the origin keeps a large offset from drowning small movements. Neither changes a correlation.
pub data Frame { scale: F64, origin: F64 }

// Scaling by a power of two loses nothing. The limits keep the scale itself in range.
fn scale_for(largest: F64) -> F64 {
  (_, exponent) = largest.frexp()
  F64(1.0).ldexp(-exponent.clamp(-1000, 1000))
}

// Puts the origin at the mean.
simd fn Frame.fit(readings: [F64]) -> Frame {
  require readings.size > 0

  scale = scale_for(peak.of(readings))

  // The mean is found from a reading, so that it's accurate even if they differ only in a last bit.
  rough = Frame { scale, origin: readings[0] * scale }
  offset = math.sum_of(readings, reading => rough.place(reading)) / F64(readings.size)
  Frame { scale, origin: rough.origin + offset }
}

// Puts the origin at a lull's level. The readings are those before the lull.
fn Frame.at(level: F64, readings: [F64]) -> Frame {
  scale = scale_for(max(peak.of(readings), level.abs()))

  // A series that has died away tends to stick at a subnormal, which would make `place` very slow.
  origin = level * scale
  Frame { scale, origin: if origin.abs() < 1e-100 { 0.0 } else { origin } }
}

pub inline fn Frame.place(self, reading: F64) -> F64 { reading.mul_add(@scale, -@origin) }

// The sums are of the window's readings, as `frame` places them. `length` is that of the window
// with its mean taken off. The readings in its `lull` are placed at 0, or negligibly near it.
pub type Sums {
  pub readonly frame: Frame,
  pub readonly mean: F64,
  pub readonly length: F64,
  pub readonly lull: Lull,
  total: LongSum,
  squares: LongSum,
  wear: F64,
}

// The readings have to be finite, and not all equal.
pub fn Sums.of(readings: [F64]) -> Sums {
  require 2 <= readings.size <= longest_window

  Sums.of_oldest(readings, window: readings.size)
}

// The same, from as many of a window's oldest readings as `lull.count_to_fetch` asks for.
pub simd fn Sums.of_oldest(oldest: [F64], window: Size) -> Sums {
  require 2 <= oldest.size <= window <= longest_window and lull.is_enough(oldest.size, window)

  found = Lull.find(oldest, window)
  before = oldest[..window - found.size]
  frame = if found.size > 0 { Frame.at(oldest[oldest.size - 1], before) } else { Frame.fit(before) }
  total = long_sum.of(before, reading => frame.place(reading))
  squares = long_sum.of(before, reading => frame.place(reading) * frame.place(reading))
  mean = total / F64(window)
  Sums {
    frame,
    mean,
    length: (squares - total * mean).sqrt(),
    lull: found,
    total: LongSum.new(total),
    squares: LongSum.new(squares),
    wear: fresh_wear * squares,
  }
}

// What a slide needs to know of the window's size and the tick, which is worked out once for all
// series. `wear` is how many updates the slide counts as.
pub type Weights { mean: F64, step: F64, wear: F64, dither: F64 }

// Over a long window, a slide counts as less than an update, or else the sums would be made again
// many times a window. They keep what rounding takes from them. A correlation has no room for that,
// so it's dithered, and a window's slides then round it by about the root of their number.
pub fn Weights.of(window: Size, dither: F64) -> Weights {
  size = F64(window)
  wear = min(max(fresh_wear, size.sqrt()) / size, 1.0)
  Weights {
    mean: 1.0 / size,
    step: (size / F64(window - 1)).sqrt(),
    wear,
    dither: if wear < 1.0 { dither } else { 0.0 },
  }
}

// Replaces one reading. The step means nothing if that leaves the sums worn.
pub inline fn Sums.slide(edit self, leaving: F64, entering: F64, weights: Weights) -> Step {
  before = @frame.place(leaving)
  after = @frame.place(entering)
  (mean_before, length_before) = (@mean, @length)
  @total.add(after - before)
  @squares.add(after * after - before * before)
  (total, squares) = (@total.value(), @squares.value())
  @mean = total * weights.mean
  squared_length = squares - total * @mean
  @wear = peak.larger(peak_wear * squared_length, @wear + weights.wear * squares.abs())
  @length = squared_length.sqrt()
  @lull.slide(after, length_before)
  per_length = 1.0 / @length
  Step {
    loss: (length_before - @length) * per_length + weights.dither,
    entering: (after - @mean) * (weights.step * per_length),
    leaving: (before - mean_before) * (weights.step * per_length),
  }
}

// Worn sums have to be made again from the readings. Ones that have become NaN are worn too.
pub fn Sums.is_worn(self) -> Bool {
  not (@wear < largest_wear and @wear <= wear_limit * @length * @length)
}

pub fn Sums.length_over(self, whole: Sums) -> F64 {
  @length / whole.length * (whole.frame.scale / @frame.scale)
}

// Turns readings into components of the unit vector.
pub simd fn Sums.normalize(self, edit readings: [F64]) {
  shrink = 1.0 / @length
  for edit reading in readings { reading = (@frame.place(reading) - @mean) * shrink }
}

// Pearson's correlation of two windows, given the sum of the products of their placed readings.
pub fn correlation(a: Sums, b: Sums, products: F64) -> F64 {
  claim result.is_nan() or result.abs() <= 1.0

  // Rounding can take a perfect correlation just past 1.
  ((products - a.total.value() * b.mean) / (a.length * b.length)).clamp(-1.0, 1.0)
}
