// A second ceiling, for noisy series, whose frequency summaries all look alike.
//
// A glimpse is the first few components of a window's unit vector, with the length of the rest.
// Two unrelated noises usually differ enough in those few to rule the pair out.
import math

pub type Glimpse { components: List<F32>, rest: F32 }

// How many readings a glimpse needs. Unrelated noises use up the distance that the cutoff allows in
// a share of the window of 1 - cutoff, on average. This adds a margin, and fills whole vectors.
pub fn size_for(window: Size, cutoff: F64) -> Size {
  claim result <= window

  min((1.5 * (1.0 - cutoff) * F64(window) + 16.0).to_int_clamped(0, window).round_up(32), window)
}

pub fn Glimpse.of(take components: List<F32>) -> Glimpse {
  // This is more than rounding can take from a sum of this many products, and is added to a
  // ceiling.
  slack = 2.0 * F64(components.size + 16) * F64(F32.epsilon())
  covered = math.sum_of(components, component => F64(component) * F64(component))
  Glimpse { components, rest: F32((1.0 + slack - covered).sqrt()) }
}

// The most that the correlation of the two windows could be, in either direction.
pub simd fn Glimpse.ceiling(self, other: Glimpse) -> F64 {
  F64(math.dot(@components, other.components).abs() + @rest * other.rest)
}
