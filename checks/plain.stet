// The textbook correlation and the spec's filled windows, which tests and scripts compare the
// package with. It uses none of the package's code. Means and lengths are added up exactly, so that
// they hold at any window.
import math

// Takes the mean off.
pub fn centered(readings: [F64]) -> List<F64> {
  mean = math.exact_sum(readings) / F64(readings.size)
  readings.map(x => x - mean)
}

pub fn length(vector: [F64]) -> F64 { math.exact_dot(vector, vector).sqrt() }

// Takes the mean off, and makes the length 1. The readings can be of any size, but have to vary.
pub fn normalized(readings: [F64]) -> List<F64> {
  (_, exponent) = (readings.map(x => x.abs()).max() else 0.0).frexp()
  first = readings[0].ldexp(-exponent)
  vector = centered(readings.map(x => x.ldexp(-exponent) - first))
  whole = length(vector)
  vector.map(x => x / whole)
}

pub fn pearson(a: [F64], b: [F64]) -> F64 { math.dot(normalized(a), normalized(b)) }

pub data Limits { longest_gap: Int = 0, most_filled: Int = 0, lateness: Int = 0 }

// A varying series has its filled window, normalized.
pub type Standing = incomplete | constant | varying(List<F64>)

// `readings` are all that a series has been given, with the late ones in their places.
pub fn standing_of(readings: [F64], window: Int, limits: Limits) -> Standing {
  if readings.size < window or lost_count(readings, window) > limits.most_filled {
    return :incomplete
  }

  recent = filled_window(readings, window, limits.longest_gap)
  if recent.any(x => not x.is_finite()) { return :incomplete }
  real = readings.last_items(window).filter(x => x.is_finite())
  if real.all(x => x == real[0]) { :constant } else { :varying(normalized(recent)) }
}

// Unless the series is incomplete, these have all been filled.
pub fn lost_count(readings: [F64], window: Int) -> Size {
  readings.last_items(window).count(x => not x.is_finite())
}

// The last `window` readings. Each missing one is filled with the last real one before it, if that
// came at most `longest_gap` ticks earlier.
fn filled_window(readings: [F64], window: Int, longest_gap: Int) -> List<F64> {
  start = max(readings.size - window, 0)
  List.filled_by(readings.size - start, at => {
    reach = readings[..start + at + 1].last_items(longest_gap + 1)
    reach.last_where(x => x.is_finite()) else F64.nan()
  })
}
