// The textbook correlation, which tests and scripts compare the package with. It uses none of the
// package's code. Means and lengths are added up exactly, so that they hold at any window.
import math

// Takes the mean off.
pub fn centered(readings: [F64]) -> List<F64> {
  mean = math.exact_sum(readings) / F64(readings.size)
  readings.map(x => x - mean)
}

pub fn length(vector: [F64]) -> F64 { math.exact_dot(vector, vector).sqrt() }

// Takes the mean off, and makes the length 1. The readings can be of any size, but have to vary.
pub fn normalized(readings: [F64]) -> List<F64> {
  (_, exponent) = (readings.map(x => x.abs()).max() else 0.0).frexp()
  first = readings[0].ldexp(-exponent)
  vector = centered(readings.map(x => x.ldexp(-exponent) - first))
  whole = length(vector)
  vector.map(x => x / whole)
}

pub fn pearson(a: [F64], b: [F64]) -> F64 { math.dot(normalized(a), normalized(b)) }
