// Finds where a window has come to rest, so that the readings after that needn't be read.

// Readings that are this share of a window's length from a level may be taken as at it. Even a
// billion of them together are no more than a rounding error of that length.
pub const negligible = F64(1.0).ldexp(-68)

const run_size = 32

// From this index on, the readings are all negligibly near the last.
pub simd fn start_of(readings: [F64]) -> Size {
  require readings.size > 0

  claim result <= readings.size

  // A series that's dying away is furthest from its level at its oldest reading. A quarter of that
  // distance is less than the window's length, and can't overflow.
  level = readings[readings.size - 1]
  tolerance = negligible * (readings[0] / 4.0 - level / 4.0).abs()

  // Vector code passes over whole runs.
  var end = readings.size
  while end >= run_size {
    if readings[end - run_size..end].count(x => is_away(x, level, tolerance)) > 0 { break }
    end -= run_size
  }

  last = readings[..end].find_last_where(x => is_away(x, level, tolerance)) else return 0
  last + 1
}

inline fn is_away(reading: F64, level: F64, tolerance: F64) -> Bool {
  (reading - level).abs() > tolerance
}

test "a lull starts after the last reading that's more than negligibly away" {
  (start, level) = (each(1, 11, 12, 13, 44, 268, 299), each(0.0, -3.0))
  var readings = List.filled_by(300, at => level + F64(at % 2) * negligible / 8.0)
  (readings[0], readings[start - 1]) = (level + 1.0, level + if start == 1 { 1.0 } else { 1e-15 })
  expect start_of(readings) == start
}

test "the largest floats aren't taken for a lull" {
  most = F64.max_value()
  expect start_of([most, 0.0, most, -most, -most, -most, -most]) == 3
}
