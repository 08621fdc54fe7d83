// A *lull* is a window's latest readings, where they've come to rest at a *level*: each is at that
// level, or a negligible distance from it. A series that's dying away is in one for most of its
// window, and wears its sums out every few ticks, so it pays never to read a lull.
//
// A lull's level is the origin of the window's sums (sums.stet). Its readings then count as 0, and
// add nothing to any sum or product. These are all the places where that's used, in order:
// 1. `count_to_fetch` says how much of a window is needed to make its sums afresh.
// 2. `Lull.find` finds the lull in that, and the sums are of the readings before it.
// 3. `Lull.slide` keeps it up as the sums slide.
// 4. `count_before` says how much of two windows a full comparison has to read.
import ./streak { Window, longest_window }

// Readings that are this share of a window's length from a level may be taken as at it. Even a
// billion of them together are no more than a rounding error of that length.
const negligible = F64(1.0).ldexp(-68)

// `length` is that of the window with its mean taken off, or anything less.
inline fn is_negligible(distance: F64, length: F64) -> Bool {
  distance.abs() <= negligible * length
}

// An origin has to be near the window's mean, or the sums would lose accuracy. A level is near
// enough if most of the window is at it, so a fresh lull counts only then.
fn is_most(count: Int, window: Size) -> Bool { count > window / 2 }

// `size` counts the readings in the lull, and is 0 if there's none.
pub type Lull { pub readonly size: Size }

// How many of a window's oldest readings `Lull.find` needs, if its latest `equal` are equal. The
// first of those gives the level, and the others only repeat it.
pub fn count_to_fetch(window: Window, equal: Size) -> Size {
  claim 2 <= result <= window and is_enough(result, window)

  // A window that's all equal has no sums, so it's ruled out only for the claim's sake.
  repeats = equal - 1
  if equal < window and is_most(repeats, window) { window - repeats } else { window }
}

// Repeats may be left unfetched only if they're most of the window by themselves. Otherwise there
// might be no lull that counts, and the sums would need them.
pub fn is_enough(fetched: Size, window: Size) -> Bool {
  fetched == window or is_most(window - fetched, window)
}

// Finds a window's lull from its oldest readings, of which the others repeat the last. That one is
// the level.
pub fn Lull.find(oldest: [F64], window: Size) -> Lull {
  require 0 < oldest.size <= window and is_enough(oldest.size, window)

  // Each reading that wasn't fetched is in the lull.
  claim window - oldest.size <= result.size <= window

  size = window - start_of(oldest)
  Lull { size: if is_most(size, window) { size } else { 0 } }
}

// Takes in a window's next reading, which is `distance` from the origin. A lull that begins here
// can be of any size, since the origin has been chosen already.
pub inline fn Lull.slide(edit self, distance: F64, length: F64) {
  @size = if is_negligible(distance, length) { min(@size + 1, longest_window) } else { 0 }
}

// How many of two windows' oldest readings come before either's lull. Their other products are 0.
pub fn count_before(ours: Lull, theirs: Lull, window: Size) -> Int {
  window - max(ours.size, theirs.size)
}

const run_size = 32

// From this index on, the readings are all negligibly near the last.
simd fn start_of(readings: [F64]) -> Size {
  require readings.size > 0

  claim result <= readings.size

  // The window's length isn't known yet. But a series that's dying away is furthest from its level
  // at its oldest reading. A quarter of that distance is less than the length, and can't overflow.
  level = readings[readings.size - 1]
  length = (readings[0] / 4.0 - level / 4.0).abs()

  // Vector code passes over whole runs.
  var end = readings.size
  while end >= run_size {
    if readings[end - run_size..end].count(x => not is_negligible(x - level, length)) > 0 { break }
    end -= run_size
  }

  last = readings[..end].find_last_where(x => not is_negligible(x - level, length)) else return 0
  last + 1
}

test "a lull starts after the last reading that's more than negligibly away" {
  (start, level) = (each(1, 11, 12, 13, 44, 268, 299), each(0.0, -3.0))
  var readings = List.filled_by(300, at => level + F64(at % 2) * negligible / 8.0)
  (readings[0], readings[start - 1]) = (level + 1.0, level + if start == 1 { 1.0 } else { 1e-15 })
  expect start_of(readings) == start
}

test "the largest floats aren't taken for a lull" {
  most = F64.max_value()
  expect start_of([most, 0.0, most, -most, -most, -most, -most]) == 3
}

test "what's fetched gives the same lull as the whole window" {
  window = each(2..=9)
  equal = each(1..window)
  readings = List.filled_by(window, at => F64(max(window - equal - at, 0)))
  expected = if 2 * equal > window { equal } else { 0 }
  expect Lull.find(readings, window).size == expected
  expect Lull.find(readings[..count_to_fetch(window, equal)], window).size == expected
}
