import ./tests/helpers/audit { enough_for_surveys }

fn bond(first: Size, second: Size, direction: Direction, ticks: Int) -> (Pair, Direction, Int) {
  (Pair { first, second }, direction, ticks)
}

fn outline(bonds: [Bond]) -> List<(Pair, Direction, Int)> {
  bonds.map(found => (found.pair, found.direction, found.ticks))
}

test "bonds start, last and stop" {
  var watcher = Watcher.new(3, window: 3, threshold: 0.9)
  expect watcher.tick([1.0, 10.0, 5.0])
    == Report { events: [], constant: [], incomplete: [0, 1, 2] }
  expect watcher.tick([2.0, 20.0, 4.0]).events == []
  expect watcher.tick([3.0, 30.0, 3.0]).events == watcher.bonds().map(found => Event.started(found))
  expect outline(watcher.bonds())
    == [bond(0, 1, :together, 1), bond(0, 2, :opposed, 1), bond(1, 2, :opposed, 1)]

  expect watcher.tick([4.0, 40.0, 2.0]).events == []
  expect watcher.tick([5.0, 30.0, 1.0]).events is [:stopped(a), :stopped(b)]
    and outline([a, b]) == [bond(0, 1, :together, 2), bond(1, 2, :opposed, 2)]
  expect outline(watcher.bonds()) == [bond(0, 2, :opposed, 3)]
}

test "a series that goes flat or misses a reading is listed, and loses its bonds" {
  var watcher = Watcher.new(3, window: 2, threshold: 0.9)
  _ = watcher.tick([1.0, 1.0, 1.0])
  expect watcher.tick([2.0, 2.0, 2.0]).events.size == 3
  report = watcher.tick([3.0, 2.0, missing])
  expect report.constant == [1] and report.incomplete == [2]
  expect report.events is [:stopped(_), :stopped(_), :stopped(_)]
  expect watcher.bonds().is_empty()
}

test "a scaled copy stays bonded at a threshold of 1" {
  // With this many more series there are surveys, even though those never get a reading.
  unused = List.filled(each(0, enough_for_surveys), missing)
  var watcher = Watcher.new(3 + unused.size, window: 20, threshold: 1.0)
  for tick in 0..500 {
    x = F64(tick * tick % 37) / 7.0
    _ = watcher.tick([x, 1.8 * x + 32.0, -x] + unused)
  }

  expect outline(watcher.bonds())
    == [bond(0, 1, :together, 481), bond(0, 2, :opposed, 481), bond(1, 2, :opposed, 481)]
}

test "the least threshold bonds any varying pair that's correlated at all, and no other" {
  var watcher = Watcher.new(4, window: 3, threshold: 5e-324)
  for readings in [[1.0, 1.0, 5.0, 1.0], [2.0, 9.0, 5.0, missing], [3.0, 0.0, 5.0, 3.0]] {
    _ = watcher.tick(readings)
  }

  expect outline(watcher.bonds()) == [bond(0, 1, :opposed, 1)]
}

test "settings that make no sense are refused" {
  expect Watcher.new(-1, 10, 0.9) fails :negative_series_count
  expect Watcher.new(5, each(-1, 0, 1), 0.9) fails :window_too_short
  expect Watcher.new(5, 10, each(0.0, -0.9, 1.01, F64.nan())) fails :threshold_out_of_range
}

test "a limit has to be from 0 to the window less 2" {
  bad = each(-1, 4, Int.min_value(), Int.max_value())
  expect Watcher.new(2, 5, 0.9, longest_gap: bad) fails :longest_gap_out_of_range
  expect Watcher.new(2, 5, 0.9, most_filled: bad) fails :most_filled_out_of_range
  expect Watcher.new(2, 5, 0.9, lateness: bad) fails :lateness_out_of_range
  expect Watcher.new(2, 5, 0.9, longest_gap: 3, most_filled: 3, lateness: 3).bonds().is_empty()
}

test "of several bad settings, the first is refused" {
  expect Watcher.new(-1, 1, 0.0, 9, 9, 9) fails :negative_series_count
  expect Watcher.new(2, 1, 0.0, 9, 9, 9) fails :window_too_short
  expect Watcher.new(2, 5, 0.0, 9, 9, 9) fails :threshold_out_of_range
  expect Watcher.new(2, 5, 0.9, 4, 4, 4) fails :longest_gap_out_of_range
  expect Watcher.new(2, 5, 0.9, 3, 4, 4) fails :most_filled_out_of_range
  expect Watcher.new(2, 5, 0.9, 3, 3, 4) fails :lateness_out_of_range
}

test "a refusal says what was wrong" {
  var watcher = Watcher.new(2, 5, 0.9), said = List<Text>()
  _ = watcher.tick([1.0, 2.0, 3.0]) catch refusal { said.push("{refusal}") }
  _ = watcher.hand_over_many([1, 7, -1]) catch refusal { said.push("{refusal}") }
  watcher.give_late(2, 1, 1.0) catch refusal { said.push("{refusal}") }
  _ = Watcher.new(2, 1, 0.9) catch refusal { said.push("{refusal}") }
  expect said == [
    "a tick needs one reading for each of 2 series, but has 3",
    "there's no series 7",
    "there's no such series",
    "the window has to be at least 2 ticks",
  ]
}

test "a late reading is refused for the first reason that applies" {
  var watcher = Watcher.new(1, 5, 0.9, lateness: 3)
  expect watcher.give_late(0, 1, 1.0) fails :out_of_reach
  _ = watcher.tick([1.0])
  expect watcher.give_late(each(-1, 1, Int.min_value()), 0, missing) fails :no_such_series
  expect watcher.give_late(
    0,
    each(0, 2, Int.min_value(), Int.max_value()),
    missing,
  ) fails :out_of_reach
  expect watcher.give_late(0, 1, each(missing, F64.infinity())) fails :missing
  expect watcher.give_late(0, 1, 1.0) fails :already_given
}

test "with no lateness, every late reading is refused" {
  var watcher = Watcher.new(1, 5, 0.9, longest_gap: each(0, 1))
  _ = watcher.tick([missing])
  expect watcher.give_late(1, 1, 1.0) fails :no_such_series
  expect watcher.give_late(0, 1, 1.0) fails :out_of_reach
}

test "a size that's too large to count with is refused, and doesn't panic" {
  size = each((1 << 31) + 1, 1 << 60, Int.max_value())
  expect Watcher.new(size, 10, 0.9) fails :too_many_series
  expect Watcher.new(2, size, 0.9) fails :window_too_long
  expect Watcher.new(0, 1 << 31, 0.9).bonds().is_empty()
}

test "a tick with the wrong number of readings is refused, and doesn't count" {
  var watcher = Watcher.new(2, window: 2, threshold: 0.9)
  expect watcher.tick([1.0]) fails WrongReadingCount { expected: 2, given: 1 }
  expect watcher.tick([1.0, 2.0, 3.0]) fails WrongReadingCount { expected: 2, given: 3 }
  expect watcher.tick([1.0, 2.0]).incomplete == [0, 1]
}

test "fewer than two series have no bonds" {
  count = each(0, 1)
  var watcher = Watcher.new(count, window: 2, threshold: 0.5)
  for tick in 0..4 {
    expect watcher.tick(List.filled(count, F64(tick))).events == []
  }
}
