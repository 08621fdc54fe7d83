// Worked cases of handovers. The threshold is 0.9, and ticks count from 1.
import lockstep { Bond, Event, NoSuchSeries, Pair, Report, Watcher, WrongReadingCount }
import random
import ./helpers/run { Run }

const window = 4
const lost = lockstep.missing

fn Run.lengths(self) -> List<Int> { @watcher.bonds().map(bond => bond.ticks) }

fn Run.incomplete_ticks(self, series: Size) -> List<Int> {
  @ticks_where(report => report.incomplete.has(series))
}

test "a fresh start" {
  var run = Run.new(window)
  run.read([5.0, 5.0, 5.0, 5.0])
  var without = copy run
  run.hand_over(1)
  run.read([10.0, 20.0, 30.0, 40.0])
  expect run.ticks_where(report => report.constant == [1]) == [4]
  expect run.incomplete_ticks(1) == [1, 2, 3, 5, 6, 7]
  expect run.events == ["start at 8, length 1"] and run.correlation(8) == "1.000000"

  without.read([10.0, 20.0])
  expect without.events == ["start at 6, length 1"] and without.correlation(6) == "0.912871"
}

test "no false bond" {
  var run = Run.new(window)
  for readings in [[1.0, 5.0], [2.0, 6.0], [2.0, 7.0], [1.0, 8.0]] { run.tick(readings) }
  var without = copy run
  run.hand_over(0)
  run.hand_over(1)
  for readings in [[101.0, 55.0], [102.0, 56.0], [102.0, 57.0], [101.0, 58.0]] {
    run.tick(readings)
    without.tick(readings)
  }

  expect run.incomplete_ticks(each(0, 1)) == [1, 2, 3, 5, 6, 7]
  expect run.reports[7].constant == [] and run.events == []
  expect without.events == ["start at 5, length 1", "stop at 8, length 3"]
}

test "nothing is filled from the old series" {
  var run = Run.new(window, 1, 1, 0)
  run.read([5.0, 5.0, 5.0, 5.0])
  run.hand_over(1)
  run.read([lost, 6.0, 7.0, 8.0, 9.0])
  expect run.incomplete_ticks(1) == [1, 2, 3, 5, 6, 7, 8]
  expect run.reports.all(report => report.filled.is_empty())
  expect run.events == ["start at 9, length 1"]
}

test "late readings reach back only to the handover" {
  var run = Run.new(window, 1, 1, 2)
  run.read([5.0, 5.0, 5.0, lost])
  run.hand_over(1)
  expect run.watcher.give_late(1, 1, 4.0) fails :out_of_reach
  run.read([lost])
  expect run.watcher.give_late(1, 2, 4.0) fails :out_of_reach
  run.watcher.give_late(1, 1, 5.0)
  run.read([6.0, 7.0, 8.0])
  expect run.incomplete_ticks(1) == [1, 2, 3, 5, 6, 7]
  expect run.events == ["start at 8, length 1"] and run.correlation(8) == "1.000000"
}

test "a late reading goes with the old series" {
  var run = Run.new(window, 1, 1, 2)
  run.read([5.0, 5.0, 5.0, lost])
  run.watcher.give_late(1, 1, 4.0)
  run.hand_over(1)
  run.read([lost, 6.0, 7.0, 8.0, 9.0])
  expect run.incomplete_ticks(1) == [1, 2, 3, 5, 6, 7, 8]
  expect run.events == ["start at 9, length 1"]
}

test "the others go on" {
  var run = Run.new(window, count: 3)
  for tick in 1..=5 { run.tick([F64(tick), F64(tick), 5.0]) }
  run.hand_over(2)
  expect run.lengths() == [2]
  for tick in 6..=9 { run.tick([F64(tick), F64(tick), 5.0]) }
  expect run.incomplete_ticks(2) == [1, 2, 3, 6, 7, 8]
  expect run.ticks_where(report => report.constant == [2]) == [4, 5, 9]
  expect run.events == ["start at 4, length 1"] and run.lengths() == [6]
}

test "again and again" {
  var run = Run.new(window)
  run.hand_over(1)
  run.read([1.0, 2.0])
  run.hand_over(1)
  run.hand_over(1)
  run.read([3.0, 4.0])
  run.hand_over(1)
  expect run.watcher.tick([5.0, 5.0, 5.0]) fails WrongReadingCount { expected: 2, given: 3 }
  run.read([5.0, 6.0, 7.0, 8.0])
  expect run.incomplete_ticks(1) == [1, 2, 3, 4, 5, 6, 7]
  expect run.events == ["start at 8, length 1"]
}

test "refusals" {
  var run = Run.new(window)
  run.read([1.0, 2.0, 3.0])
  for series in [2, -1, Int.min_value(), Int.max_value()] {
    expect run.watcher.hand_over(series) fails NoSuchSeries(refusal) and refusal.series == series
  }

  run.read([4.0])
  expect run.events == ["start at 4, length 1"]
}

test "a bond stops at the handover, just once, and the new series' bond starts afresh" {
  var run = Run.new(window)
  run.read([1.0, 2.0, 3.0, 4.0, 5.0])
  run.hand_over(each(0, 1))
  expect run.watcher.bonds().is_empty()
  run.hand_over(each(0, 1))
  run.read([6.0, 7.0, 8.0, 9.0])
  expect run.events == ["start at 4, length 1", "stop after 5, length 2", "start at 9, length 1"]
}

fn bonded_fleet() -> Watcher {
  var watcher = Watcher.new(4, window: 4, threshold: 0.9)
  for tick in 1..=5 { _ = watcher.tick([F64(tick); 4]) }
  expect watcher.bonds().map(bond => bond.ticks) == [2; 6]
  watcher
}

fn stopped_pairs(events: [Event]) -> List<(Int, Int)> {
  events.map(event => {
    expect event is :stopped(bond) and bond.ticks == 2
    (Int(event.pair().first), Int(event.pair().second))
  })
}

test "part of a fleet, one position at a time or all at once" {
  var watcher = bonded_fleet()
  if each(false, true) {
    expect stopped_pairs(watcher.hand_over(2)) == [(0, 2), (1, 2), (2, 3)]
    expect stopped_pairs(watcher.hand_over(0)) == [(0, 1), (0, 3)]
  } else {
    expect stopped_pairs(watcher.hand_over_many([2, 0, 2]))
      == [(0, 1), (0, 2), (0, 3), (1, 2), (2, 3)]
  }

  left = Pair { first: 1, second: 3 }
  expect watcher.bonds().map(bond => bond.pair) == [left]
  expect watcher.tick([6.0; 4]) == Report { events: [], constant: [], incomplete: [0, 2] }
  expect watcher.bonds().map(bond => (bond.pair, bond.ticks)) == [(left, 3)]
}

test "an empty list hands nothing over, and nor does one with a position that doesn't exist" {
  var watcher = bonded_fleet()
  before = copy watcher.bonds()
  expect watcher.hand_over_many([]) == []
  for bad in [4, -1, Int.min_value(), Int.max_value()] {
    expect watcher.hand_over_many([2, bad, 5]) fails NoSuchSeries(refusal) and refusal.series == bad
  }

  expect watcher.bonds() == before
  expect watcher.tick([6.0; 4]) == Report { events: [], constant: [], incomplete: [] }
}

test "unrelated series that are replaced together get no bonds from their jump in level" {
  var watcher = Watcher.new(20, window: 360, threshold: 0.9), rng = random.new(1)
  var without = copy watcher, false_starts = 0
  for tick in 0..800 {
    if tick == 400 {
      for id in 0..20 { expect watcher.hand_over(id) == [] }
    }

    readings = List.filled_by(20, _ => rng.normal() + if tick < 400 { 0.0 } else { 100.0 })
    expect watcher.tick(readings).events == []
    false_starts += without.tick(readings).events.count(event => event is :started(_))
  }

  expect false_starts >= 190
}

// With 300 series there are surveys, whose timing a handover can change. A correlation may then be
// worked out afresh at another tick, and so differ in its last bits.
test "pairs without a handed-over position are as in a watcher that never hands over" {
  (count, tolerance) = each((30, 0.0), (300, 1e-12))
  var watcher = Watcher.new(count, window: 40, threshold: 0.9), rng = random.new(2)
  var without = copy watcher, loads = [0.0; 15]
  for tick in 0..200 {
    if tick % 3 == 0 { _ = watcher.hand_over(4 * rng.below(count / 4)) }
    for edit load in loads { load += rng.normal() }
    readings = List.filled_by(count, id => loads[id * 7 % 15] + 0.6 * rng.normal())
    _ = watcher.tick(readings)
    _ = without.tick(readings)
    (ours, theirs) = (untouched_bonds(watcher), untouched_bonds(without))
    expect ours.size == theirs.size and (tick < 40 or ours.size > 0)
    for at, bond in ours {
      expect Bond { ..bond, correlation: theirs[at].correlation } == theirs[at]
      expect (bond.correlation - theirs[at].correlation).abs() <= tolerance
    }
  }
}

fn untouched_bonds(watcher: Watcher) -> List<Bond> {
  watcher.bonds().filter(bond => bond.pair.first % 4 != 0 and bond.pair.second % 4 != 0)
}
