// Worked cases of lost and late readings. Each has two series and a threshold of 0.9, and its
// ticks count from 1.
import lockstep { Filled, Watcher, WrongReadingCount }
import ./helpers/run { Run }

const window = 5
const lost = lockstep.missing

// The ticks at which only series 1 is incomplete.
fn Run.incomplete_ticks(self) -> List<Int> { @ticks_where(report => report.incomplete == [1]) }

// The ticks at which anything is listed as filled, which has to be one reading of series 1.
fn Run.filled_ticks(self) -> List<Int> {
  for report in @reports {
    expect report.filled is [] | [Filled { series: 1, count: 1 }]
  }

  @ticks_where(report => not report.filled.is_empty())
}

const one_loss = [1.0, 2.0, 3.0, 4.0, 5.0, lost, 7.0, 8.0, 9.0, 10.0, 11.0]

test "one loss is bridged" {
  var run = Run.new(window, 1, 1)
  run.read(one_loss)
  expect run.events == ["start at 5, length 1"] and run.bonds[10]?.ticks == 7
  expect run.correlation(6) == "0.970143" and run.correlation(10) == "0.986394"
  expect run.filled_ticks() == [6, 7, 8, 9, 10]
}

test "with no limits set, one loss stops a bond for a whole window" {
  var run = Run { watcher: Watcher.new(2, window, 0.9) }
  run.read(one_loss)
  expect run.events == ["start at 5, length 1", "stop at 6, length 1", "start at 11, length 1"]
  expect run.filled_ticks() == []
}

test "a gap that's too long" {
  var run = Run.new(window, 1, 3)
  run.read([1.0, 2.0, 3.0, 4.0, 5.0, lost, lost, 8.0, 9.0, 10.0, 11.0, 12.0])
  expect run.events == ["start at 5, length 1", "stop at 7, length 2", "start at 12, length 1"]
  expect run.incomplete_ticks() == [7, 8, 9, 10, 11] and run.filled_ticks() == [6]
}

test "too many filled" {
  var run = Run.new(window, 1, 1)
  run.read([1.0, 2.0, 3.0, 4.0, 5.0, lost, 7.0, lost, 9.0, 10.0, 11.0])
  expect run.events == ["start at 5, length 1", "stop at 8, length 3", "start at 11, length 1"]
  expect run.incomplete_ticks() == [8, 9, 10] and run.filled_ticks() == [6, 7, 11]
  expect run.correlation(11) == "0.972272"
}

test "a fill isn't movement" {
  var run = Run.new(window, 1, 1)
  for reading in [3.0, lost, 7.0, 7.0, 7.0, 7.0] { run.tick([reading, reading]) }
  expect run.events == ["start at 5, length 1", "stop at 6, length 1"]
  expect run.reports[5].constant == [0, 1]
  expect run.reports[5].filled == [Filled { series: 0, count: 1 }, Filled { series: 1, count: 1 }]
}

test "nothing to fill with" {
  var run = Run.new(window, 1, 1)
  run.read([lost, 2.0, 3.0, 4.0, 5.0, 6.0])
  expect run.incomplete_ticks() == [5] and run.events == ["start at 6, length 1"]
}

test "a spike comes late" {
  var run = Run.new(window, 1, 1, 2)
  run.read([1.0, 2.0, 3.0, 4.0, 5.0])
  run.tick([20.0, lost])
  var without = copy run
  run.watcher.give_late(series: 1, ticks_back: 1, reading: 20.0)
  expect run.watcher.bonds().is_empty()
  run.read([7.0])
  expect run.events == ["start at 5, length 1", "stop at 6, length 1", "start at 7, length 1"]
  expect run.correlation(7) == "1.000000" and run.filled_ticks() == [6]

  without.read([7.0])
  expect without.correlation(7) is none
}

test "a late reading shortens a gap" {
  var run = Run.new(window, 1, 1, 2)
  run.read([1.0, 2.0, 3.0, 4.0, 5.0, lost, lost])
  run.watcher.give_late(1, 2, 6.0)
  run.read([8.0])
  expect run.events == ["start at 5, length 1", "stop at 7, length 2", "start at 8, length 1"]
  expect run.correlation(8) == "0.959403" and run.filled_ticks() == [6, 8]
}

test "a bond that holds before and after a late reading goes on" {
  var run = Run.new(window, 1, 1, 2)
  run.read(one_loss[..6])
  run.watcher.give_late(1, 1, 6.0)
  expect run.watcher.bonds().first() == run.bonds[5]
  run.read([7.0])
  expect run.events == ["start at 5, length 1"] and run.bonds[6]?.ticks == 3
  expect run.correlation(7) == "1.000000"
}

test "refusals, and lateness alone" {
  var run = Run.new(window, 0, 0, 2)
  run.read([1.0, 2.0, 3.0, 4.0, lost])
  expect run.watcher.give_late(2, 1, 5.0) fails :no_such_series
  expect run.watcher.give_late(1, each(0, 3), 5.0) fails :out_of_reach
  expect run.watcher.give_late(1, 1, F64.nan()) fails :missing
  expect run.watcher.give_late(1, 2, 5.0) fails :already_given
  run.watcher.give_late(1, 1, 5.0)
  expect run.watcher.give_late(1, 1, 9.0) fails :already_given
  expect run.watcher.tick([6.0, 6.0, 6.0]) fails WrongReadingCount { expected: 2, given: 3 }
  run.read([6.0])
  expect run.events == ["start at 6, length 1"] and run.correlation(6) == "1.000000"
}
