// Stands between the readings as they're given and the windows, which get them filled.
part proofs/intake

import ./backlog { Backlog, BadLateReading }
import ./filler { Filler }
import ./series { Windows }
import ./streak { Status, Streak }

// How far a watcher may go to make up for readings that didn't come on time.
pub data Limits { longest_gap: Size, most_filled: Size, lateness: Size }

// A series, and how many readings in its window are filled.
pub data Filled { series: Size, count: Size }

// The fillers are as of the latest tick, and only the backlogs have the late readings given since.
// With no lateness there are no backlogs. If nothing can be filled either there are no fillers, and
// the readings go straight to the windows.
pub type Intake { pub readonly limits: Limits, fillers: List<Filler>, backlogs: List<Backlog> }
  claim every method { @limits == old @limits }

pub fn Intake.new(windows: Windows, limits: Limits) -> Intake {
  proved require windows.is_revisable == (limits.lateness > 0) and limits.lateness <= windows.size
  proved require every id, one in windows.series {
    one.streak.readings.is_empty() and windows.statuses[id] == :incomplete
  }

  claim result.limits == limits and result.feeds(windows)
  claim every id in 0..windows.series.size { result.given(windows, id).is_empty() }

  Limits { longest_gap, lateness, .. } = limits
  (count, window) = (windows.series.size, windows.size)
  Intake {
    limits,
    fillers: List.filled(
      if limits.need_fillers() { count } else { 0 },
      Filler.new(window, longest_gap),
    ),
    backlogs: List.filled(
      if lateness == 0 { 0 } else { count },
      Backlog.new(window, longest_gap, lateness),
    ),
  }
}

fn Limits.need_fillers(self) -> Bool { @longest_gap > 0 or @lateness > 0 }

// Keeps a late reading for the next tick.
pub fn Intake.add_late(edit self, windows: Windows, id: Size, ticks_back: Int, reading: F64)
    fails BadLateReading {
  proved require @feeds(windows) and id < windows.series.size

  spec before = (old self).given(windows, id)

  claim @feeds(windows)
  claim if not (1 <= ticks_back <= min(@limits.lateness, before.size)) {
    fails :out_of_reach
  } else if not reading.is_finite() {
    fails :missing
  } else if before[before.size - ticks_back].is_finite() {
    fails :already_given
  } else {
    succeeds
      and identical(@given(windows, id), before.with_item_at(before.size - ticks_back, reading))
  }

  claim if fails { identical(self, old self) }
  claim every other in 0..windows.series.size {
    identical(@counted(windows, other), (old self).counted(windows, other))
      and (other == id or identical(@given(windows, other), (old self).given(windows, other)))
  }

  if @limits.lateness == 0 { fail :out_of_reach }
  @backlogs[id].add_late(ticks_back, reading)
}

// Forgets some series, with their fills and late readings, and puts new ones in their places.
pub fn Intake.restart_all(edit self, edit windows: Windows, ids: [Int]) {
  proved require @feeds(windows) and every id in ids { 0 <= id < windows.series.size }

  claim windows.size == old windows.size and windows.series.size == old windows.series.size
  claim @feeds(windows)
  claim every id in ids {
    @given(windows, id).is_empty() and @counted(windows, id).is_empty()
  }

  claim every other in 0..windows.series.size {
    ids.has(other)
      or (identical(@given(windows, other), (old self).given(old windows, other))
        and identical(@counted(windows, other), (old self).counted(old windows, other)))
  }

  for id in ids { @restart(edit windows, id) }
}

fn Intake.restart(edit self, edit windows: Windows, id: Size) {
  proved require @feeds(windows) and id < windows.series.size

  claim windows.size == old windows.size and windows.series.size == old windows.series.size
  claim @feeds(windows)
  claim @given(windows, id).is_empty() and @counted(windows, id).is_empty()
  claim every other in 0..windows.series.size {
    other == id
      or (identical(@given(windows, other), (old self).given(old windows, other))
        and identical(@counted(windows, other), (old self).counted(old windows, other)))
  }

  Limits { longest_gap, lateness, .. } = @limits
  if @limits.need_fillers() { @fillers[id] = Filler.new(windows.size, longest_gap) }
  if lateness > 0 {
    @backlogs[id] = Backlog.new(windows.size, longest_gap, lateness)
  }

  windows.restart(id)
}

// Gives the windows the late readings, and then a tick's. Returns the series that aren't incomplete
// and have filled readings, in ascending order.
pub fn Intake.feed(edit self, edit windows: Windows, readings: [F64]) -> List<Filled> {
  proved require @feeds(windows) and readings.size == windows.series.size

  claim windows.size == old windows.size and windows.series.size == old windows.series.size
  claim @feeds(windows)
  claim every id, reading in readings {
    identical(@counted(windows, id), (old self).given(old windows, id) + [reading])
      and identical(@given(windows, id), @counted(windows, id))
  }

  claim is_in_order(result) and every one in result {
    one.series < readings.size and one.count == @listed_count(windows, one.series) > 0
  }

  claim every id in 0..readings.size {
    if @listed_count(windows, id) > 0 { has_series(result, id) }
  }

  if not @limits.need_fillers() {
    windows.add(readings)
    prove every one in windows.series {
      filler.is_as_unfilled(one.streak.readings, windows.size, @limits.most_filled)
    } by {
      filler.fills_nothing(one.streak.readings, windows.size, @limits.most_filled)
    }

    return []
  }

  catch_up(edit @backlogs, edit @fillers, edit windows, readings)
  (values, verdicts, listed) = fill(edit @fillers, readings, @limits.most_filled)
  windows.add_judged(values, verdicts)
  prove every id, one in @fillers { windows.statuses[id] == verdicts[id] } by {
    filler.varies_when_filled(one.readings, windows.size, @limits.longest_gap, @limits.most_filled)
  }

  listed
}

// Has the fillers and the windows take the late readings in, and moves the backlogs on by a tick.
fn catch_up(
  edit backlogs: [Backlog],
  edit fillers: [Filler],
  edit windows: Windows,
  readings: [F64],
) {
  proved require fillers.size == readings.size and windows.series.size == readings.size
  proved require backlogs.size <= fillers.size and (backlogs.is_empty() or windows.is_revisable)
  proved require every id, one in backlogs {
    one.lateness <= windows.size and one.trails(fillers[id])
  }

  proved require every id, one in fillers { has_filled(windows.series[id].streak, one) }

  claim windows.size == old windows.size and windows.series.size == readings.size
  claim windows.is_revisable == old windows.is_revisable
  claim every id, one in fillers { has_filled(windows.series[id].streak, one) }
  claim every id, one in backlogs {
    is_caught_up(one, (old backlogs)[id], fillers[id], readings[id])
  }

  claim every id in backlogs.size..fillers.size { identical(fillers[id], (old fillers)[id]) }

  for id, edit one in backlogs {
    invariant every k in 0..fillers.size { has_filled(windows.series[k].streak, fillers[k]) }

    // The series that are done have had their late readings, and the others are untouched.
    invariant every k in 0..id {
      is_caught_up(backlogs[k], (old backlogs)[k], fillers[k], readings[k])
    }

    invariant every k in id..fillers.size { identical(fillers[k], (old fillers)[k]) }
    invariant every k in id..backlogs.size { identical(backlogs[k], (old backlogs)[k]) }

    if one.has_late {
      proof filler.keeps_filled(one.filler.readings, fillers[id].readings, one.filler.longest_gap)
      (again, values) = one.replay()
      fillers[id] = again
      windows.revise(id, one.streak, values)
    }

    one.add(readings[id])
  }
}

// Returns a tick's readings as they're filled, the series' statuses, and those that are listed.
fn fill(
  edit fillers: [Filler],
  readings: [F64],
  most_filled: Size,
) -> (List<F64>, List<Status>, List<Filled>) {
  proved require fillers.size == readings.size

  claim result.0.size == readings.size and result.1.size == readings.size
  claim every id, one in fillers {
    has_taken(one, (old fillers)[id], readings[id], result.0[id])
      and result.1[id] == verdict_on(one, most_filled)
  }

  claim lists(result.2, fillers, fillers.size, most_filled)

  var values = copy readings, verdicts = List.filled<Status>(readings.size, :varying)
  var listed = List<Filled>()
  for id, edit one in fillers {
    invariant every k in 0..id {
      has_taken(fillers[k], (old fillers)[k], readings[k], values[k])
        and verdicts[k] == verdict_on(fillers[k], most_filled)
    }

    invariant lists(listed, fillers, id, most_filled)

    values[id] = one.add(readings[id])
    verdicts[id] = one.status(most_filled)
    if verdicts[id] != :incomplete and one.count() > 0 {
      listed.push(Filled { series: id, count: one.count() })
    }
  }

  (values, verdicts, listed)
}

// The claims above are written in these terms.

// A series' readings as they stood at the latest tick.
pub spec fn Intake.counted(self, windows: Windows, id: Int) -> [F64] {
  if @fillers.get(id) is some(one) { return one.readings }
  if windows.series.get(id) is some(one) { one.streak.readings } else { [] }
}

// The same, with the late readings that have been given since.
pub spec fn Intake.given(self, windows: Windows, id: Int) -> [F64] {
  if @backlogs.get(id) is some(one) { one.readings() } else { @counted(windows, id) }
}

// The status that a series should have had at the latest tick.
pub spec fn Intake.status(self, windows: Windows, id: Int) -> Status {
  filler.status_of(@counted(windows, id), windows.size, @limits.longest_gap, @limits.most_filled)
}

// The number of filled readings that a series should be listed with, or 0 if it shouldn't be.
pub spec fn Intake.listed_count(self, windows: Windows, id: Int) -> Int {
  if @status(windows, id) == :incomplete { return 0 }
  filler.fill_count(@counted(windows, id), windows.size, @limits.longest_gap)
}

// Whether the windows have the filled readings, and the statuses that go with them.
pub spec fn Intake.feeds(self, windows: Windows) -> Bool {
  count = windows.series.size
  windows.is_revisable == (@limits.lateness > 0)
    and @limits.lateness <= windows.size
    and @fillers.size == (if @limits.need_fillers() { count } else { 0 })
    and @backlogs.size == (if @limits.lateness == 0 { 0 } else { count })
    and (every one in @fillers {
      one.window == windows.size and one.longest_gap == @limits.longest_gap
    })
    and (every id, one in @backlogs {
      one.lateness == @limits.lateness and one.trails(@fillers[id])
    })
    and every id, one in windows.series {
      identical(one.streak.readings, filler.filled(@counted(windows, id), @limits.longest_gap))
        and windows.statuses[id] == @status(windows, id)
    }
}

pub spec fn is_in_order(listed: [Filled]) -> Bool {
  every j in 0..listed.size {
    every i in 0..j { listed[i].series < listed[j].series }
  }
}

pub spec fn has_series(listed: [Filled], id: Int) -> Bool {
  any one in listed { one.series == id }
}
