// Stands between the readings as they're given and the windows, which get them filled.
import ./backlog { Backlog, BadLateReading }
import ./filler { Filler }
import ./series { Windows }
import ./streak { Status, Window }

// How far a watcher may go to make up for readings that didn't come on time.
pub data Limits { longest_gap: Size, most_filled: Size, lateness: Size }

// A series, and how many readings in its window are filled.
pub data Filled { series: Size, count: Size }

// The fillers are as of the latest tick, and only the backlogs have the late readings given since.
// With no lateness there are no backlogs. If nothing can be filled either there are no fillers, and
// the readings go straight to the windows.
pub type Intake { pub readonly limits: Limits, fillers: List<Filler>, backlogs: List<Backlog> }
  claim every method { @limits == old @limits }

pub fn Intake.new(count: Size, window: Window, limits: Limits) -> Intake {
  Limits { longest_gap, lateness, .. } = limits
  Intake {
    limits,
    fillers: List.filled(
      if limits.are_idle() { 0 } else { count },
      Filler.new(window, longest_gap),
    ),
    backlogs: List.filled(
      if lateness == 0 { 0 } else { count },
      Backlog.new(window, longest_gap, lateness),
    ),
  }
}

fn Limits.are_idle(self) -> Bool { @longest_gap == 0 and @lateness == 0 }

// Keeps a late reading for the next tick.
pub fn Intake.add_late(edit self, id: Size, ticks_back: Int, reading: F64) fails BadLateReading {
  if @limits.lateness == 0 { fail :out_of_reach }
  @backlogs[id].add_late(ticks_back, reading)
}

// Gives the windows the late readings, and then a tick's. Returns the series that aren't incomplete
// and have filled readings, in ascending order.
pub fn Intake.feed(edit self, edit windows: Windows, readings: [F64]) -> List<Filled> {
  if @limits.are_idle() {
    windows.add(readings)
    return []
  }

  for id, edit one in @backlogs {
    if one.has_late {
      (again, values) = one.replay()
      @fillers[id] = again
      windows.revise(id, one.streak, values)
    }

    one.add(readings[id])
  }

  var values = copy readings, verdicts = List.filled<Status>(readings.size, :varying)
  var listed = List<Filled>()
  for id, edit one in @fillers {
    values[id] = one.add(readings[id])
    verdicts[id] = one.status(@limits.most_filled)
    if verdicts[id] != :incomplete and one.count() > 0 {
      listed.push(Filled { series: id, count: one.count() })
    }
  }

  windows.add_judged(values, verdicts)
  listed
}
