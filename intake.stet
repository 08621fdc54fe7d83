// Stands between the readings as they're given and the windows, which get them filled.
import ./filler { Filler }
import ./series { Windows }
import ./streak { Status, Window }

// How far a watcher may go to make up for readings that didn't come.
pub data Limits { longest_gap: Size, most_filled: Size }

// A series, and how many readings in its window are filled.
pub data Filled { series: Size, count: Size }

// If nothing can be filled there are no fillers, and the readings go straight to the windows.
pub type Intake { pub readonly limits: Limits, fillers: List<Filler> }
  claim every method { @limits == old @limits }

pub fn Intake.new(count: Size, window: Window, limits: Limits) -> Intake {
  needed = if limits.are_idle() { 0 } else { count }
  Intake { limits, fillers: List.filled(needed, Filler.new(window, limits.longest_gap)) }
}

fn Limits.are_idle(self) -> Bool { @longest_gap == 0 }

// Gives the windows a tick's readings. Returns the series that aren't incomplete and have filled
// readings, in ascending order.
pub fn Intake.feed(edit self, edit windows: Windows, readings: [F64]) -> List<Filled> {
  if @limits.are_idle() {
    windows.add(readings)
    return []
  }

  var values = copy readings, verdicts = List.filled<Status>(readings.size, :varying)
  var listed = List<Filled>()
  for id, edit one in @fillers {
    values[id] = one.add(readings[id])
    verdicts[id] = one.status(@limits.most_filled)
    if verdicts[id] != :incomplete and one.count() > 0 {
      listed.push(Filled { series: id, count: one.count() })
    }
  }

  windows.add_judged(values, verdicts)
  listed
}
