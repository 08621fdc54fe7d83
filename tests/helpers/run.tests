// A short run at a threshold of 0.9, for worked cases in which only series 0 and 1 ever bond, and
// only together. Ticks count from 1.
import lockstep { Bond, Event, Pair, Report, Watcher }

// A watcher, with what it said at each tick. `events` has those of the handovers too.
pub data Run {
  watcher: Watcher,
  reports: List<Report> = [],
  bonds: List<Bond?> = [],
  events: List<Text> = [],
}

pub fn Run.new(
  window: Int,
  longest_gap: Int = 0,
  most_filled: Int = 0,
  lateness: Int = 0,
  count: Int = 2,
) -> Run {
  Run { watcher: Watcher.new(count, window, 0.9, longest_gap, most_filled, lateness) }
}

pub fn Run.tick(edit self, readings: [F64]) {
  report = @watcher.tick(readings)
  @note(report.events, "at {@reports.size + 1}")
  @reports.push(report)
  expect @watcher.bonds().size <= 1 and @watcher.bonds().all(is_expected)
  @bonds.push(@watcher.bonds().first())
}

// Series 1 gets these readings, and series 0 reads the tick's number.
pub fn Run.read(edit self, readings: [F64]) {
  for reading in readings { @tick([F64(@reports.size + 1), reading]) }
}

pub fn Run.hand_over(edit self, series: Int) {
  stops = @watcher.hand_over(series)
  @note(stops, "after {@reports.size}")
}

fn Run.note(edit self, events: [Event], time: Str) {
  for event in events {
    (kind, bond) = match event {
      :started(bond) => ("start", bond)
      :stopped(bond) => ("stop", bond)
    }

    expect is_expected(bond)
    @events.push("{kind} {time}, length {bond.ticks}")
  }
}

fn is_expected(bond: Bond) -> Bool {
  bond.pair == Pair { first: 0, second: 1 } and bond.direction == :together
}

// The bond's correlation at a tick, to six places.
pub fn Run.correlation(self, tick: Int) -> Text? {
  @bonds[tick - 1].map(bond => bond.correlation.to_fixed(6))
}

pub fn Run.ticks_where(self, is_so: fn(Report) -> Bool) -> List<Int> {
  List.filled_by(@reports.size, at => at + 1).filter(tick => is_so(@reports[tick - 1]))
}
