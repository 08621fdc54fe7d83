// Runs a watcher beside the full comparison, and expects the same answers from both at every call.
import lockstep { BadLateReading, Bond, Filled, Pair, Watcher }
import math
import /checks/plain { Limits, lost_count, standing_of }

// How near the threshold a correlation has to be for either answer to do.
const rounding = 1e-9

// `open` has the bonds that a user would believe in from the events alone. `cut_short` counts the
// bonds that handovers have stopped.
pub type Audit {
  watcher: Watcher,
  pub readonly window: Int,
  threshold: F64,
  pub readonly limits: Limits,
  unused: Size,
  pub readonly history: List<List<F64>>,
  open: Map<Pair, Bond> = Map(),
  pub readonly starts: Int = 0,
  pub readonly late_count: Int = 0,
  pub readonly cut_short: Int = 0,
}

// The package searches a few series in a simpler way than many. This many are surveyed at any
// window and threshold, as search.tests makes sure.
pub const enough_for_surveys = 257

// Fewer are tried both alone, and with `unused` more that never get a reading.
pub fn Audit.new(count: Size, window: Int, threshold: F64, limits: Limits = Limits {}) -> Audit {
  unused = if count < enough_for_surveys { each(0, enough_for_surveys - count) } else { 0 }
  Limits { longest_gap, most_filled, lateness } = limits
  watcher = Watcher.new(count + unused, window, threshold, longest_gap, most_filled, lateness)
  Audit { watcher, window, threshold, limits, unused, history: List.filled(count, List<F64>()) }
}

pub fn Audit.tick(edit self, readings: [F64]) {
  report = @watcher.tick(readings + List.filled(@unused, lockstep.missing))
  var constant = List<Size>(), incomplete = List<Size>(), shapes = Map<Size, List<F64>>()
  var filled = List<Filled>()
  for id, reading in readings {
    @history[id].push(reading)
    match standing_of(@history[id], @window, @limits) {
      :incomplete => {
        incomplete.push(id)
        continue
      }
      :constant => constant.push(id)
      :varying(shape) => shapes[id] = shape
    }

    count = lost_count(@history[id], @window)
    if count > 0 { filled.push(Filled { series: id, count }) }
  }

  for id in 0..@unused { incomplete.push(readings.size + id) }
  expect report.constant == constant and report.incomplete == incomplete and report.filled == filled
  @follow_events(report.events)
  @expect_full_comparison(shapes)
}

// A late reading that's accepted goes in the history, as if it had come on time.
pub fn Audit.give_late(edit self, id: Size, ticks_back: Int, reading: F64) {
  tick = @history[id].size - ticks_back
  refusal: BadLateReading? = if ticks_back < 1 or ticks_back > @limits.lateness or tick < 0 {
    :out_of_reach
  } else if not reading.is_finite() {
    :missing
  } else if @history[id][tick].is_finite() {
    :already_given
  } else {
    none
  }

  before = copy @watcher.bonds()
  var answer: BadLateReading? = none
  @watcher.give_late(id, ticks_back, reading) catch reason { answer = reason }
  expect answer == refusal and @watcher.bonds() == before
  if refusal is none {
    @history[id][tick] = reading
    @late_count += 1
  }
}

// The new series has no history. The old one's bonds stop at once, and the others stay as they are.
pub fn Audit.hand_over(edit self, id: Size) {
  before = copy @watcher.bonds()
  ours = before.filter(bond => bond.pair.first == id or bond.pair.second == id)
  expect @watcher.hand_over(id) == ours.map(bond => lockstep.Event.stopped(bond))
  expect @watcher.bonds() == before.filter(bond => not ours.has(bond))
  for bond in ours { expect @open.swap_remove(bond.pair) == bond }
  @history[id].clear()
  @cut_short += ours.size
}

// That's as if each were handed over in turn, but with the stops put in order.
pub fn Audit.hand_over_many(edit self, ids: [Size]) {
  var together = copy @watcher
  before = copy @watcher.bonds()
  for id in ids { @hand_over(id) }
  gone = before.filter(bond => not @watcher.bonds().has(bond))
  expect together.hand_over_many(ids) == gone.map(bond => lockstep.Event.stopped(bond))
  expect together.bonds() == @watcher.bonds()
  @watcher = together
}

fn Audit.follow_events(edit self, events: [lockstep.Event]) {
  var started = Set<Pair>()
  for event in events {
    match event {
      :stopped(bond) => expect @open.swap_remove(bond.pair) == bond
      :started(bond) => {
        expect not @open.has(bond.pair) and bond.ticks == 1
        @open[bond.pair] = bond
        started.add(bond.pair)
        @starts += 1
      }
    }
  }

  expect @watcher.bonds().size == @open.size
  for bond in @watcher.bonds() {
    known = @open[bond.pair]
    expect bond.direction == known.direction
    expect bond.ticks == if started.has(bond.pair) { 1 } else { known.ticks + 1 }
    @open[bond.pair] = bond
  }
}

fn Audit.expect_full_comparison(self, shapes: Map<Size, List<F64>>) {
  for pair, _ in @open { expect shapes.has(pair.first) and shapes.has(pair.second) }
  for first, a in shapes {
    for second, b in shapes {
      if first >= second { continue }
      correlation = math.dot(a, b)
      if @open.get(Pair { first, second }) is some(bond) {
        expect correlation.abs() >= @threshold - rounding
        expect (bond.correlation - correlation).abs() < rounding
        expect (bond.direction == :together) == (correlation > 0.0)
      } else {
        expect correlation.abs() < @threshold + rounding
      }
    }
  }
}
