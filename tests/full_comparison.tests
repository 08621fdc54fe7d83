// Runs the package beside a full comparison that's written from the spec alone.
import lockstep { BadLateReading, Bond, Filled, Pair, Watcher }
import math { tau }
import random
import /checks/link { Link, Terms }
import /checks/plain { Limits, lost_count, standing_of }
import ./plain as awkward { Distortion, distort }

// How near the threshold a correlation has to be for either answer to do.
const rounding = 1e-9

// `open` has the bonds that a user would believe in from the events alone. `cut_short` counts the
// bonds that handovers have stopped.
type Audit {
  watcher: Watcher,
  window: Int,
  threshold: F64,
  limits: Limits,
  unused: Size,
  history: List<List<F64>>,
  open: Map<Pair, Bond> = Map(),
  starts: Int = 0,
  late_count: Int = 0,
  cut_short: Int = 0,
}

// The package searches a few series in a simpler way than many. So a few are tried both alone, and
// with `unused` more that never get a reading.
fn Audit.new(count: Size, window: Int, threshold: F64, limits: Limits = Limits {}) -> Audit {
  unused = if count <= 256 { each(0, 257 - count) } else { 0 }
  Limits { longest_gap, most_filled, lateness } = limits
  watcher = Watcher.new(count + unused, window, threshold, longest_gap, most_filled, lateness)
  Audit { watcher, window, threshold, limits, unused, history: List.filled(count, List<F64>()) }
}

fn Audit.tick(edit self, readings: [F64]) {
  report = @watcher.tick(readings + List.filled(@unused, lockstep.missing))
  var constant = List<Size>(), incomplete = List<Size>(), shapes = Map<Size, List<F64>>()
  var filled = List<Filled>()
  for id, reading in readings {
    @history[id].push(reading)
    match standing_of(@history[id], @window, @limits) {
      :incomplete => {
        incomplete.push(id)
        continue
      }
      :constant => constant.push(id)
      :varying(shape) => shapes[id] = shape
    }

    count = lost_count(@history[id], @window)
    if count > 0 { filled.push(Filled { series: id, count }) }
  }

  for id in 0..@unused { incomplete.push(readings.size + id) }
  expect report.constant == constant and report.incomplete == incomplete and report.filled == filled
  @follow_events(report.events)
  @expect_full_comparison(shapes)
}

// A late reading that's accepted goes in the history, as if it had come on time.
fn Audit.give_late(edit self, id: Size, ticks_back: Int, reading: F64) {
  tick = @history[id].size - ticks_back
  refusal: BadLateReading? = if ticks_back < 1 or ticks_back > @limits.lateness or tick < 0 {
    :out_of_reach
  } else if not reading.is_finite() {
    :missing
  } else if @history[id][tick].is_finite() {
    :already_given
  } else {
    none
  }

  before = copy @watcher.bonds()
  var answer: BadLateReading? = none
  @watcher.give_late(id, ticks_back, reading) catch reason { answer = reason }
  expect answer == refusal and @watcher.bonds() == before
  if refusal is none {
    @history[id][tick] = reading
    @late_count += 1
  }
}

// The new series has no history. The old one's bonds stop at once, and the others stay as they are.
fn Audit.hand_over(edit self, id: Size) {
  before = copy @watcher.bonds()
  ours = before.filter(bond => bond.pair.first == id or bond.pair.second == id)
  expect @watcher.hand_over(id) == ours.map(bond => lockstep.Event.stopped(bond))
  expect @watcher.bonds() == before.filter(bond => not ours.has(bond))
  for bond in ours { expect @open.swap_remove(bond.pair) == bond }
  @history[id].clear()
  @cut_short += ours.size
}

// That's as if each were handed over in turn, but with the stops put in order.
fn Audit.hand_over_many(edit self, ids: [Position]) {
  var together = copy @watcher
  before = copy @watcher.bonds()
  for id in ids { @hand_over(id) }
  gone = before.filter(bond => not @watcher.bonds().has(bond))
  expect together.hand_over_many(ids) == gone.map(bond => lockstep.Event.stopped(bond))
  expect together.bonds() == @watcher.bonds()
  @watcher = together
}

fn Audit.follow_events(edit self, events: [lockstep.Event]) {
  var started = Set<Pair>()
  for event in events {
    match event {
      :stopped(bond) => expect @open.swap_remove(bond.pair) == bond
      :started(bond) => {
        expect not @open.has(bond.pair) and bond.ticks == 1
        @open[bond.pair] = bond
        started.add(bond.pair)
        @starts += 1
      }
    }
  }

  expect @watcher.bonds().size == @open.size
  for bond in @watcher.bonds() {
    known = @open[bond.pair]
    expect bond.direction == known.direction
    expect bond.ticks == if started.has(bond.pair) { 1 } else { known.ticks + 1 }
    @open[bond.pair] = bond
  }
}

fn Audit.expect_full_comparison(self, shapes: Map<Size, List<F64>>) {
  for pair, _ in @open { expect shapes.has(pair.first) and shapes.has(pair.second) }
  for first, a in shapes {
    for second, b in shapes {
      if first >= second { continue }
      correlation = math.dot(a, b)
      if @open.get(Pair { first, second }) is some(bond) {
        expect correlation.abs() >= @threshold - rounding
        expect (bond.correlation - correlation).abs() < rounding
        expect (bond.direction == :together) == (correlation > 0.0)
      } else {
        expect correlation.abs() < @threshold + rounding
      }
    }
  }
}

// Each series follows one of six drivers, with its own sign, phase and amount of noise, so that
// many pairs cross any threshold. The drivers are two walks, two waves, noise and a zigzag.
// `turnover` is the chance that a position is handed over before a tick, to a series at a new
// level.
fn audit_crowd(
  edit audit: Audit,
  ticks: Int,
  seed: Int,
  distortion_of: fn(Int) -> Distortion,
  loss: F64 = 0.0,
  turnover: F64 = 0.0,
) {
  var rng = random.new(seed), walks = [0.0, 0.0]
  var link = Link.new(Terms { loss, is_careless: true, limits: audit.limits }, audit.history.size)
  var changes = random.new(seed + 1), levels = List.filled(audit.history.size, 0.0)
  for tick in 0..ticks {
    for edit walk in walks { walk += rng.normal() }
    turn = tau * F64(tick) / F64(audit.window)
    noise = rng.normal()
    var readings = List<F64>()
    for id in 0..audit.history.size {
      if changes.chance(turnover) {
        audit.hand_over(id)
        levels[id] = 50.0 * changes.normal()
      }

      phase = F64(id) * 0.37
      zigzag = F64(tick % 2)
      drivers = [
        walks[0],
        walks[1],
        (turn + phase).sin(),
        (3.0 * turn + phase).sin(),
        noise,
        zigzag,
      ]
      sign = if id % 5 < 2 { -1.0 } else { 1.0 }
      signal = sign * drivers[id % 6] + [0.0, 0.05, 0.2, 0.6][id / 6 % 4] * rng.normal()
      readings.push(distort(distortion_of(id), levels[id] + signal, tick, edit rng))
    }

    link.withhold(tick, edit readings)
    for late in link.arrivals(tick) { audit.give_late(late.id, late.ticks_back, late.reading) }
    audit.tick(readings)
  }
}

test "a crowd gets the full comparison's pairs, at any window and threshold" {
  window = each(2, 3, 4, 7, 16, 17, 64, 150)
  var audit = Audit.new(48, window, each(0.05, 0.5, 0.8, 0.95, 0.999))
  audit_crowd(edit audit, window + 20, seed: window, _ => :plain)
  expect audit.starts > 0
}

test "awkward readings get the full comparison's pairs" {
  distortion = each(Distortion.all)
  var audit = Audit.new(24, window: each(5, 24), threshold: 0.8)
  audit_crowd(edit audit, 150, seed: 1, id => if id % 7 == 0 { :plain } else { distortion })
  expect audit.starts > 0
}

test "a large crowd gets the full comparison's pairs" {
  var audit = Audit.new(400, window: 40, threshold: each(0.7, 0.9, 0.99))
  audit_crowd(edit audit, 43, seed: 2, _ => :plain)
  expect audit.starts > 1000
}

// A summary says little of noise, so the screens go by rough samples. Near a threshold of 1, the
// leeway is too small to hide those samples' errors.
test "near copies of a noise get the full comparison's pairs, at a threshold close to 1" {
  shortfall = each(1e-3, 1e-4, 1e-6, 1e-8)
  var audit = Audit.new(24, window: 64, threshold: 1.0 - shortfall), rng = random.new(1)
  for _ in 0..120 {
    noise = rng.normal()
    audit.tick(List.filled_by(24, id => {
      (F64(id) - 11.5) * (noise + shortfall.sqrt() * rng.normal())
    }))
  }

  expect audit.starts > 100
}

test "a crowd with gaps gets the full comparison's pairs, of its filled windows" {
  limits = Limits { longest_gap: each(1, 10), most_filled: each(1, 22) }
  var audit = Audit.new(24, window: 24, threshold: 0.8, limits)
  audit_crowd(edit audit, 150, seed: 3, _ => :gaps)
  expect audit.starts > 0
}

test "a crowd with late readings gets the full comparison's pairs" {
  limits = Limits { longest_gap: each(0, 2), most_filled: each(3, 38), lateness: each(1, 6, 38) }
  var audit = Audit.new(24, window: 40, threshold: 0.9, limits)
  audit_crowd(edit audit, 130, seed: 4, _ => :plain, loss: 0.02)
  expect audit.starts > 0 and audit.late_count > 20
}

test "awkward readings that come late get the full comparison's pairs" {
  distortion = each(Distortion.all)
  limits = Limits { longest_gap: 3, most_filled: 6, lateness: 4 }
  var audit = Audit.new(24, window: 30, threshold: 0.9, limits)
  audit_crowd(
    edit audit,
    100,
    seed: 5,
    id => if id % 7 == 0 { :plain } else { distortion },
    loss: 0.03,
  )
  expect audit.starts > 0 and audit.late_count > 20
}

test "a crowd whose positions are handed over gets the full comparison's pairs" {
  window = each(2, 3, 17, 40)
  var audit = Audit.new(24, window, threshold: each(0.5, 0.95))
  audit_crowd(edit audit, 250, seed: 6, _ => :plain, turnover: 0.4 / F64(window))
  expect audit.cut_short > 10
}

// Some of the readings that are held back turn up after their series has gone.
test "handovers among lost and late readings get the full comparison's pairs" {
  limits = Limits { longest_gap: each(0, 3), most_filled: 6, lateness: each(0, 4, 28) }
  var audit = Audit.new(24, window: 30, threshold: 0.9, limits)
  audit_crowd(edit audit, 130, seed: 7, _ => :plain, loss: 0.02, turnover: 0.02)
  expect audit.cut_short > 0
}

type ShortWindow = Int where 2 <= it <= 6

test "any floats at all get the full comparison's pairs" (
  window: ShortWindow,
  ticks: List<[F64; 4]>,
) {
  var audit = Audit.new(4, window, threshold: 0.75)
  for readings in ticks { audit.tick(readings) }
}

// With so few values, ties, flat stretches and gaps are common.
type Level = low | middle | high | gap

test "a few levels get the full comparison's pairs" (window: ShortWindow, ticks: List<[Level; 4]>) {
  var audit = Audit.new(4, window, threshold: 0.5)
  for levels in ticks { audit.tick(levels.map(level => level.reading())) }
}

fn Level.reading(self) -> F64 {
  if self == :gap { lockstep.missing } else { F64(Int(self)) }
}

// Any limits that a window allows.
fn limits_for(window: Int, draws: [u8; 3]) -> Limits {
  sizes = draws.map(draw => Int(draw) % (window - 1))
  Limits { longest_gap: sizes[0], most_filled: sizes[1], lateness: sizes[2] }
}

// Late readings are tried at every distance, up to one that's too far for any window.
data LateCall { id: Size where it < 4, ticks_back: Size where it <= 5, level: Level }

test "a few levels get the full comparison's pairs, with any limits and late readings" (
  window: ShortWindow,
  draws: [u8; 3],
  ticks: List<(List<LateCall>, [Level; 4])>,
) {
  var audit = Audit.new(4, window, threshold: 0.5, limits_for(window, draws))
  for (lates, levels) in ticks {
    for late in lates {
      audit.give_late(late.id, late.ticks_back, late.level.reading())
    }

    audit.tick(levels.map(level => level.reading()))
  }
}

type Position = Size where it < 4

// Many of the calls are ticks, so that windows often fill between the handovers.
type Call =
  | tick([Level; 4])
  | ticks([[Level; 4]; 3])
  | late(LateCall)
  | hand_over(Position)
  | hand_over_many(List<Position>)

test "a few levels get the full comparison's pairs, with handovers in any order with the rest" (
  window: ShortWindow,
  draws: [u8; 3],
  calls: List<Call>,
) {
  var audit = Audit.new(4, window, threshold: 0.5, limits_for(window, draws))
  for call in calls {
    match call {
      :tick(levels) => audit.tick(levels.map(level => level.reading()))
      :ticks(all) => for levels in all { audit.tick(levels.map(level => level.reading())) }
      :late(late) => audit.give_late(late.id, late.ticks_back, late.level.reading())
      :hand_over(id) => audit.hand_over(id)
      :hand_over_many(ids) => audit.hand_over_many(ids)
    }
  }
}
