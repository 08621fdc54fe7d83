// Compares the built package with a full comparison at every tick, through many surveys, on series
// that do what a survey can't foresee. test/every_tick.sh runs it, with vector code and all cores.
import lockstep { Bond, Pair, Watcher }
import math
import ./upsets { Feed, Upset }

const rounding = 1e-9

data Mismatch { upset: Upset, tick: Int, pair: Pair, correlation: F64 }
data WrongEvents { upset: Upset, tick: Int }
data TooFewStops { upset: Upset, count: Int }

// It's none if the series is incomplete or constant.
fn normalized(readings: [F64], window: Int) -> List<F64>? {
  if readings.size < window { return none }
  recent = readings.last_items(window)
  if recent.any(x => x.is_nan()) or recent.all(x => x == recent[0]) { return none }
  shifted = recent.map(x => x - recent[0])
  mean = math.sum(shifted) / F64(window)
  length = math.sum_of(shifted, x => (x - mean) * (x - mean)).sqrt()
  shifted.map(x => (x - mean) / length)
}

// Returns a pair that the bonds have wrong, with its true correlation.
fn find_mismatch(bonds: [Bond], shapes: [List<F64>?], threshold: F64) -> (Pair, F64)? {
  var next = 0
  for first, a in shapes {
    for second in first + 1..shapes.size {
      pair = Pair { first, second }
      correlation = if a is some(x) and shapes[second] is some(y) { math.dot(x, y) } else { 0.0 }
      if bonds.get(next) is some(bond) and bond.pair == pair {
        next += 1
        is_right = (bond.correlation - correlation).abs() < 1e-10
          and correlation.abs() > threshold - rounding
          and (bond.direction == :together) == (correlation > 0.0)
        if not is_right { return (pair, correlation) }
      } else if correlation.abs() > threshold + rounding {
        return (pair, correlation)
      }
    }
  }

  (bonds.get(next)?.pair).map(pair => (pair, F64.nan()))
}

// Whether the events, and one more tick for the bonds that have none, lead from `before` to `now`.
fn is_explained(before: [Bond], events: [lockstep.Event], now: [Bond]) -> Bool {
  var open = Map.of(before, bond => (bond.pair, bond))
  for event in events {
    match event {
      :stopped(bond) => if open.swap_remove(bond.pair) != bond { return false }
      :started(bond) => if open.has(bond.pair) { return false }
    }
  }

  started = events.filter_map(event => if event is :started(bond) { bond } else { none })
  events.is_sorted_by(event => (event.pair().first, event.pair().second))
    and started == now.filter(bond => bond.ticks == 1)
    and now.size == open.size + started.size
    and now.all(bond => bond.ticks == (open.get(bond.pair)?.ticks else 0) + 1)
}

fn compare(upset: Upset, count: Size, window: Int, ticks: Int, threshold: F64) {
  var watcher = Watcher.new(count, window, threshold), feed = Feed.new(upset, count, seed: window)
  var history = List.filled(count, List<F64>()), stops = 0
  for tick in 0..ticks {
    readings = feed.read(tick)
    for id, reading in readings { history[id].push(reading) }

    before = copy watcher.bonds()
    events = watcher.tick(readings).events
    stops += events.count(event => event is :stopped(_))
    if not is_explained(before, events, watcher.bonds()) { fail WrongEvents { upset, tick } }
    shapes = history.map(one => normalized(one, window))
    if find_mismatch(watcher.bonds(), shapes, threshold) is some((pair, correlation)) {
      fail Mismatch { upset, tick, pair, correlation }
    }
  }

  if stops < 100 { fail TooFewStops { upset, count: stops } }
}

fn main() {
  for upset in Upset.all {
    compare(upset, count: 360, window: 121, ticks: 700, threshold: 0.9)
    for threshold in [0.6, 0.99] {
      compare(upset, count: 144, window: 70, ticks: 500, threshold)
    }
  }

  compare(:own_spikes, count: 300, window: 1000, ticks: 1400, threshold: 0.8)
  compare(:calm, count: 1200, window: 100, ticks: 200, threshold: 0.85)
  Console.print("the bonds and events match at every tick")
}
