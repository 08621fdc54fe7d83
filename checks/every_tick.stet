// Compares the built package with a full comparison at every tick, through many surveys, on series
// that do what a survey can't foresee. test/every_tick.sh runs it, with vector code and all cores.
import lockstep { Bond, Pair }
import math
import ./link { Link, Terms, lost_and_late }
import ./plain { Limits, Standing, standing_of }
import ./upsets { Feed, Upset }

const rounding = 1e-9

data Mismatch { upset: Upset, tick: Int, pair: Pair, correlation: F64 }
data WrongEvents { upset: Upset, tick: Int }
data TooFewStops { upset: Upset, count: Int }

// Returns a pair that the bonds have wrong, with its true correlation.
fn find_mismatch(bonds: [Bond], standings: [Standing], threshold: F64) -> (Pair, F64)? {
  var next = 0
  for first, a in standings {
    for second in first + 1..standings.size {
      pair = Pair { first, second }
      correlation = if a is :varying(x) and standings[second] is :varying(y) {
        math.dot(x, y)
      } else {
        0.0
      }

      if bonds.get(next) is some(bond) and bond.pair == pair {
        next += 1
        is_right = (bond.correlation - correlation).abs() < 1e-10
          and correlation.abs() > threshold - rounding
          and (bond.direction == :together) == (correlation > 0.0)
        if not is_right { return (pair, correlation) }
      } else if correlation.abs() > threshold + rounding {
        return (pair, correlation)
      }
    }
  }

  (bonds.get(next)?.pair).map(pair => (pair, F64.nan()))
}

// Whether the events, and one more tick for the bonds that have none, lead from `before` to `now`.
fn is_explained(before: [Bond], events: [lockstep.Event], now: [Bond]) -> Bool {
  var open = Map.of(before, bond => (bond.pair, bond))
  for event in events {
    match event {
      :stopped(bond) => if open.swap_remove(bond.pair) != bond { return false }
      :started(bond) => if open.has(bond.pair) { return false }
    }
  }

  started = events.filter_map(event => if event is :started(bond) { bond } else { none })
  events.is_sorted_by(event => (event.pair().first, event.pair().second))
    and started == now.filter(bond => bond.ticks == 1)
    and now.size == open.size + started.size
    and now.all(bond => bond.ticks == (open.get(bond.pair)?.ticks else 0) + 1)
}

// Whether a handover has stopped just the series' bonds, and left the others as they were.
fn is_cut(before: [Bond], id: Size, events: [lockstep.Event], now: [Bond]) -> Bool {
  gone = before.filter(bond => bond.pair.first == id or bond.pair.second == id)
  events == gone.map(bond => lockstep.Event.stopped(bond))
    and now == before.filter(bond => bond.pair.first != id and bond.pair.second != id)
}

fn compare(
  upset: Upset,
  count: Size,
  window: Int,
  ticks: Int,
  threshold: F64,
  terms: Terms = Terms {},
) {
  var watcher = terms.watcher(count, window, threshold), link = Link.new(terms, count)
  var feed = Feed.new(upset, count, seed: window)
  var history = List.filled(count, List<F64>()), stops = 0
  for tick in 0..ticks {
    for id in link.retire() {
      held = copy watcher.bonds()
      if not is_cut(held, id, watcher.hand_over(id), watcher.bonds()) {
        fail WrongEvents { upset, tick }
      }

      history[id].clear()
    }

    var readings = feed.read(tick)
    link.withhold(tick, edit readings)
    for id, reading in readings { history[id].push(reading) }

    before = copy watcher.bonds()
    for late in link.arrivals(tick) {
      watcher.give_late(late.id, late.ticks_back, late.reading)
      edit own = history[late.id]
      own[own.size - 1 - late.ticks_back] = late.reading
    }

    events = watcher.tick(readings).events
    stops += events.count(event => event is :stopped(_))
    if not is_explained(before, events, watcher.bonds()) { fail WrongEvents { upset, tick } }
    standings = history.map(one => standing_of(one, window, terms.limits))
    if find_mismatch(watcher.bonds(), standings, threshold) is some((pair, correlation)) {
      fail Mismatch { upset, tick, pair, correlation }
    }
  }

  if stops < 100 { fail TooFewStops { upset, count: stops } }
}

// Filling alone, lateness alone, both, and long outages whose readings change much of a window.
// Then handovers, alone and among lost and late readings.
const lossy: List<Terms> = [
  Terms { loss: 0.02, longest_outage: 3, limits: Limits { longest_gap: 3, most_filled: 7 } },
  Terms { loss: 0.002, limits: Limits { lateness: 3 } },
  lost_and_late,
  Terms {
    loss: 0.0003,
    longest_outage: 110,
    limits: Limits { longest_gap: 119, most_filled: 119, lateness: 40 },
  },
  Terms { turnover: 0.003 },
  Terms { ..lost_and_late, turnover: 0.003 },
]

fn main() {
  for upset in Upset.all {
    compare(upset, count: 360, window: 121, ticks: 700, threshold: 0.9)
    for threshold in [0.6, 0.99] {
      compare(upset, count: 144, window: 70, ticks: 500, threshold)
    }

    for terms in lossy {
      compare(upset, count: 240, window: 121, ticks: 500, threshold: 0.9, terms)
    }
  }

  compare(:own_spikes, count: 300, window: 1000, ticks: 1400, threshold: 0.8)
  compare(:calm, count: 1200, window: 100, ticks: 200, threshold: 0.85)
  Console.print("the bonds and events match at every tick")
}
