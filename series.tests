import random
import ./checks/plain { normalized, pearson }
import ./tests/helpers/distortion { Distortion, distort }

fn Windows.correlation(self, a: Size, b: Size) -> F64? { @correlations([(a, b)])[0] }

fn correlation_of(window: Window, xs: [F64], ys: [F64]) -> F64? {
  var windows = Windows.new(2, window)
  for tick, x in xs { windows.add([x, ys[tick]]) }
  windows.correlation(0, 1)
}

test "a correlation is of the latest window" {
  found = correlation_of(4, [9.0, 1.0, 2.0, 3.0, 4.0], [-9.0, 1.0, 3.0, 2.0, 4.0])
  expect found is some(r) and r.is_near(0.8, 1e-14)
}

test "a constant or incomplete series has no correlation" {
  (moving, other) = ([1.0, 2.0, 3.0], [7.0, each(7.0, F64.nan()), 7.0])
  expect correlation_of(3, moving, other) is none and correlation_of(3, other, moving) is none
}

// Series 2 is constant. The longer windows have several legs, of which the last is short.
test "pairs that are compared together each get their own correlation" {
  window = each(5, 4097, 13_000)
  var rng = random.new(window), windows = Windows.new(4, window)
  for tick in 0..window + window / 3 {
    noise = rng.normal()
    windows.add([noise, noise + rng.normal(), 1.0, F64(tick) / F64(window) - noise])
  }

  pairs: List<(Size, Size)> = [(0, 1), (3, 0), (1, 2), (1, 3), (0, 1)]
  for at, found in windows.correlations(pairs) {
    (a, b) = pairs[at]
    if b == 2 {
      expect found is none
    } else {
      expected = pearson(windows.latest(a, window), windows.latest(b, window))
      expect found is some(r) and r.is_near(expected, 1e-13)
    }
  }
}

test "a spike leaves no trace once it's out of the window" {
  spiky = [1.0, 2.0, 4.0, each(1e6, 1e30, F64.max_value()), 1.0, 2.0, 3.0]
  found = correlation_of(3, spiky, [1.0, 2.0, 4.0, 8.0, 1.0, 3.0, 2.0])
  expect found is some(r) and r.is_near(0.5, 1e-14)
}

test "series in different shards keep their own readings" {
  count = 2 * least_shard + 3
  var windows = Windows.new(count, 3)
  for tick in 0..5 {
    windows.add(List.filled_by(count, id => F64(id * tick * tick)))
  }

  for id in 0..count { expect windows.latest(id, 2) == [F64(9 * id), F64(16 * id)] }
  expect windows.correlation(1, count - 1) is some(r) and r.is_near(1.0, 1e-14)
}

// Series 0 is flat, so its chunks share their room. Series 1 misses a reading at each tenth tick.
test "revised windows are as if they had been given those readings" {
  (window, back) = (each(3, 8, 60, 77), each(1, 2, 30, 58))
  if back >= window { return }
  var windows = Windows.new(3, window, is_revisable: true), given = List.filled(3, List<F64>())
  for tick in 0..4 * window {
    readings = [5.0, if tick % 10 == 3 { F64.nan() } else { F64(tick) }, F64(tick * tick % 7)]
    for id, reading in readings { given[id].push(reading) }
    windows.add(readings)
    for id in 0..2 {
      if given[id].size < back { continue }
      at = given[id].size - back
      if given[id][at].is_nan() or tick == 3 * window { given[id][at] = -1.0 }
      var earlier = Streak.new(window)
      for reading in given[id][..at] { earlier.add(reading) }
      windows.revise(id, earlier, given[id][at..])
    }

    for id, one in windows.series {
      recent = given[id].last_items(window)
      present = recent.size - 1 - (recent.find_last_where(x => x.is_nan()) else -1)
      expect one.streak.present == present
        and windows.latest(id, present) == recent.last_items(present)
    }
  }
}

test "a revised series' correlations can't be carried, and are found afresh" {
  var windows = Windows.new(2, 3, is_revisable: true)
  for x in [1.0, 2.0] { windows.add([x, x]) }
  earlier = windows.series[1].streak
  windows.add([3.0, 2.0])
  windows.revise(1, earlier, [3.0])
  windows.add([4.0, 4.0])
  expect windows.steps.map(taken => taken.state()) == [:ordinary, :broken]
  expect windows.correlation(0, 1) is some(r) and r.is_near(1.0, 1e-14)
}

test "a series' step is broken as it begins to vary, and worn as a spike leaves" {
  var windows = Windows.new(1, 3), states = List<step.State>()
  for reading in [1.0, 1.0, 1.0, 2.0, 3.0, 1e9, 4.0, 5.0, 6.0, 7.0, F64.nan()] {
    windows.add([reading])
    states.push(windows.steps[0].state())
  }

  expect states[..5] == [:idle, :idle, :idle, :broken, :ordinary]
  expect states[8..] == [:worn, :ordinary, :idle]
}

// The old series is flat at the new one's first level, so their chunks could be taken for the same.
test "a restarted series has just its own readings, wherever in a chunk it begins" {
  (window, first_tick) = (each(2, 8, 40), each(0..90))
  var windows = Windows.new(2, window, is_revisable: each(false, true))
  for tick in 0..first_tick {
    windows.add([F64(tick), if tick % 45 < 3 { 1e30 } else { 5.0 }])
  }

  windows.restart(1)

  var given = List<F64>()
  for tick in 0..window + 2 {
    given.push(if tick + 1 < window { 5.0 } else { F64(tick + 6) })
    windows.add([F64(first_tick + tick), given[tick]])
    recent = given.last_items(window)
    expect windows.series[1].streak.present == recent.size
    expect windows.latest(1, recent.size) == recent
    if recent.size < window {
      expect windows.statuses[1] == :incomplete and windows.steps[1].is_idle()
    } else {
      expected = pearson(List.filled_by(window, at => F64(at)), recent)
      expect windows.correlation(0, 1) is some(r) and r.is_near(expected, 1e-13)
    }
  }
}

// Feeds a distorted walk and a noisy copy of it, and checks the unit vector and the correlation at
// every tick, both in full and as the steps carry it.
fn expect_accuracy(window: Window, distortion: Distortion, ticks: Int) {
  var rng = random.new(window), level = 0.0, compared = 0, carried = F64.nan()
  var windows = Windows.new(2, window), xs = List<F64>(), ys = List<F64>()
  for tick in 0..ticks {
    level += rng.normal()
    xs.push(distort(distortion, level, tick, edit rng))
    ys.push(level + rng.normal())
    windows.add([xs[tick], ys[tick]])
    carried = step.carry(carried, windows.steps[0], windows.steps[1])
    found = windows.correlation(0, 1) else continue
    if carried.is_nan() { carried = found }
    expected = pearson(xs.last_items(window), ys.last_items(window))
    expect (found - expected).abs() < 1e-11 and (carried - expected).abs() < 1e-11
    expect_unit_vector(windows, xs.last_items(window))
    compared += 1
  }

  expect compared > ticks / 10
}

fn expect_unit_vector(windows: Windows, readings: [F64]) {
  var unit = windows.latest(0, readings.size)
  expect unit == readings
  (windows.series[0].sums else panic("the series is varying")).normalize(edit unit)
  for at, component in normalized(readings) { expect (unit[at] - component).abs() < 1e-9 }
}

test "awkward readings don't spoil a correlation or a unit vector" {
  expect_accuracy(each(2, 3, 10, 50), each(Distortion.all), 600)
}

// A correlation can take on an error at any tick, as from the other series' sums. Each step then
// multiplies that error by its `shrink`.
test "no run of ordinary steps magnifies an error more than eight times" {
  (window, distortion) = (each(2, 3, 10, 50, 300), each(Distortion.all))
  var rng = random.new(window), windows = Windows.new(1, window), magnified = 1.0
  for tick in 0..3000 {
    spike = if rng.chance(0.3 / F64(window)) { F64(2.0).pow(9.0 * rng.float()) } else { 0.0 }
    windows.add([distort(distortion, spike + rng.normal(), tick, edit rng)])
    taken = windows.steps[0]
    magnified = if taken.spoils_correlations() { 1.0 } else { max(magnified * taken.shrink(), 1.0) }
    expect magnified <= 8.0
  }
}

test "errors don't build up over a long run" { expect_accuracy(8, :plain, 50_000) }

test "a steady series is seldom added up afresh" {
  var rng = random.new(1), windows = Windows.new(1, 100), refits = 0
  for _ in 0..50_000 {
    origin = windows.series[0].sums?.frame.origin
    windows.add([1e6 + rng.normal()])
    if windows.series[0].sums?.frame.origin != origin { refits += 1 }
  }

  expect 2 <= refits <= 10
}

// A worn step costs a whole window's work, for the series and for each of its bonds. The series
// are noise, a walk, a counter, a cycle and rare events.
test "a plain series' step is worn at most once a window on average, however long that is" {
  window = each(100, 3600, 40_000, 150_000)
  var rng = random.new(window), windows = Windows.new(5, window), readings = [0.0; 5]
  var worn_counts = [0; 5]
  for tick in 0..4 * window {
    readings = [
      rng.float(),
      readings[1] + rng.float() - 0.5,
      readings[2] + rng.float(),
      (20.0 * F64(tick) / F64(window)).sin(),
      F64(Int(tick % (window / 5) == 0)),
    ]

    windows.add(readings)
    if tick < window { continue }
    for id, taken in windows.steps { worn_counts[id] += Int(taken.spoils_correlations()) }
  }

  expect worn_counts.max() is some(most) and most <= 3
}

// Series 0 and 1 die away from the start, and series 0 wakes up for a while. Their lulls begin in
// every part of a chunk, and a slow one's is after the first leg.
test "a series that dies away is compared as accurately, from just its oldest readings" {
  (window, rate) = each((50, 0.01), (300, 0.6), (10_000, 0.989))
  (floor, ticks) = (each(0.0, 7.0), min(window, 300))
  var rng = random.new(window), windows = Windows.new(3, window), heights = [1.0, -3.0]
  var given = List.filled(3, List<F64>()), shortest = window, carried = [F64.nan(); 2]
  for tick in 0..window + ticks {
    heights = [heights[0] * rate, heights[1] * rate * rate]
    if tick == window + ticks / 2 { heights[0] = 1e-3 * (given[0][tick - window] - floor) }
    readings = [floor + heights[0] * (1.0 + rng.float()), heights[1], rng.float()]
    for id, reading in readings { given[id].push(reading) }
    windows.add(readings)
    for at, edit correlation in carried {
      correlation = step.carry(correlation, windows.steps[0], windows.steps[at + 1])
      found = windows.correlation(0, at + 1) else continue
      if correlation.is_nan() { correlation = found }
      expected = pearson(given[0].last_items(window), given[at + 1].last_items(window))
      expect found.is_near(expected, 1e-12) and correlation.is_near(expected, 1e-12)
      shortest = min(shortest, windows.count_before_lulls(0, 2))
    }
  }

  expect shortest < window / 2
}

test "fresh sums aren't worn, wherever an outlier is" {
  var readings = List.filled(2000, 1.0)
  readings[each(0, 1999)] = each(1e9, F64(1.0).nextafter(2.0))
  expect not Sums.of(readings).is_worn()
}
