import random
import ./tests/plain { Distortion, distort, normalized, pearson }

fn series_of(window: Window, readings: [F64]) -> Series {
  var series = Series.new(window)
  for reading in readings { _ = series.add(reading, Weights.of(window)) }
  series
}

test "a correlation is of the latest window" {
  a = series_of(4, [9.0, 1.0, 2.0, 3.0, 4.0])
  b = series_of(4, [-9.0, 1.0, 3.0, 2.0, 4.0])
  expect a.correlation(b) is some(r) and r.is_near(0.8, 1e-14)
}

test "a constant or incomplete series has no correlation" {
  moving = series_of(3, [1.0, 2.0, 3.0])
  other = series_of(3, [7.0, each(7.0, F64.nan()), 7.0])
  expect moving.correlation(other) is none and other.correlation(moving) is none
}

test "a spike leaves no trace once it's out of the window" {
  a = series_of(3, [1.0, 2.0, 4.0, each(1e6, 1e30, F64.max_value()), 1.0, 2.0, 3.0])
  b = series_of(3, [1.0, 2.0, 4.0, 8.0, 1.0, 3.0, 2.0])
  expect a.correlation(b) is some(r) and r.is_near(0.5, 1e-14)
}

// Feeds a distorted walk and a noisy copy of it, and checks the unit vector and the correlation at
// every tick, both in full and as the steps carry it.
fn expect_accuracy(window: Window, distortion: Distortion, ticks: Int) {
  weights = Weights.of(window)
  var rng = random.new(window), level = 0.0, compared = 0, carried = F64.nan()
  var a = Series.new(window), b = Series.new(window), xs = List<F64>(), ys = List<F64>()
  for tick in 0..ticks {
    level += rng.normal()
    xs.push(distort(distortion, level, tick, edit rng))
    ys.push(level + rng.normal())
    carried = step.carry(carried, a.add(xs[tick], weights), b.add(ys[tick], weights))
    found = a.correlation(b) else continue
    if carried.is_nan() { carried = found }
    expected = pearson(xs.last_items(window), ys.last_items(window))
    expect (found - expected).abs() < 1e-11 and (carried - expected).abs() < 1e-11
    expect_unit_vector(a, xs.last_items(window))
    compared += 1
  }

  expect compared > ticks / 10
}

fn expect_unit_vector(series: Series, readings: [F64]) {
  var unit = series.latest(readings.size)
  expect unit == readings
  (series.sums else panic("the series is varying")).normalize(edit unit)
  for at, component in normalized(readings) { expect (unit[at] - component).abs() < 1e-9 }
}

test "awkward readings don't spoil a correlation or a unit vector" {
  expect_accuracy(each(2, 3, 10, 50), each(Distortion.all), 600)
}

test "errors don't build up over a long run" { expect_accuracy(8, :plain, 50_000) }

test "a steady series is seldom added up afresh" {
  var rng = random.new(1), series = Series.new(100), refits = 0
  for _ in 0..50_000 {
    origin = series.sums?.frame.origin
    _ = series.add(1e6 + rng.normal(), Weights.of(100))
    if series.sums?.frame.origin != origin { refits += 1 }
  }

  expect 2 <= refits <= 10
}

test "fresh sums aren't worn, wherever an outlier is" {
  var readings = List.filled(2000, 1.0)
  readings[each(0, 1999)] = each(1e9, F64(1.0).nextafter(2.0))
  expect not Sums.of(readings).is_worn()
}
