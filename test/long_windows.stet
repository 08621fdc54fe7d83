// Checks the built package on windows of up to millions of ticks, where rounding has the most room
// to add up.
import lockstep { Pair, Watcher }
import math
import random
import /checks/plain { centered, length }

// The same for every window. It's a tenth of what a correlation may fall short of the threshold by.
const tolerance = 1e-11

data CopiesParted { tick: Int, bonds: Size }
data Inaccurate { window: Int, tick: Int, pair: Pair, exact: F64, found: F64? }

// Thirty days of a counter that's read each second, and is nearly always 0.
fn expect_copies_bonded() {
  window = 30 * 86_400
  var watcher = Watcher.new(3, window, threshold: 1.0)
  for tick in 0..window + 10 {
    errors = if tick == 0 { 38.0 } else if tick == 20 { 10.0 } else { 0.0 }
    _ = watcher.tick([errors, errors, 1.8 * errors + 32.0])
    bonds = watcher.bonds().size
    if tick + 1 >= window and bonds != 3 { fail CopiesParted { tick, bonds } }
  }
}

// Apart from noise, these repeat a few values, so their rounding errors all lean the same way.
type Shape = rare_spikes | on_and_off | zigzag | few_levels | noise

// The first reading holds most of the window's length. When it leaves, the errors that it has left
// behind count for several times more.
fn draw(shape: Shape, window: Int, ticks: Int, edit rng: random.Rng) -> List<F64> {
  period = rng.between(window / 8, window / 2)
  var readings = List.filled_by(ticks, tick => match shape {
    :rare_spikes => F64(Int(tick % period == 20))
    :on_and_off => F64(tick / period % 2)
    :zigzag => F64(tick % 2)
    :few_levels => F64(rng.below(3))
    :noise => rng.normal()
  })

  readings[0] += (2.5 + rng.float()) * length(centered(readings))
  readings
}

// Each series mixes two drawn ones in its own way, so that the pairs have many correlations.
fn expect_accuracy(shape: Shape, window: Int) {
  (ticks, threshold) = (window + 3000, 1e-6)
  var rng = random.new(window), watcher = Watcher.new(3, window, threshold)
  (xs, ys) = (draw(shape, window, ticks, edit rng), draw(shape, window, ticks, edit rng))
  series = List.filled_by(3, _ => {
    (x_scale, y_scale, offset) = (rng.normal(), 0.3 * rng.normal(), rng.normal())
    List.filled_by(ticks, tick => x_scale * xs[tick] + y_scale * ys[tick] + offset)
  })

  for tick in 0..ticks {
    _ = watcher.tick(series.map(one => one[tick]))
    if [window - 1, window, ticks - 1].has(tick) { expect_exact(watcher, series, window, tick) }
  }
}

// A correlation is carried for many windows at a stretch. Here nearly every tick is like the last,
// so it would round them all the same way. The first two series are perfectly correlated.
fn expect_no_drift(shape: Shape, window: Int) {
  ticks = 6 * window
  var rng = random.new(window), watcher = Watcher.new(4, window, threshold: 1e-6)
  xs = draw(shape, window, ticks, edit rng)
  series = [
    xs,
    xs.map(x => 0.1 - 0.7 * x),
    List.filled_by(ticks, tick => xs[tick] + 0.4 * F64(tick) / F64(window)),
    List.filled_by(ticks, tick => xs[tick] + 0.3 * F64(tick % 3)),
  ]

  for tick in 0..ticks {
    _ = watcher.tick(series.map(one => one[tick]))
    if (tick + 1) % window == 0 { expect_exact(watcher, series, window, tick) }
  }
}

// Beside the spike that these share, each later reading changes their correlation by less than the
// gap between two floats.
fn expect_tiny_changes_counted(window: Int) {
  var watcher = Watcher.new(2, window, threshold: 0.9)
  series = List.filled_by(2, id => List.filled_by(2 * window - 1, tick => {
    if tick < window { F64(Int(tick + 1 == window)) } else { 1e-8 * F64((tick + id) % 2) }
  }))

  for tick in 0..2 * window - 1 { _ = watcher.tick(series.map(one => one[tick])) }
  expect_exact(watcher, series, window, 2 * window - 2)
}

fn expect_exact(watcher: Watcher, series: [List<F64>], window: Int, tick: Int) {
  vectors = series.map(one => centered(one[tick + 1 - window..tick + 1]))
  for first, a in vectors {
    for second in first + 1..vectors.size {
      (pair, b) = (Pair { first, second }, vectors[second])
      exact = math.exact_dot(a, b) / (length(a) * length(b))
      found = watcher.bonds().first_where(bond => bond.pair == pair)?.correlation
      if not (found is some(r) and (r - exact).abs() < tolerance) {
        fail Inaccurate { window, tick, pair, exact, found }
      }
    }
  }
}

fn main() {
  for window in [1000, 4097, 86_400, 604_801, 3_000_000] {
    for shape in Shape.all { expect_accuracy(shape, window) }
  }

  for shape in Shape.all { expect_no_drift(shape, window: 604_801) }
  expect_tiny_changes_counted(window: 3_000_000)
  expect_copies_bonded()
  Console.print("correlations are as accurate over long windows as over short ones")
}
