// Compares the built package with a full comparison, at sizes that are too large for the tests.
import lockstep { Pair, Watcher }
import math
import random
import /checks/plain { normalized }

data Mismatch { pair: Pair, correlation: F64 }
data TooFewBonds { count: Size }

// The series are walks on a large offset, and noises that share a source. Each has a spike, which
// has left the window by the end.
fn compare(count: Size, window: Int, ticks: Int, threshold: F64) {
  var watcher = Watcher.new(count, window, threshold), rng = random.new(window)
  var history = List.filled(count, List<F64>()), levels = List.filled(count, 1e9)
  for tick in 0..ticks {
    shared_noise = rng.normal()
    var readings = List<F64>()
    for id in 0..count {
      levels[id] += rng.normal() + F64(id % 7 - 3) * shared_noise
      reading = if id % 2 == 0 { levels[id] } else { rng.normal() + F64(id % 5 - 2) * shared_noise }
      readings.push(
        if tick == id % (ticks - window) { reading + 1e3.powi(id % 6) } else { reading }
      )
      history[id].push(readings[id])
    }

    _ = watcher.tick(readings)
  }

  reported = Map.of(watcher.bonds(), bond => (bond.pair, bond.correlation))
  if reported.size < count / 2 { fail TooFewBonds { count: reported.size } }
  shapes = history.map(readings => normalized(readings.last_items(window)))
  for first in 0..count {
    for second in first + 1..count {
      pair = Pair { first, second }
      correlation = math.dot(shapes[first], shapes[second])
      is_right = match reported.get(pair) {
        some(found) => (found - correlation).abs() < 1e-10 and correlation.abs() > threshold - 1e-9
        none => correlation.abs() < threshold + 1e-9
      }

      if not is_right { fail Mismatch { pair, correlation } }
    }
  }

  Console.print("{count} series over {window} ticks: all {reported.size} bonds match")
}

fn main() {
  compare(count: 5000, window: 256, ticks: 259, threshold: 0.8)
  compare(count: 16, window: 86_400, ticks: 86_500, threshold: 0.6)
  compare(count: 12, window: 100, ticks: 100_000, threshold: 0.6)
}
