// Times a tick on made-up metrics, once their windows are full.
import lockstep { Watcher }
import math { tau }
import random

// Summaries work best on series that drift or cycle, and worst on noise.
type Workload = walks | cycles | noise

// Every hundredth series mirrors the one before it, so that even noise has some bonds.
fn advance(workload: Workload, edit readings: [F64], turns: F64, edit rng: random.Rng) {
  for id in 0..readings.size {
    readings[id] = match workload {
      _ if id % 100 == 99 => -readings[id - 1]
      :walks => readings[id] + rng.normal()
      :cycles => (tau * turns * (2.0 + F64(id % 61) / 12.0) + F64(id)).sin() + 0.2 * rng.normal()
      :noise => rng.normal()
    }
  }
}

fn time_ticks(workload: Workload, count: Size, window: Int, threshold: F64) {
  var watcher = Watcher.new(count, window, threshold)
  var rng = random.new(1), readings = List.filled(count, 0.0), spent = 0s

  // A few ticks do most of the searching, so this has to span several of those.
  timed_ticks = max(window / 2, 20)
  for tick in 0..window + timed_ticks {
    advance(workload, edit readings, F64(tick) / F64(window), edit rng)
    start = Clock.monotonic()
    _ = watcher.tick(readings)
    if tick >= window { spent += Clock.monotonic() - start }
  }

  milliseconds = spent.float_seconds() * 1000.0 / F64(timed_ticks)
  Console.print(
    "{workload.name}: {milliseconds.to_fixed(2)} ms a tick, {watcher.bonds().size} bonds"
  )
}

fn main() -> u8 {
  [count_arg, window_arg, threshold_arg] = Env.args() else return usage()
  count = Size.of(count_arg.to_int() else return usage()) else return usage()
  window = window_arg.to_int() else return usage()
  threshold = threshold_arg.to_float() else return usage()
  for workload in Workload.all { time_ticks(workload, count, window, threshold) }
  0
}

fn usage() -> u8 {
  Log.line("usage: bench SERIES WINDOW THRESHOLD")
  2
}
