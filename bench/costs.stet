// Times a survey, and following every pair, beside what costs.stet predicts. Run it on one core:
//
//     stet build bench/costs.stet -o tmp/costs && STET_CORES=1 tmp/costs
import random
import /costs
import /lockstep { Watcher }
import /scout { Scout }
import /series { Windows }
import /streak { Window }

const threshold = 0.9
const turns = 5

fn noise(count: Size, edit rng: random.Rng) -> List<F64> { List.filled_by(count, _ => rng.float()) }

// Any quarter of a window has a survey, which is its longest tick.
fn time_survey(count: Size, window: Window) -> Duration {
  var watcher = Watcher.new(count, window, threshold), rng = random.new(1), longest = 0s
  for tick in 0..window + window / 4 {
    readings = noise(count, edit rng)
    start = Clock.monotonic()
    _ = watcher.tick(readings)
    if tick >= window { longest = max(longest, Clock.monotonic() - start) }
  }

  longest
}

fn time_following(count: Size, window: Window, ticks: Int) -> Duration {
  var windows = Windows.new(count, window), rng = random.new(1), scout = Scout.new(threshold)
  for _ in 0..=window { windows.add(noise(count, edit rng)) }
  start = Clock.monotonic()
  for a in 0..count {
    for b in a + 1..count { scout.put_aside(a, b) }
  }

  scout.compare_pending(windows)
  for _ in 0..ticks { scout.carry_fringe(windows, lapsed: []) }
  Clock.monotonic() - start
}

fn report(name: Str, predicted_ns: F64, times: [Duration]) {
  best = times.min() else panic("there are turns")
  (taken, predicted) = (best.float_seconds() * 1e3, predicted_ns / 1e6)
  Console.print("{name}: {taken.to_fixed(2)} ms, and {predicted.to_fixed(2)} ms predicted")
}

fn main() {
  for window in [60, 360, 3600] {
    for count in [300, 5000] {
      times = List.filled_by(turns, _ => time_survey(count, window))
      name = "window {window}, a survey of {count}"
      report(name, costs.survey_time(count, window), times)
    }

    for ticks in [0, window / 8] {
      times = List.filled_by(turns, _ => time_following(300, window, ticks))
      name = "window {window}, following 300 for {ticks} ticks"
      report(name, costs.following_time(300, window, ticks), times)
    }
  }
}
