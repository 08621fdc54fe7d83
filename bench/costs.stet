// Times a survey, and following every pair, beside what costs.stet predicts. Run it on one core:
//
//     stet build bench/costs.stet -o tmp/costs && STET_CORES=1 tmp/costs
import random
import /costs
import /scout { Scout }
import /search { Search }
import /series { Windows }
import /streak { Window }

const cutoff = 0.9

fn windows_of_noise(count: Size, window: Window) -> Windows {
  var windows = Windows.new(count, window), rng = random.new(1)
  for _ in 0..=window { windows.add(List.filled_by(count, _ => rng.float())) }
  windows
}

// A new search begins with a survey.
fn survey(windows: Windows) {
  var search = Search.new(windows.size, cutoff)
  _ = search.advance(windows)
}

fn follow(windows: Windows, ticks: Int) {
  count = windows.series.size
  var scout = Scout.new(cutoff)
  for a in 0..count {
    for b in a + 1..count { scout.put_aside(a, b) }
  }

  scout.compare_pending(windows)
  for _ in 0..ticks { scout.carry_fringe(windows, lapsed: []) }
}

// Prints the best of a few times.
fn report(name: Str, predicted_ns: F64, work: fn()) {
  var best = 1h
  for _ in 0..5 {
    start = Clock.monotonic()
    work()
    best = min(best, Clock.monotonic() - start)
  }

  (taken, predicted) = (best.float_seconds() * 1e3, predicted_ns / 1e6)
  Console.print("{name}: {taken.to_fixed(2)} ms, and {predicted.to_fixed(2)} ms predicted")
}

fn main() {
  for window in [60, 360, 3600] {
    for count in [300, 5000] {
      windows = windows_of_noise(count, window)
      name = "window {window}, a survey of {count}"
      report(name, costs.survey_time(count, window), () => survey(windows))
    }

    windows = windows_of_noise(300, window)
    for ticks in [0, window / 8] {
      name = "window {window}, following 300 for {ticks} ticks"
      report(name, costs.following_time(300, window, ticks), () => follow(windows, ticks))
    }
  }
}
