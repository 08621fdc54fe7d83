import random
import ./tests/helpers/audit { enough_for_surveys }

test "there are surveys among as many series as other tests expect" {
  expect costs.few_series(stride: each(0, 1, 10, 10_000)) < enough_for_surveys
}

// The surveys in the window after the first, while `dying` of the series die away toward `floor`.
fn survey_count(count: Size, dying: Int, rate: F64, floor: F64) -> Int {
  window = 2000
  var windows = Windows.new(count, window), search = Search.new(window, 0.9), surveys = 0
  var rng = random.new(count), readings = List.filled(count, 0.5)
  for tick in 0..2 * window {
    for id, edit x in readings {
      x = rate * x + (1.0 - rate) * if id < dying and tick >= 3 * id { floor } else { rng.float() }
    }

    windows.add(readings)
    _ = search.advance(windows)
    if tick >= window and search.ticks_left == search.plan.stride { surveys += 1 }
  }

  surveys
}

// With no dying series there are eight.
test "series that die away add few surveys, however many they are and however fast they go" {
  set_time_limit(120s)
  (count, dying) = each((100, 5), (100, 20), (100, 40), (200, 20))
  expect survey_count(count, dying, rate: each(0.5, 0.9, 0.983), floor: each(0.0, 0.25)) <= 20
}

// The spikes come at four different ticks, so most pairs aren't bonded.
test "strides are cut short until spikes that all the series have are gone" {
  (count, window) = (1200, 120)
  var windows = Windows.new(count, window), search = Search.new(window, 0.9), rng = random.new(1)
  for tick in 0..window + 40 {
    windows.add(
      List.filled_by(count, id => rng.float() + if tick == 20 + id % 4 { 1e3 } else { 0.0 })
    )
    _ = search.advance(windows)
    if tick == window + 19 { expect search.plan.stride == 0 }
  }

  expect search.plan.stride == search.longest_stride
}
