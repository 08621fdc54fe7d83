import random
import ./checks/plain { normalized, pearson }

fn wave(size: Size, k: Int) -> List<F64> {
  var values = List<F64>()
  for segment in Waves.new(size).segments { values.grow_to(segment.end, segment.heights[k]) }
  values
}

fn summarize(readings: [F64]) -> Summary {
  Summary.of(normalized(readings), Waves.new(readings.size))
}

fn Summary.ceiling(self, other: Summary) -> F32 {
  math.dot(@components, other.components).abs() + @rest * other.rest
}

test "the waves are perpendicular, and have a length of 1 or 0" {
  size = each(1, 2, 3, 4, 15, 16, 17, 18, 47, 48, 49, 100, 311)
  waves = List.filled_by(wave_count, k => wave(size, k))
  for j, a in waves {
    expect a.size == size
    for k, b in waves {
      expect (math.dot(a, b) - if j == k and k + 1 < size { 1.0 } else { 0.0 }).abs() < 1e-13
    }
  }
}

test "a summary holds nearly all of a trend" {
  expect summarize(List.filled_by(each(20, 100, 311), tick => F64(tick))).rest < 0.06
}

// The waves cover all of a window of 3 or 17, so there the ceiling has only its slack to spare.
test "a ceiling is above the correlation" {
  window = each(2, 3, 16, 17, 60)
  var rng = random.new(window)
  for _ in 0..100 {
    a = List.filled_by(window, _ => rng.normal())
    share = rng.normal()
    b = a.map(x => share * x + 0.3 * rng.normal())
    expect F64(summarize(a).ceiling(summarize(b))) > pearson(a, b).abs() + slack / 2.0
  }
}

test "slow waves of different frequencies are ruled out" {
  expect summarize(wave(96, 0)).ceiling(summarize(wave(96, 5))) < 0.001
}
