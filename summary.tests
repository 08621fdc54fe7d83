import random
import ./tests/plain { dot, normalized, pearson }

fn wave(window: Window, k: Int) -> List<F64> { waves(window).map(values => values[k]) }

fn summarize(readings: [F64]) -> Summary {
  shape = normalized(readings)
  var spectrum: Spectrum = [0.0; wave_count]
  for k in 0..wave_count { spectrum[k] = dot(shape, wave(readings.size, k)) }
  Summary.of(spectrum, spread: 1.0)
}

fn Summary.ceiling(self, other: Summary) -> F32 {
  math.dot(@components, other.components).abs() + @rest * other.rest
}

test "the waves are perpendicular, and have a mean of 0 and a length of 1 or 0" {
  window = each(2..=20)
  for j in 0..wave_count {
    expect wave(window, j).sum().abs() < 1e-13
    for k in 0..wave_count {
      expected = if j == k and 2 * (k / 2 + 1) < window { 1.0 } else { 0.0 }
      expect (dot(wave(window, j), wave(window, k)) - expected).abs() < 1e-13
    }
  }
}

// The waves cover all of a window of 3 or 17, so there the ceiling has only its slack to spare.
test "a ceiling is above the correlation" {
  window = each(2, 3, 16, 17, 60)
  var rng = random.new(window)
  for _ in 0..100 {
    a = List.filled_by(window, _ => rng.normal())
    share = rng.normal()
    b = a.map(x => share * x + 0.3 * rng.normal())
    expect F64(summarize(a).ceiling(summarize(b))) > pearson(a, b).abs() + slack / 2.0
  }
}

test "slow waves of different frequencies are ruled out" {
  expect summarize(wave(100, 0)).ceiling(summarize(wave(100, 5))) < 0.001
}
