import random
import ./tests/plain { normalized, pearson }

fn glimpse_of(readings: [F64], size: Size) -> Glimpse {
  Glimpse.of(normalized(readings)[..size].map(x => F32(x)))
}

test "a ceiling is above the correlation, even if the glimpse is the whole window" {
  window = each(2, 33, 500)
  size = each(1, window / 2, window)
  var rng = random.new(window)
  for _ in 0..30 {
    a = List.filled_by(window, _ => rng.normal())
    share = rng.normal()
    b = a.map(x => share * x + 0.1 * rng.normal())
    expect glimpse_of(a, size).ceiling(glimpse_of(b, size)) > pearson(a, b).abs()
  }
}

test "a quarter of the window rules out nearly all unrelated noises" {
  size = size_for(256, 0.9)
  var rng = random.new(1)
  glimpses = List.filled_by(200, _ => glimpse_of(List.filled_by(256, _ => rng.normal()), size))
  expect size == 64
  expect glimpses[1..].count(other => glimpses[0].ceiling(other) >= 0.9) <= 4
}
