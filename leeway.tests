import random
import ./checks/plain { centered, length, pearson }

test "a share is in the leeway around it" {
  share = each(0.0, 1e-200, 0.05, 0.1, 0.2, 0.5, 0.99, 1.0)
  expect Leeway.around(share, each(0.0, 0.2, 4.0), each(0.0, 0.1)).has(share)
}

// The readings outside the cores are alike in both series, and of any size, as is worst.
test "the cores of a pair that reaches the cutoff have what's needed" {
  var rng = random.new(each(1..=4))
  most_bits = each(6, 16)
  for _ in 0..500 {
    (likeness, height) = (3.0 * rng.normal(), rng.normal().ldexp(rng.between(-3, most_bits)))
    a = List.filled_by(12, at => if at < 10 { rng.normal() } else { height })
    b = List.filled_by(12, at => likeness * a[at] + if at < 10 { rng.normal() } else { 0.0 })
    shares = [a, b].map(x => length(centered(x[..10])) / length(centered(x)))
    bounds = shares.map(share => Leeway.around(share, 0.0, 0.0).bounds())
    need = needed(bounds[0], bounds[1], rough(pearson(a, b).abs()))
    expect pearson(a[..10], b[..10]).abs() >= F64(need)
  }
}

test "steady series need nearly the cutoff, and a lone spike can't pair with them" {
  steady = Leeway.around(0.95, 0.1, 0.1).bounds()
  spike = Leeway.around(0.0, 0.0, 0.1).bounds()
  expect needed(steady, steady, 0.9) > 0.86
  expect needed(steady, spike, each(0.5, 0.9)) > 1.0
  expect needed(spike, spike, 0.9) <= 0.0
}
