// Awkward data to try the package on.
import random

// Ways to turn an ordinary signal into readings that are hard on sliding sums.
pub type Distortion =
  | plain
  | offset
  | last_bits
  | huge
  | tiny
  | spikes
  | level_shifts
  | growing
  | fading
  | dying
  | any_size
  | steps
  | gaps

pub fn distort(distortion: Distortion, signal: F64, tick: Int, edit rng: random.Rng) -> F64 {
  match distortion {
    :plain => signal
    :offset => 1e12 + signal
    :last_bits => 0.1 + signal * 1e-17
    :huge => F64.max_value() * (signal / (1.0 + signal.abs()))
    :tiny => signal * 1e-320
    :spikes => if rng.chance(0.03) { F64(10.0).powi(rng.below(300)) } else { signal }
    :level_shifts => signal + 1e9 * F64(tick / 40 % 2)
    :growing => signal.ldexp(7 * tick % 1900 - 950)
    :fading => signal.ldexp(950 - tick % 1900)
    :dying => signal.ldexp(950 - 20 * max(tick % 120 - 10, 0))
    :any_size => signal.ldexp(rng.below(2000) - 1000)
    :steps => (signal / 3.0).round()
    :gaps => if rng.chance(0.02) { F64.nan() } else { signal }
  }
}
