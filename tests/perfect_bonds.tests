// Bonds whose correlation is exactly on a threshold of 1, where any error could stop them.
import lockstep { Watcher }
import random

test "a perfect bond goes on as a spike leaves, after the other series has jumped in level" {
  var watcher = Watcher.new(2, window: 2, threshold: 1.0)
  for tick in 0..=1106 {
    jumping = [0.8, 0.2, 0.5][tick % 3] + if tick >= 1100 { 6.0 } else { 0.0 }
    spiking = if tick == 1102 { 60.0 } else { F64(tick % 2) }
    events = watcher.tick([jumping, spiking]).events
    if tick == 1102 {
      expect events is [:stopped(was), :started(now)]
        and was.direction == :together
        and now.direction == :opposed
    }

    if tick > 1102 { expect events == [] }
  }

  expect watcher.bonds() is [bond] and bond.direction == :opposed and bond.ticks == 5
}

// Any two series that move are perfectly correlated over two ticks. A jump in level wears one's
// sums, and a spike's leaving magnifies the pair's errors. The tolerance is a fifth of what a
// correlation may fall short of the threshold by.
test "a perfect correlation stays well within the allowance, through jumps and spikes" {
  var rng = random.new(each(1..=4))
  for _ in 0..5000 {
    var watcher = Watcher.new(2, window: 2, threshold: 1.0)
    (jump, spike) = (F64(2.0).pow(7.0 * rng.float()), F64(2.0).pow(7.0 * rng.float()))
    spike_tick = rng.between(2, 9)
    for tick in 0..12 {
      jumping = F64(tick % 2) + 0.3 * rng.float() + if tick >= 3 { jump } else { 0.0 }
      spiking = F64(tick % 2) + 0.3 * rng.float() + if tick == spike_tick { spike } else { 0.0 }
      _ = watcher.tick([jumping, spiking])
      if tick > 0 {
        expect watcher.bonds() is [bond] and bond.correlation.abs() > 1.0 - 2e-11
      }
    }
  }
}
