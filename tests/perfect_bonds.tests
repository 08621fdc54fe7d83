// Bonds whose correlation is exactly on a threshold of 1, where any error could stop them.
import lockstep { Watcher }

test "a perfect bond goes on as a spike leaves, after the other series has jumped in level" {
  var watcher = Watcher.new(2, window: 2, threshold: 1.0)
  for tick in 0..=1106 {
    jumping = [0.8, 0.2, 0.5][tick % 3] + if tick >= 1100 { 6.0 } else { 0.0 }
    spiking = if tick == 1102 { 60.0 } else { F64(tick % 2) }
    events = watcher.tick([jumping, spiking]).events
    if tick == 1102 {
      expect events is [:stopped(was), :started(now)]
        and was.direction == :together
        and now.direction == :opposed
    }

    if tick > 1102 { expect events == [] }
  }

  expect watcher.bonds() is [bond] and bond.direction == :opposed and bond.ticks == 5
}
