// Checks the built package on windows of up to millions of ticks, where rounding has the most room
// to add up.
import lockstep { Watcher }

data CopiesParted { tick: Int, bonds: Size }

// Thirty days of a counter that's read each second, and is nearly always 0.
fn expect_copies_bonded() {
  window = 30 * 86_400
  var watcher = Watcher.new(3, window, threshold: 1.0)
  for tick in 0..window + 10 {
    errors = if tick == 0 { 38.0 } else if tick == 20 { 10.0 } else { 0.0 }
    _ = watcher.tick([errors, errors, 1.8 * errors + 32.0])
    bonds = watcher.bonds().size
    if tick + 1 >= window and bonds != 3 { fail CopiesParted { tick, bonds } }
  }
}

fn main() {
  expect_copies_bonded()
  Console.print("copies stay bonded over a long window")
}
