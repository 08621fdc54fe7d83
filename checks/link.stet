// A made-up network that loses readings, and delivers most of them late. Its hosts may be replaced.
import lockstep { Watcher }
import random

// At each tick, a series goes down with the chance `loss`, for up to `longest_outage` ticks. With
// the chance `turnover` it's replaced. The other fields are the watcher's limits.
pub data Terms {
  loss: F64 = 0.0,
  longest_outage: Int = 1,
  turnover: F64 = 0.0,
  longest_gap: Int = 0,
  most_filled: Int = 0,
  lateness: Int = 0,
}

pub fn Terms.watcher(self, count: Size, window: Int, threshold: F64) -> Watcher {
  Watcher.new(count, window, threshold, @longest_gap, @most_filled, @lateness)
}

pub data Late { id: Size, tick: Int, due: Int, reading: F64 }

pub type Link { terms: Terms, up_at: List<Int>, held: List<Late>, rng: random.Rng }

pub fn Link.new(terms: Terms, count: Size) -> Link {
  Link { terms, up_at: List.filled(count, 0), held: [], rng: random.new(count) }
}

// Chooses the series that are replaced before a tick. What's held back of those never turns up.
pub fn Link.retire(edit self) -> List<Size> {
  var retired = List<Size>()
  if @terms.turnover == 0.0 { return retired }
  for id in 0..@up_at.size {
    if @rng.chance(@terms.turnover) { retired.push(id) }
  }

  @held.retain(late => not retired.has(late.id))
  retired
}

// Holds some of a tick's readings back.
pub fn Link.withhold(edit self, tick: Int, edit readings: [F64]) {
  for id, edit reading in readings {
    if @rng.chance(@terms.loss) { @up_at[id] = tick + 1 + @rng.below(@terms.longest_outage) }
    if tick >= @up_at[id] { continue }
    if @terms.lateness > 0 and reading.is_finite() and @rng.chance(0.95) {
      @held.push(Late { id, tick, due: tick + 1 + @rng.below(@terms.lateness), reading })
    }

    reading = lockstep.missing
  }
}

// Gives the watcher the readings that turn up just before a tick, and returns them.
pub fn Link.deliver(edit self, tick: Int, edit watcher: Watcher) -> List<Late> {
  var arrived = @held.filter(late => late.due == tick)
  @held.retain(late => late.due > tick)
  @rng.shuffle(edit arrived)
  for late in arrived { watcher.give_late(late.id, tick - late.tick, late.reading) }
  arrived
}
