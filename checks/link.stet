// A made-up network that loses readings, and delivers most of them late. Its hosts may be replaced.
import lockstep { Watcher }
import random
import ./plain { Limits }

// At each tick, a series goes down with the chance `loss`, for up to `longest_outage` ticks. With
// the chance `turnover` it's replaced. `limits` are the watcher's.
//
// A careless link delivers all that it holds back, even what the watcher has to refuse: a reading
// that's a tick too late, or is missing itself.
pub data Terms {
  loss: F64 = 0.0,
  longest_outage: Int = 1,
  turnover: F64 = 0.0,
  is_careless: Bool = false,
  limits: Limits = Limits {},
}

// Short outages, of which some are too long to fill until their readings turn up.
pub const lost_and_late = Terms {
  loss: 0.005,
  longest_outage: 4,
  limits: Limits { longest_gap: 2, most_filled: 5, lateness: 8 },
}

pub fn Terms.watcher(self, count: Size, window: Int, threshold: F64) -> Watcher {
  Limits { longest_gap, most_filled, lateness } = @limits
  Watcher.new(count, window, threshold, longest_gap, most_filled, lateness)
}

// A reading that turns up just before the tick `due`.
pub data Late { id: Size, ticks_back: Int, due: Int, reading: F64 }

pub type Link { terms: Terms, up_at: List<Int>, held: List<Late>, rng: random.Rng }

pub fn Link.new(terms: Terms, count: Size) -> Link {
  Link { terms, up_at: List.filled(count, 0), held: [], rng: random.new(count) }
}

// Chooses the series that are replaced before a tick. What's held back of those never turns up.
pub fn Link.retire(edit self) -> List<Size> {
  var retired = List<Size>()
  if @terms.turnover == 0.0 { return retired }
  for id in 0..@up_at.size {
    if @rng.chance(@terms.turnover) { retired.push(id) }
  }

  @held.retain(late => not retired.has(late.id))
  retired
}

// Holds some of a tick's readings back.
pub fn Link.withhold(edit self, tick: Int, edit readings: [F64]) {
  longest_delay = @terms.limits.lateness + Int(@terms.is_careless)
  for id, edit reading in readings {
    if @rng.chance(@terms.loss) { @up_at[id] = tick + 1 + @rng.below(@terms.longest_outage) }
    if tick >= @up_at[id] { continue }
    if @terms.is_careless or (longest_delay > 0 and reading.is_finite() and @rng.chance(0.95)) {
      ticks_back = 1 + @rng.below(longest_delay)
      @held.push(Late { id, ticks_back, due: tick + ticks_back, reading })
    }

    reading = lockstep.missing
  }
}

// The readings that turn up just before a tick, in no order.
pub fn Link.arrivals(edit self, tick: Int) -> List<Late> {
  var arrived = @held.filter(late => late.due == tick)
  @held.retain(late => late.due > tick)
  @rng.shuffle(edit arrived)
  arrived
}
