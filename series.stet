// One series' window of readings, with its status and its sliding sums.
import ./step { Step }
import ./streak { Status, Streak, Window }
import ./sums { Sums, Weights }

// Each reading overwrites the oldest one in `ring`. Series that get their readings together have
// their rings in the same order, which is all that a correlation needs.
pub type Series { pub readonly streak: Streak, ring: List<F64>, next_slot: Size, sums: Sums? }
  claim @ring.size == @streak.window and @next_slot < @ring.size
  claim (@sums is not none) == (@streak.status() == :varying)

pub fn Series.new(window: Window) -> Series {
  claim result.streak.window == window and result.streak.readings.is_empty()

  Series { streak: Streak.new(window), ring: List.filled(window, 0.0), next_slot: 0, sums: none }
}

// The step is broken if the series has just begun to vary, or its sums have worn out.
pub inline fn Series.add(edit self, reading: F64, weights: Weights) -> Step {
  claim @streak.window == old @streak.window
  claim identical(@streak.readings, old @streak.readings + [reading])

  slot = @next_slot
  @next_slot = if slot + 1 == @ring.size { 0 } else { slot + 1 }
  leaving = replace(edit @ring[slot], reading)
  @streak.add(reading)
  if @streak.status() != :varying {
    @sums = none
    return step.idle
  }

  if edit @sums is some(kept) {
    taken = kept.slide(leaving, reading, weights)
    if not kept.is_worn() { return taken }
  }

  @sums = Sums.of(@ring)
  step.broken
}

pub fn Series.status(self) -> Status { @streak.status() }

// The latest readings, from the oldest of them on.
pub fn Series.latest(self, count: Size) -> List<F64> {
  @ring.last_items(max(count - @next_slot, 0)) + @ring[..@next_slot].last_items(count)
}

// The length of a part of the window, over that of the whole, each with its own mean taken off.
// `part` is none if it's constant. The result is none unless the series is varying.
pub fn Series.share_of(self, part: Sums?) -> F64? {
  whole = try @sums
  (part else return 0.0).length_over(whole)
}

// Compares the two windows in full. It's none unless both series are varying.
pub fn Series.correlation(self, other: Series) -> F64? {
  require @streak.window == other.streak.window

  claim (result is not none) == (@status() == :varying and other.status() == :varying)

  sums.correlation(try @sums, @ring, try other.sums, other.ring)
}
