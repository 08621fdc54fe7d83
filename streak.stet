// Says whether a series can be paired, from the lengths of its latest runs of readings.
//
// Readings are compared exactly, and no variance is worked out, so rounding can't make a flat
// series seem to move, or a series that barely moves seem flat.

// Products of a window's size and a number of series have to fit an Int.
pub const longest_window = 1 << 31

// It takes two readings to move at all.
pub type Window = Size where 2 <= it <= longest_window

// A series is incomplete until it has a window of readings with none missing. Then it's constant
// if they're all equal.
pub type Status = incomplete | constant | varying

// `present` counts the latest readings that aren't missing, and `equal` those of them that are
// equal to `latest`. Each counts an unbroken run, and stops at the size of the window.
pub type Streak {
  pub readonly window: Window,
  pub readonly readings: ProofOnly<List<F64>> = proof_only([]),
  latest: F64 = 0.0,
  pub readonly present: Size = 0,
  pub readonly equal: Size = 0,
}
  claim @equal <= @present <= @window and @present <= @readings.size
  claim every i in @readings.size - @present..@readings.size { @readings[i].is_finite() }
  claim every i in @readings.size - @equal..@readings.size { @readings[i] == @latest }
  claim @present == min(@window, @readings.size)
    or not @readings[@readings.size - @present - 1].is_finite()
  claim @equal == @present or (@equal > 0 and @readings[@readings.size - @equal - 1] != @latest)

pub fn Streak.new(window: Window) -> Streak {
  claim result.window == window and result.readings.is_empty()

  Streak { window }
}

pub fn Streak.add(edit self, reading: F64) {
  claim @window == old @window and identical(@readings, old @readings + [reading])

  if reading.is_finite() {
    @present = min(@present + 1, @window)
    @equal = if reading == @latest { min(@equal + 1, @window) } else { 1 }
    @latest = reading
  } else {
    @present = 0
    @equal = 0
  }

  @readings = proof_only(@readings + [reading])
}

pub fn Streak.status(self) -> Status {
  claim result == status_of(@readings, @window)

  @status_over(@window)
}

// The status that the series would have with a shorter window.
pub fn Streak.status_over(self, count: Window) -> Status {
  require count <= @window

  claim result == status_of(@readings, count)

  if @present < count { :incomplete } else if @equal >= count { :constant } else { :varying }
}

// The status that a series should have, given all of its readings so far.
pub spec fn status_of(readings: [F64], window: Window) -> Status {
  start = readings.size - window
  if start < 0 or any i in start..readings.size { not readings[i].is_finite() } {
    return :incomplete
  }

  if every i in start..readings.size { readings[i] == readings[start] } {
    :constant
  } else {
    :varying
  }
}
