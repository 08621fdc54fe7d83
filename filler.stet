// Fills a series' missing readings, and says whether it has enough real ones to be paired.
part proofs/filler

import ./streak { Status, Window }

// Ticks count from 0, and -1 is none. `latest` is the real reading that came at `last_real`. The
// last one that differs from it came at `last_other`, and the last that stayed missing was due at
// `last_lost`. `fills` has the ticks of the filled readings in the window, from the oldest on.
pub type Filler {
  pub readonly window: Window,
  pub readonly longest_gap: Size,
  pub readonly readings: ProofOnly<List<F64>> = proof_only([]),
  ticks: Int = 0,
  latest: F64 = 0.0,
  last_real: Int = -1,
  last_other: Int = -1,
  last_lost: Int = -1,
  fills: Deque<Int> = Deque(),
}
  claim @ticks == @readings.size and @last_real == source_of(@readings, @ticks - 1)
  claim @last_real < 0 or identical(@latest, @readings[@last_real])
  claim -1 <= @last_other <= @last_real and -1 <= @last_lost < @ticks
  claim @last_other < 0
    or (@readings[@last_other].is_finite() and @readings[@last_other] != @latest)
  claim every tick in @last_other + 1..@ticks {
    if @readings[tick].is_finite() { @readings[tick] == @latest }
  }
  claim @last_lost < 0 or stays_missing(@readings, @last_lost, @longest_gap)
  claim every tick in @last_lost + 1..@ticks { not stays_missing(@readings, tick, @longest_gap) }
  claim @fills.items() == fills_between(@readings, @ticks - @window, @ticks, @longest_gap)

  claim every method { @is_like(old self) }

pub fn Filler.new(window: Window, longest_gap: Size) -> Filler {
  claim result.window == window and result.longest_gap == longest_gap
  claim result.readings.is_empty()

  Filler { window, longest_gap }
}

// Takes the next reading, and returns it, or what it's filled with.
pub fn Filler.add(edit self, reading: F64) -> F64 {
  claim identical(@readings, old @readings + [reading])
  claim identical(filled(@readings, @longest_gap), filled(old @readings, @longest_gap) + [result])

  proof slides_fills(@readings, reading, @window, @longest_gap)
  tick = @ticks
  @ticks += 1
  @readings = proof_only(@readings + [reading])
  if @fills.first() == tick - @window { @fills.pop_front() }
  if reading.is_finite() {
    if reading != @latest { @last_other = @last_real }
    (@latest, @last_real) = (reading, tick)
    reading
  } else if @last_real >= 0 and tick - @last_real <= @longest_gap {
    @fills.push_back(tick)
    @latest
  } else {
    @last_lost = tick
    reading
  }
}

// How many readings in the window are filled.
pub fn Filler.count(self) -> Size {
  claim result == fill_count(@readings, @window, @longest_gap)

  @fills.size
}

pub fn Filler.status(self, most_filled: Size) -> Status {
  claim result == status_of(@readings, @window, @longest_gap, most_filled)

  start = @ticks - @window
  if @last_lost >= start or @count() > most_filled { return :incomplete }
  if @last_other < start { :constant } else { :varying }
}

// The claims above are written in these terms.

pub spec fn Filler.is_like(self, other: Filler) -> Bool {
  @window == other.window and @longest_gap == other.longest_gap
}

// The status that a series should have, given all of its readings so far.
pub spec fn status_of(readings: [F64], window: Int, longest_gap: Int, most_filled: Int) -> Status {
  start = readings.size - window
  if start < 0
      or (any tick in start..readings.size { stays_missing(readings, tick, longest_gap) })
      or fill_count(readings, window, longest_gap) > most_filled {
    return :incomplete
  }

  if are_real_ones_equal(readings, start) { :constant } else { :varying }
}

// What it takes for a series to be paired, said without the terms above. Few enough readings in its
// window are missing, none of them is too long after a real one, and two real ones differ.
pub spec fn is_fit_to_pair(
  readings: [F64],
  window: Int,
  longest_gap: Int,
  most_filled: Int,
) -> Bool {
  (start, end) = (readings.size - window, readings.size)
  0 <= start <= end
    and range_list(start, end).count(tick => not readings[tick].is_finite()) <= most_filled
    and (every tick in start..end {
      any real in max(tick - longest_gap, 0)..tick + 1 { readings[real].is_finite() }
    })
    and any a in start..end {
      any b in start..end {
        readings[a].is_finite() and readings[b].is_finite() and readings[a] != readings[b]
      }
    }
}

pub spec fn are_real_ones_equal(readings: [F64], start: Int) -> Bool {
  every a in max(start, 0)..readings.size {
    every b in max(start, 0)..readings.size {
      if readings[a].is_finite() and readings[b].is_finite() { readings[a] == readings[b] }
    }
  }
}

// The readings, with each that's filled in place of the missing one.
pub spec fn filled(readings: [F64], longest_gap: Int) -> [F64] {
  range_list(0, readings.size).map(tick => {
    if is_filled(readings, tick, longest_gap) {
      readings[source_of(readings, tick)]
    } else {
      readings[tick]
    }
  })
}

// How many of the last `window` readings are filled.
pub spec fn fill_count(readings: [F64], window: Int, longest_gap: Int) -> Int {
  fills_between(readings, readings.size - window, readings.size, longest_gap).size
}

pub spec fn fills_between(readings: [F64], start: Int, end: Int, longest_gap: Int) -> [Int] {
  range_list(start, end).filter(tick => is_filled(readings, tick, longest_gap))
}

pub spec fn is_filled(readings: [F64], tick: Int, longest_gap: Int) -> Bool {
  source = source_of(readings, tick)
  0 <= source < tick and tick - source <= longest_gap
}

pub spec fn stays_missing(readings: [F64], tick: Int, longest_gap: Int) -> Bool {
  source = source_of(readings, tick)
  source < 0 or tick - source > longest_gap
}

// The tick of the last real reading at or before this one, or -1 if there's none.
pub spec fn source_of(readings: [F64], tick: Int) -> Int {
  claim result == -1 or (0 <= result <= tick < readings.size and readings[result].is_finite())
  claim if tick < readings.size {
    every later in result + 1..tick + 1 { not readings[later].is_finite() }
  }

  reading = readings.get(tick) else return -1
  if reading.is_finite() { tick } else { source_of(readings, tick - 1) }
}
