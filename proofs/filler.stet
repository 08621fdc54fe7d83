// The lemmas that filler.stet's proofs use.
part of filler

// What comes later doesn't change how a reading is filled.
proof fn keeps_source(earlier: [F64], readings: [F64], tick: Int) {
  require tick < earlier.size <= readings.size and identical(earlier, readings[..earlier.size])

  claim source_of(readings, tick) == source_of(earlier, tick)

  if tick >= 0 { keeps_source(earlier, readings, tick - 1) }
}

proof fn keeps_fills(earlier: [F64], readings: [F64], start: Int, end: Int, longest_gap: Int) {
  require end <= earlier.size <= readings.size and identical(earlier, readings[..earlier.size])
  decreases end - start

  claim fills_between(readings, start, end, longest_gap)
    == fills_between(earlier, start, end, longest_gap)

  // An importer's release doesn't get proofs/found, so this induction is spelled out.
  if start < end {
    keeps_source(earlier, readings, end - 1)
    keeps_fills(earlier, readings, start, end - 1, longest_gap)
    prove range_list(start, end) == range_list(start, end - 1) + [end - 1]
  }
}

// A window's fills lose the tick that leaves it, and gain the one that enters.
proof fn slides_fills(earlier: [F64], reading: F64, window: Int, longest_gap: Int) {
  spec (readings, tick) = (earlier + [reading], earlier.size)
  spec before = fills_between(earlier, tick - window, tick, longest_gap)

  require window > 0

  claim fills_between(readings, tick + 1 - window, tick + 1, longest_gap)
    == (if before.first() == tick - window { before[1..] } else { before })
      + (if is_filled(readings, tick, longest_gap) { [tick] } else { [] })

  spec staying = fills_between(earlier, tick + 1 - window, tick, longest_gap)
  keeps_fills(earlier, readings, tick + 1 - window, tick, longest_gap)
  prove range_list(tick - window, tick) == [tick - window] + range_list(tick + 1 - window, tick)
  prove range_list(tick + 1 - window, tick + 1) == range_list(tick + 1 - window, tick) + [tick]
  prove before
    == if is_filled(earlier, tick - window, longest_gap) {
      [tick - window] + staying
    } else {
      staying
    }

  prove every one in staying { one > tick - window }
}

pub proof fn keeps_filled(earlier: [F64], readings: [F64], longest_gap: Int) {
  require earlier.size <= readings.size and identical(earlier, readings[..earlier.size])

  claim identical(filled(earlier, longest_gap), filled(readings, longest_gap)[..earlier.size])
}

// Whether a longest gap of 0 leaves the readings and their status as they are.
pub spec fn is_as_unfilled(readings: [F64], window: Window, most_filled: Int) -> Bool {
  identical(filled(readings, 0), readings)
    and fill_count(readings, window, 0) == 0
    and status_of(readings, window, 0, most_filled) == streak.status_of(readings, window)
}

pub proof fn fills_nothing(readings: [F64], window: Window, most_filled: Size) {
  claim is_as_unfilled(readings, window, most_filled)
}

// The filled window of a varying series is whole, and isn't constant.
pub proof fn varies_when_filled(
  readings: [F64],
  window: Window,
  longest_gap: Size,
  most_filled: Size,
) {
  claim if status_of(readings, window, longest_gap, most_filled) == :varying {
    streak.status_of(filled(readings, longest_gap), window) == :varying
  }
}

pub proof fn varies_only_if_fit(
  readings: [F64],
  window: Window,
  longest_gap: Size,
  most_filled: Size,
) {
  claim if status_of(readings, window, longest_gap, most_filled) == :varying {
    is_fit_to_pair(readings, window, longest_gap, most_filled)
  }
}
