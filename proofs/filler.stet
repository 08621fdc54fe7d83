// The lemmas that filler.stet's proofs use.
part of filler

// What comes later doesn't change how a reading is filled.
proof fn keeps_sources(earlier: [F64], readings: [F64]) {
  require earlier.size <= readings.size and identical(earlier, readings[..earlier.size])

  claim every tick: Int {
    if tick < earlier.size { source_of(readings, tick) == source_of(earlier, tick) }
  }
}

proof fn fills_one_more(earlier: [F64], reading: F64, longest_gap: Int) {
  spec readings = earlier + [reading]

  claim identical(
    filled(readings, longest_gap),
    filled(earlier, longest_gap) + [filled(readings, longest_gap)[earlier.size]],
  )

  keeps_sources(earlier, readings)
}

// A window's fills lose the tick that leaves it, and gain the one that enters.
proof fn slides_fills(earlier: [F64], reading: F64, window: Int, longest_gap: Int) {
  spec (readings, tick) = (earlier + [reading], earlier.size)
  spec before = fills_between(earlier, tick - window, tick, longest_gap)

  require window > 0

  claim fills_between(readings, tick + 1 - window, tick + 1, longest_gap)
    == (if before.first() == tick - window { before[1..] } else { before })
      + (if is_filled(readings, tick, longest_gap) { [tick] } else { [] })

  spec staying = fills_between(earlier, tick + 1 - window, tick, longest_gap)
  keeps_sources(earlier, readings)
  prove fills_between(readings, tick + 1 - window, tick, longest_gap) == staying
  prove range_list(tick - window, tick) == [tick - window] + range_list(tick + 1 - window, tick)
  prove range_list(tick + 1 - window, tick + 1) == range_list(tick + 1 - window, tick) + [tick]
  prove before
    == if is_filled(earlier, tick - window, longest_gap) {
      [tick - window] + staying
    } else {
      staying
    }

  prove every one in staying { one > tick - window }
}
