// The lemmas that series.stet's proofs use.
part of series

proof fn has_history(all: Windows, id: Size) {
  require id < all.series.size

  spec (shard, within) = (id / all.shard_size, id % all.shard_size)

  claim shard < all.histories.size and within < all.histories[shard].series_count()
  claim has_readings(all.histories[shard], within, all.series[id].streak)
}

proof fn has_one_more(
  earlier: History,
  history: History,
  id: Int,
  was: Streak,
  now: Streak,
  reading: F64,
) {
  require has_readings(earlier, id, was) and history.window == earlier.window
  require history.is_revisable == earlier.is_revisable
  require now.window == was.window and identical(now.readings, was.readings + [reading])
  require identical(history.recent(id, 0), reading)
  require every age in 1..history.window {
    identical(history.recent(id, age), earlier.recent(id, age - 1))
  }

  claim has_readings(history, id, now)
}

// A revision of one series leaves each history with its own series' readings.
proof fn remembers_revised(
  before: Windows,
  history: History,
  series: [Series],
  id: Size,
  readings: [F64],
) {
  spec (size, shard, within) = (before.shard_size, id / before.shard_size, id % before.shard_size)

  require id < series.size and series.size == before.series.size and shard < before.histories.size
  require history.is_revisable and before.is_revisable
  require history.is_revised(before.histories[shard], within, readings, readings.size)
  require every other, one in series { other == id or identical(one, before.series[other]) }
  require series[id].streak.window == before.size
  require is_revision(series[id].streak.readings, before.series[id].streak.readings, readings)

  claim remembers(history, shard_of(series, shard, size))
  claim every k, one in before.histories { k == shard or remembers(one, shard_of(series, k, size)) }

  has_history(before, id)
  prove every k, one in shard_of(series, shard, size) {
    k == within or has_readings(before.histories[shard], k, one.streak)
  }

  prove every k in 0..before.histories.size {
    k == shard or identical(shard_of(series, k, size), shard_of(before.series, k, size))
  }
}

// Whether some readings are as they were, but for the latest.
spec fn is_revision(now: [F64], was: [F64], latest: [F64]) -> Bool {
  latest.size <= was.size and identical(now, was[..was.size - latest.size] + latest)
}
