// The lemmas that series.stet's proofs use.
part of series

proof fn has_history(all: Windows, id: Size) {
  require id < all.series.size

  spec (shard, within) = (id / all.shard_size, id % all.shard_size)

  claim shard < all.histories.size and within < all.histories[shard].series_count()
  claim has_readings(all.histories[shard], within, all.series[id].streak)
}

proof fn has_one_more(
  earlier: History,
  history: History,
  id: Int,
  was: Streak,
  now: Streak,
  reading: F64,
) {
  require has_readings(earlier, id, was) and history.window == earlier.window
  require history.is_revisable == earlier.is_revisable
  require now.window == was.window and identical(now.readings, was.readings + [reading])
  require identical(history.recent(id, 0), reading)
  require every age in 1..history.window {
    identical(history.recent(id, age), earlier.recent(id, age - 1))
  }

  claim has_readings(history, id, now)
}
