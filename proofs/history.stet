// The terms and lemmas that history.stet's proofs use.
part of history

// Whether a ring has the readings that a saving leaves it.
spec fn is_tidied(
  all: Chunks,
  before: Chunks,
  first: Int,
  count: Int,
  last: Int,
  saving: Saving,
) -> Bool {
  every at in first..first + count {
    if at != first + last {
      saving == :keep_just_last or all.has_same_readings(before, at)
    } else if saving == :share_last {
      every k in 0..all.size { identical(all.value(at, k), before.value(at - 1, k)) }
    } else {
      all.has_same_readings(before, at)
    }
  }
}

// A saving loses none of the readings that are kept.
proof fn keeps_recent(before: History, all: Chunks, id: Int, runs: Runs, age: Int) {
  spec (count, last, size) = (before.chunk_count, before.open_chunk, before.chunks.size)
  spec slot = before.slot_of(age)
  spec saving = saving_for(runs, before.is_revisable, last, before.written, size)

  require 0 <= id < before.open.size and 0 <= age < before.kept(runs.present)
  require before.has_runs(id, runs) and before.recent(id, age).is_finite()
  require all.size == size and before.written == before.size_of(last)
  require is_tidied(all, before.chunks, id * count, count, last, saving)

  claim all.value(id * count + slot / size, slot % size) == before.recent(id, age)

  if saving == :share_last and age < before.written {
    prove before.slot_of(age + size) == slot - size
  }
}
