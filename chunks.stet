// A list of chunks of readings, whose room comes from a pool. A chunk can give its room up, or
// share that of the chunk before it.

// All chunks whose readings don't matter have this place. It's never written.
const nowhere: u32 = 0

// Each of this many chunks can have a place of its own, besides `nowhere`.
pub const most_chunks = (1 << 32) - 1

pub type ChunkSize = Size where 1 <= it <= 1 << 20

// `places` has each chunk's place in `pool`, counted in chunks. The pool has `place_count` places.
pub type Chunks {
  pub readonly size: ChunkSize,
  pub readonly places: List<u32>,
  pub readonly place_count: Size = 1,
  pool: List<F64>,
  unused: List<u32> = [],
}
  // The pool never has more room than it would take if nothing were shared.
  claim 1 <= @place_count <= @places.size + 1 and @places.size <= most_chunks
  claim @pool.size == @place_count * @size
  claim every place in @places { place < @place_count }

  // Only neighbors share a place.
  claim every b in 0..@places.size {
    every a in 0..b {
      if @places[a] == @places[b] and @places[a] != nowhere {
        @places[a + 1] == @places[a] and @places[b - 1] == @places[b]
      }
    }
  }

  // Each other place is either some chunk's, or listed once as unused.
  claim every place in @unused { nowhere < place < @place_count and not @places.has(place) }
  claim every j in 0..@unused.size {
    every i in 0..j { @unused[i] != @unused[j] }
  }
  claim every place in 1..@place_count { has_place(@places, place) or has_place(@unused, place) }

  claim every method { @size == old @size and @places.size == old @places.size }

pub fn Chunks.new(count: Size, size: ChunkSize) -> Chunks {
  proved require count <= most_chunks

  claim result.size == size and result.places.size == count
  claim every at in 0..count { not result.is_joined(at) }

  // This takes only addresses until it's used, and saves moving the pool as it grows.
  var pool = List.filled(size, 0.0)
  pool.reserve_exact(count * size)
  Chunks { size, places: List.filled(count, nowhere), pool }
}

pub inline fn Chunks.get(self, at: Size) -> [F64] {
  proved require at < @places.size

  claim result.size == @size and every offset, x in result { identical(x, @value(at, offset)) }

  start = Int(@places[at]) * @size
  @pool[start..start + @size]
}

// Swaps a reading with one of a chunk's. The caller has kept the chunk's place, as that's quicker.
pub inline fn Chunks.swap(
  edit self,
  at: ProofOnly<Size>,
  place: u32,
  offset: Size,
  edit reading: F64,
) {
  proved require @is_own(at) and @places[at] == place and offset < @size

  claim identical(@places, old @places)
  claim identical(reading, (old self).value(at, offset))
    and identical(@value(at, offset), old reading)
  claim every other in 0..@places.size {
    every k in 0..@size {
      (other == at and k == offset) or identical(@value(other, k), (old self).value(other, k))
    }
  }

  swap(edit reading, edit @pool[Int(place) * @size + offset])
}

// Gives a chunk a place of its own, and returns it. No chunk's readings change.
pub fn Chunks.open(edit self, at: Size) -> u32 {
  proved require at < @places.size and not @is_joined(at)

  claim @is_own(at) and result == @places[at]
  claim if (old self).is_own(at) { result == (old @places)[at] }
  claim every other in 0..@places.size { @has_same_readings(old self, other) }
  claim every other in 0..@places.size { other == at or @places[other] == (old @places)[other] }
  claim every other in 0..@places.size {
    if @is_joined(other) { (old self).is_joined(other) }
  }

  place = @places[at]
  if place != nowhere and @places.get(at + 1) != place { return place }
  if @unused.pop() is some(free) {
    @places[at] = free
  } else {
    proof has_room(@places, @place_count, at)
    @places[at] = u32(@place_count)
    @place_count += 1
    @pool.grow_by(@size, 0.0)
  }

  @pool.copy_items(Int(place) * @size, Int(@places[at]) * @size, @size)
  @places[at]
}

// Changes one reading of any chunk. The chunks from `first` up to it may get places of their own.
pub fn Chunks.set(edit self, first: Size, at: Size, offset: Size, reading: F64) {
  proved require first <= at < @places.size and offset < @size and not @is_joined(first)

  claim identical(@value(at, offset), reading)
  claim every other in 0..@places.size {
    every k in 0..@size {
      (other == at and k == offset) or identical(@value(other, k), (old self).value(other, k))
    }
  }

  claim @keeps_own(old self)

  // Only neighbors may share a place, so a shared one is left from the first of its chunks on.
  if at > first and @places[at] == @places[at - 1] {
    for earlier in first..at { _ = @open(earlier) }
  }

  var held = reading
  place = @open(at)
  @swap(proof_only(at), place, offset, edit held)
}

// Has a chunk give up its place, and take the readings of the one before it.
pub fn Chunks.share(edit self, at: Size) {
  proved require at > 0 and @is_own(at)

  claim every k in 0..@size { identical(@value(at, k), (old self).value(at - 1, k)) }
  claim every other in 0..@places.size {
    other == at
      or (@is_unchanged(old self, other) and @is_joined(other) == (old self).is_joined(other))
  }

  @unused.push(@places[at])
  @places[at] = @places[at - 1]
}

// Has a chunk give up its place. Its readings are then unknown.
pub fn Chunks.forget(edit self, at: Size) {
  proved require at < @places.size and not @is_joined(at)

  claim not @is_joined(at + 1)
  claim every other in 0..@places.size { other == at or @is_unchanged(old self, other) }
  claim every other in 0..@places.size {
    if @is_joined(other) { (old self).is_joined(other) }
  }

  place = replace(edit @places[at], nowhere)
  if place != nowhere and @places.get(at + 1) != place { @unused.push(place) }
}

// Starts to fetch the reading at an offset in a place.
pub inline fn Chunks.prefetch(self, place: u32, offset: Size) {
  @pool.prefetch(Int(place) * @size + offset)
}

// The claims above are written in these terms.

pub spec fn Chunks.value(self, at: Int, offset: Int) -> F64 {
  place = @places.get(at) else return 0.0
  @pool.get(place * @size + offset) else 0.0
}

// Whether a chunk shares its place with the one before it.
pub spec fn Chunks.is_joined(self, at: Int) -> Bool {
  0 < at < @places.size and @places[at] != nowhere and @places[at] == @places[at - 1]
}

// Whether a chunk has a place that it shares with no other, so that it can be written.
pub spec fn Chunks.is_own(self, at: Int) -> Bool {
  0 <= at < @places.size
    and @places[at] != nowhere
    and not @is_joined(at)
    and not @is_joined(at + 1)
}

pub spec fn Chunks.has_same_readings(self, before: Chunks, at: Int) -> Bool {
  every k in 0..@size { identical(@value(at, k), before.value(at, k)) }
}

pub spec fn Chunks.is_unchanged(self, before: Chunks, at: Int) -> Bool {
  @places.get(at) == before.places.get(at) and @has_same_readings(before, at)
}

// Whether no more chunks share a place than before, and those that had their own still have it.
pub spec fn Chunks.keeps_own(self, before: Chunks) -> Bool {
  every at in 0..@places.size {
    (if @is_joined(at) { before.is_joined(at) })
      and if before.is_own(at) { @places[at] == before.places[at] }
  }
}

spec fn has_place(places: [u32], place: Int) -> Bool {
  any one in places { one == place }
}

// If every place is taken, and one chunk has none of its own, there are fewer places than chunks.
proof fn has_room(places: [u32], count: Int, at: Int) {
  require 0 <= at < places.size
    and count >= 1
    and every place in 1..count { has_place(places, place) }
  require places[at] == nowhere or places.get(at + 1) == places[at]

  claim count <= places.size

  others = places.without(at).map(place => Int(place))

  prove every place in 1..count { others.has(place) }
  pigeonhole(range_list(1, count), place => place, others)
}
