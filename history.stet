// The windows of some series that get their readings together, without what needn't be kept.
//
// Each window is a ring, in which a reading overwrites the oldest. The rings are cut into chunks,
// which come from a pool. Where a series is flat its chunks share one place, and from before a
// missing reading it keeps none, unless that reading may still come.
part proofs/history

import math
import ./chunks { ChunkSize, Chunks, most_chunks }
import ./long_sum
import ./streak { Window }
import ./sums { Frame }

// A vector's worth of readings.
const row_size = 8

// `present` counts a series' latest readings that aren't missing, and `equal` those that are equal.
pub data Runs { present: Size, equal: Size }

// Each series has `chunk_count` of the chunks, one after another. Readings go to its `open_chunk`,
// which has had `written` of them so far, and whose place is in `open` too.
pub type History {
  pub readonly window: Window,
  pub readonly is_revisable: Bool,
  chunk_count: Size,
  open_chunk: Size = 0,
  written: Size = 0,
  open: List<u32>,
  chunks: Chunks,
}
  claim @chunks.size == chunk_size_for(@window)
  claim (@chunk_count - 1) * @chunks.size < @window <= @chunk_count * @chunks.size
  claim @chunks.places.size == @open.size * @chunk_count
  claim @open_chunk < @chunk_count and @written <= @chunks.size and @next_slot() <= @window
  claim every id, place in @open { is_open(@chunks, id * @chunk_count, @open_chunk, place) }
  claim every method { @is_revisable == old @is_revisable }

pub fn History.new(series_count: Size, window: Window, is_revisable: Bool = false) -> History {
  proved require series_count * window <= most_chunks

  claim result.series_count() == series_count and result.window == window
  claim result.position() == 0 and result.is_revisable == is_revisable

  chunk_size = chunk_size_for(window)
  chunk_count = window.ceil_div(chunk_size)
  var all = Chunks.new(series_count * chunk_count, chunk_size), open = List<u32>()
  for id in 0..series_count {
    invariant every at in 0..all.places.size { not all.is_joined(at) }

    open.push(all.open(id * chunk_count))
  }

  History { window, is_revisable, chunk_count, open, chunks: all }
}

// Small chunks save more, and large ones are quicker to read. An odd number of cache lines spreads
// the slots that a tick writes over the whole cache.
fn chunk_size_for(window: Window) -> ChunkSize {
  min(((window.isqrt() / 4) | 1) * row_size, window)
}

pub fn History.series_count(self) -> Size { @open.size }

// Puts each reading in its series' ring, and what that replaces in its own place.
pub fn History.exchange(edit self, edit readings: [F64]) {
  proved require readings.size == @series_count() and not @needs_tidying()

  claim @series_count() == (old self).series_count() and @window == old @window
  claim @position() == ((old self).position() + 1) % @window
  claim every id in 0..readings.size {
    identical(@recent(id, 0), (old readings)[id])
      and identical(readings[id], (old self).recent(id, @window - 1))
      and every age in 1..@window { identical(@recent(id, age), (old self).recent(id, age - 1)) }
  }

  spec before = self
  for id, place in @open {
    invariant identical(@chunks.places, before.chunks.places) and @chunks.size == before.chunks.size
    invariant every k in 0..@open.size {
      identical(
        readings[k],
        if k < id { before.slot(k, before.next_slot()) } else { (old readings)[k] },
      )
        and every at in 0..@window {
          identical(
            @slot(k, at),
            if k < id and at == before.next_slot() {
              (old readings)[k]
            } else {
              before.slot(k, at)
            },
          )
        }
    }

    @chunks.swap(proof_only(id * @chunk_count + @open_chunk), place, @written, edit readings[id])
  }

  @written += 1
}

// Replaces a series' latest readings, from the oldest of them on.
pub fn History.revise(edit self, id: Size, readings: [F64]) {
  proved require id < @series_count() and readings.size <= @window

  claim @is_revised(old self, id, readings, readings.size)

  for at, reading in readings {
    invariant @is_revised(old self, id, readings, at)

    @set(id, readings.size - 1 - at, reading)
  }
}

fn History.set(edit self, id: Size, age: Size, reading: F64) {
  proved require id < @series_count() and age < @window

  claim @series_count() == (old self).series_count() and @window == old @window
  claim @position() == (old self).position()
  claim if reading.is_finite() { @recent(id, age) == reading }
  claim every other in 0..@series_count() {
    every k in 0..@window {
      (other == id and k == age) or identical(@recent(other, k), (old self).recent(other, k))
    }
  }

  slot = (@next_slot() + @window - 1 - age) % @window
  (chunk, offset) = (slot / @chunks.size, slot % @chunks.size)

  // This lets a flat series go on sharing its room.
  if @chunk(id, chunk)[offset] == reading { return }
  @chunks.set(id * @chunk_count, id * @chunk_count + chunk, offset, reading)
}

// Whether the open chunks are full.
pub fn History.needs_tidying(self) -> Bool { @written == @size_of(@open_chunk) }

// Saves what room the series' runs allow, and opens the next chunks. Only the readings that are
// present are kept, unless the history is revisable.
pub fn History.tidy(edit self, runs: [Runs]) {
  proved require runs.size == @series_count() and @needs_tidying()

  claim @series_count() == (old self).series_count() and @window == old @window
  claim @position() == (old self).position()
  claim not @needs_tidying()
  claim every id, one in runs {
    if (old self).has_runs(id, one) {
      every age in 0..@kept(one.present) {
        if (old self).recent(id, age).is_finite() { @recent(id, age) == (old self).recent(id, age) }
      }
    }
  }

  spec before = self
  (count, last) = (@chunk_count, @open_chunk)
  next = if last + 1 == count { 0 } else { last + 1 }
  for id, one in runs {
    invariant every k, place in @open {
      is_open(@chunks, k * count, if k < id { next } else { last }, place)
    }

    invariant every at in id * count..@chunks.places.size {
      @chunks.has_same_readings(before.chunks, at)
    }

    invariant every k in 0..id {
      is_tidied(
        @chunks,
        before.chunks,
        k * count,
        count,
        last,
        saving_for(runs[k], @is_revisable, last, @written, @chunks.size),
      )
    }

    @open[id] = tidy_ring(
      edit @chunks,
      id * count,
      count,
      last,
      next,
      saving_for(one, @is_revisable, last, @written, @chunks.size),
    )
  }

  prove every id, one in runs {
    every age in 0..before.kept(one.present) {
      if before.has_runs(id, one) and before.recent(id, age).is_finite() {
        @recent(id, age) == before.recent(id, age)
      }
    }
  } by {
    keeps_recent(before, @chunks, id, one, age)
  }

  (@open_chunk, @written) = (next, 0)
}

// The room that a ring can save when its open chunk is full.
type Saving = no_saving | share_last | keep_just_last

// Chunk number `last` is full, with `written` readings.
fn saving_for(
  runs: Runs,
  is_revisable: Bool,
  last: Size,
  written: Size,
  chunk_size: Size,
) -> Saving {
  if runs.present < written and not is_revisable { return :keep_just_last }
  if last > 0 and runs.equal >= chunk_size + written { :share_last } else { :no_saving }
}

// Saves room in a ring of `count` chunks from `first` on, and opens its `next` after its `last`.
fn tidy_ring(
  edit all: Chunks,
  first: Size,
  count: Size,
  last: Size,
  next: Size,
  saving: Saving,
) -> u32 {
  proved require first + count <= all.places.size
    and last < count
    and (last > 0 or saving != :share_last)
  proved require next == if last + 1 == count { 0 } else { last + 1 }
  proved require not all.is_joined(first) and all.is_own(first + last)

  spec before = old all

  claim all.size == before.size and all.places.size == before.places.size
  claim is_open(all, first, next, result) and is_tidied(all, before, first, count, last, saving)
  claim every at in 0..all.places.size {
    first <= at < first + count
      or (all.is_unchanged(before, at) and if all.is_joined(at) { before.is_joined(at) })
  }

  match saving {
    :no_saving => {}
    :share_last => all.share(first + last)
    :keep_just_last => for at in first..first + count {
      invariant every k in 0..all.places.size {
        ((first <= k < at and k != first + last) or all.is_unchanged(before, k))
          and if all.is_joined(k) { before.is_joined(k) }
      }

      if at != first + last { all.forget(at) }
    }
  }

  all.open(first + next)
}

// The last chunk may be short.
fn History.size_of(self, chunk: Size) -> Size {
  proved require chunk < @chunk_count

  min(@chunks.size, @window - chunk * @chunks.size)
}

inline fn History.chunk(self, id: Size, chunk: Size) -> [F64] {
  proved require id < @open.size and chunk < @chunk_count

  claim result.size == @size_of(chunk)
  claim every offset, x in result { identical(x, @slot(id, chunk * @chunks.size + offset)) }

  @chunks.get(id * @chunk_count + chunk)[..@size_of(chunk)]
}

// A series' latest readings, from the oldest of them on.
pub fn History.latest(self, id: Size, count: Size) -> List<F64> {
  require id < @series_count() and count <= @window

  claim result.size == count and every at, x in result { identical(x, @recent(id, count - 1 - at)) }

  @oldest_of_latest(id, count, count)
}

// The oldest `count` of a series' latest `ticks` readings.
pub fn History.oldest_of_latest(self, id: Size, ticks: Size, count: Size) -> List<F64> {
  require id < @series_count() and count <= ticks <= @window

  claim result.size == count and every at, x in result { identical(x, @recent(id, ticks - 1 - at)) }

  slot = (@next_slot() + @window - ticks) % @window
  var readings = List<F64>(), chunk = slot / @chunks.size, skipped = slot % @chunks.size
  readings.reserve_exact(count)
  spec first = chunk

  // The first chunk may come round again, for the readings that were skipped in it.
  for pass in 0..@chunk_count + 1 {
    invariant readings.size == count
      or (if first + pass < @chunk_count {
        chunk == first + pass and slot + readings.size == chunk * @chunks.size + skipped
      } else {
        chunk == first + pass - @chunk_count
          and slot + readings.size == @window + chunk * @chunks.size + skipped
      })

    // What's been copied so far is the oldest of the readings that were asked for.
    invariant every at, x in readings { identical(x, @recent(id, ticks - 1 - at)) }

    if readings.size == count { break }
    readings.extend(@chunk(id, chunk)[skipped..].first_items(count - readings.size))
    (chunk, skipped) = (if chunk + 1 == @chunk_count { 0 } else { chunk + 1 }, 0)
  }

  readings
}

fn History.next_slot(self) -> Int { @open_chunk * @chunks.size + @written }

// Starts to fetch a series' window. The processor can't guess where its chunks are.
pub inline fn History.prefetch(self, id: Size) {
  proved require id < @series_count()

  for place in @chunks.places.chunk(id, @chunk_count).first_items(16) {
    for line in 0..min(@chunks.size, 40) by row_size { @chunks.prefetch(place, line) }
  }
}

// One series of a history, with the frame that places its readings.
pub data Placed { history: read History, id: Size, frame: Frame }

// A window is read in legs, of which a few dozen fit in a core's cache. A leg's rows are added
// plainly, so they can't be more than a long sum's run.
pub const leg_size = 4096

claim leg_size <= long_sum.run_size * row_size

// Of two windows' oldest `count` readings, this is the sum of the products over one leg. The two
// histories have to have had the same ticks.
pub simd fn products(a: Placed, b: Placed, count: Size, leg: Size) -> F64 {
  proved require a.id < a.history.series_count() and b.id < b.history.series_count()
  proved require a.history.window == b.history.window
    and a.history.position() == b.history.position()
  proved require leg * leg_size < count <= a.history.window

  // A whole window can be read in any order, and from the first slot it takes fewer pieces.
  History { window, chunk_count, .. } = a.history
  slot = ((if count == window { 0 } else { a.history.next_slot() }) + leg * leg_size) % window
  var chunk = slot / a.history.chunks.size, skipped = slot % a.history.chunks.size
  var totals = [0.0; row_size], tail = 0.0, left = min(count - leg * leg_size, leg_size)
  while left > 0 {
    invariant chunk < chunk_count and skipped < a.history.size_of(chunk)
    decreases left

    var sums = [0.0; row_size]
    xs = a.history.chunk(a.id, chunk)[skipped..].first_items(left)
    ys = b.history.chunk(b.id, chunk)[skipped..][..xs.size]
    rows = xs.size / row_size
    for row in 0..rows {
      for k in 0..row_size {
        sums[k] += a.frame.place(xs[row * row_size + k]) * b.frame.place(ys[row * row_size + k])
      }
    }

    for at in rows * row_size..xs.size { tail += a.frame.place(xs[at]) * b.frame.place(ys[at]) }
    for k in 0..row_size { totals[k] += sums[k] }
    left -= xs.size
    (chunk, skipped) = (if chunk + 1 == chunk_count { 0 } else { chunk + 1 }, 0)
  }

  math.sum(totals) + tail
}

// The claims above are written in these terms.

// What's kept of a series' reading from `age` ticks before its latest.
pub spec fn History.recent(self, id: Int, age: Int) -> F64 { @slot(id, @slot_of(age)) }

// The slot that the next readings will go to. Two histories with the same window and position keep
// the readings of each tick in the same slot.
pub spec fn History.position(self) -> Int {
  if @next_slot() == @window { 0 } else { @next_slot() }
}

// How many of a series' latest readings are kept, if this many of them are present.
pub spec fn History.kept(self, present: Int) -> Int {
  if @is_revisable { @window } else { present }
}

pub spec fn History.has_runs(self, id: Int, runs: Runs) -> Bool {
  runs.equal <= runs.present <= @window
    and (every age in 0..runs.present { @recent(id, age).is_finite() })
    and every age in 0..runs.equal { @recent(id, age) == @recent(id, 0) }
}

// Whether this is as it was, but for the first `done` of a series' new latest readings.
pub spec fn History.is_revised(self, before: History, id: Int, readings: [F64], done: Int) -> Bool {
  @series_count() == before.series_count()
    and @window == before.window
    and @position() == before.position()
    and every other in 0..@series_count() {
      every age in 0..@window {
        at = readings.size - 1 - age
        if other == id and 0 <= at < min(done, readings.size) {
          if readings[at].is_finite() { @recent(id, age) == readings[at] }
        } else {
          identical(@recent(other, age), before.recent(other, age))
        }
      }
    }
}

spec fn History.slot_of(self, age: Int) -> Int {
  slot = @open_chunk * @chunks.size + @written - 1 - age
  if slot < 0 { slot + @window } else { slot }
}

spec fn History.slot(self, id: Int, slot: Int) -> F64 {
  @chunks.value(id * @chunk_count + slot / @chunks.size, slot % @chunks.size)
}

// Whether the ring that begins at `first` shares nothing with the ring before, and has a chunk that
// can be written at a place.
spec fn is_open(all: Chunks, first: Int, chunk: Int, place: u32) -> Bool {
  not all.is_joined(first) and all.is_own(first + chunk) and all.places[first + chunk] == place
}
