// The windows of some series that get their readings together, without what needn't be kept.
//
// Each window is a ring, in which a reading overwrites the oldest. The rings are cut into chunks,
// which come from a pool. Where a series is flat its chunks share one place, and from before a
// missing reading it keeps none.
import math
import ./sums { Frame }

// All chunks whose readings don't matter have this place. It's never written.
const nowhere: u32 = 0

// A vector's worth of readings.
const row_size = 8

// `places` has each series' chunks' places in `pool`, counted in chunks. Only neighbors in a ring
// share one. The chunk that holds `next_slot` is open: it shares with none, and its place is in
// `open` too.
pub type History {
  window: Size,
  chunk_size: Size,
  chunk_count: Size,
  next_slot: Size = 0,
  places: List<u32>,
  open: List<u32>,
  pool: List<F64>,
  unused: List<u32> = [],
}

pub fn History.new(series_count: Size, window: Size) -> History {
  // Small chunks save more, and large ones are quicker to read. An odd number of cache lines
  // spreads the slots that a tick writes over the whole cache.
  chunk_size = min(((window.isqrt() / 4) | 1) * row_size, window)
  chunk_count = window.ceil_div(chunk_size)
  var history = History {
    window,
    chunk_size,
    chunk_count,
    places: List.filled(series_count * chunk_count, nowhere),
    open: List.filled(series_count, nowhere),
    pool: List.filled(chunk_size, 0.0),
  }

  // This takes only addresses until it's used, and saves moving the pool as it grows.
  history.pool.reserve_exact(series_count * chunk_count * chunk_size)
  for id in 0..series_count { history.open_chunk(id, 0) }
  history
}

// Puts each reading in its series' ring, and what that replaces in its own place.
pub fn History.exchange(edit self, edit readings: [F64]) {
  require readings.size == @open.size

  (size, offset) = (@chunk_size, @next_slot % @chunk_size)
  edit pool = @pool[..]
  for id, place in @open {
    swap(edit readings[id], edit pool[Int(place) * size + offset])
  }

  @next_slot = if @next_slot + 1 == @window { 0 } else { @next_slot + 1 }
}

// Has to follow each exchange. `runs` gives the number of a series' latest readings that are
// present, and the number that are equal.
pub fn History.tidy(edit self, runs: fn(Size) -> (Size, Size)) {
  if @next_slot % @chunk_size != 0 { return }
  next = @next_slot / @chunk_size
  last = (next + @chunk_count - 1) % @chunk_count
  size = @size_of(last)
  for id in 0..@open.size {
    (present, equal) = runs(id)
    first = id * @chunk_count
    if present < size {
      @forget_all_but(first, last)
    } else if last > 0 and equal >= @chunk_size + size {
      @unused.push(@places[first + last])
      @places[first + last] = @places[first + last - 1]
    }

    @open_chunk(id, next)
  }
}

// Gives up a series' chunks, apart from one that shares with none. `first` is its index in
// `places`.
fn History.forget_all_but(edit self, first: Size, kept: Size) {
  var before = nowhere
  for chunk in 0..@chunk_count {
    if chunk == kept { continue }
    place = replace(edit @places[first + chunk], nowhere)
    if place != nowhere and place != before { @unused.push(place) }
    before = place
  }
}

fn History.open_chunk(edit self, id: Size, chunk: Size) {
  at = id * @chunk_count + chunk
  place = @places[at]
  if place == nowhere or (chunk + 1 < @chunk_count and @places[at + 1] == place) {
    @places[at] = @unused.pop() else @grow_pool()
    if place != nowhere {
      @pool.copy_items(Int(place) * @chunk_size, Int(@places[at]) * @chunk_size, @chunk_size)
    }
  }

  @open[id] = @places[at]
}

fn History.grow_pool(edit self) -> u32 {
  @pool.grow_by(@chunk_size, 0.0)
  u32(@pool.size / @chunk_size - 1)
}

// The last chunk may be short.
fn History.size_of(self, chunk: Size) -> Size { min(@chunk_size, @window - chunk * @chunk_size) }

inline fn History.chunk(self, id: Size, chunk: Size) -> [F64] {
  start = Int(@places[id * @chunk_count + chunk]) * @chunk_size
  @pool[start..start + @size_of(chunk)]
}

// A series' latest readings, from the oldest of them on. None of them may be missing.
pub fn History.latest(self, id: Size, count: Size) -> List<F64> {
  require count <= @window

  slot = (@next_slot + @window - count) % @window
  var readings = List<F64>(), chunk = slot / @chunk_size, skipped = slot % @chunk_size
  readings.reserve_exact(count)
  while readings.size < count {
    readings.extend(@chunk(id, chunk)[skipped..].first_items(count - readings.size))
    (chunk, skipped) = (if chunk + 1 == @chunk_count { 0 } else { chunk + 1 }, 0)
  }

  readings
}

// Starts to fetch a series' window. The processor can't guess where its chunks are.
pub inline fn History.prefetch(self, id: Size) {
  for place in @places.chunk(id, @chunk_count).first_items(16) {
    for line in 0..min(@chunk_size, 40) by row_size {
      @pool.prefetch(Int(place) * @chunk_size + line)
    }
  }
}

// One series of a history, with the frame that places its readings.
pub data Placed { history: read History, id: Size, frame: Frame }

// The sum of the products of two whole windows, whose histories have had the same ticks.
pub simd fn products(a: Placed, b: Placed) -> F64 {
  var sums = [0.0; row_size], tail = 0.0
  for chunk in 0..a.history.chunk_count {
    xs = a.history.chunk(a.id, chunk)
    ys = b.history.chunk(b.id, chunk)[..xs.size]
    rows = xs.size / row_size
    for row in 0..rows {
      for k in 0..row_size {
        sums[k] += a.frame.place(xs[row * row_size + k]) * b.frame.place(ys[row * row_size + k])
      }
    }

    for at in rows * row_size..xs.size { tail += a.frame.place(xs[at]) * b.frame.place(ys[at]) }
  }

  math.sum(sums) + tail
}
