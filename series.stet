// The series' windows of readings, with their statuses and their sliding sums.
part proofs/series

import parallel
import ./bond { SeriesCount, most_series }
import ./chunks { most_chunks }
import ./dither { Dither }
import ./history { History, Placed, Runs }
import ./long_sum { LongSum }
import ./lull
import ./step { Step }
import ./streak { Status, Streak, Window }
import ./sums { Sums, Weights }

// The series of a shard share a history, and get their readings on one core. There are only a few
// shards, since each history's pool can end in a large page that's mostly unused.
const most_shards = 8
const least_shard = 256

pub type Series { pub readonly streak: Streak, sums: Sums? }

// `steps` has each series' step at the last tick. That's idle unless the series is varying. It's
// broken if the series had no sums, worn if they had to be made again, and otherwise ordinary. A
// series is varying in `statuses` only if its streak says so too.
pub type Windows {
  pub readonly size: Window,
  pub readonly is_revisable: Bool,
  pub readonly series: List<Series>,
  pub readonly steps: List<Step>,
  pub readonly statuses: List<Status>,
  shard_size: Size where it > 0,
  histories: List<History>,
  dither: Dither = Dither.new(),
}
  claim @statuses.size == @series.size and @steps.size == @series.size
  claim @series.size <= most_series and @shard_size <= most_series
  claim @histories.size == @series.size.ceil_div(@shard_size)
  claim every id, one in @series {
    one.streak.window == @size and is_in_line(one, @statuses[id], @steps[id])
  }

  // Each history has the readings that its own series were given, back to the last missing one.
  // If they're revisable, it has those before that too.
  claim every shard, history in @histories {
    history.window == @size
      and history.is_revisable == @is_revisable
      and remembers(history, shard_of(@series, shard, @shard_size))
  }

  // They keep in step, so a full comparison of two series multiplies readings of the same tick.
  claim every history in @histories { history.position() == @histories[0].position() }
  claim every method { @is_revisable == old @is_revisable }

pub fn Windows.new(count: SeriesCount, size: Window, is_revisable: Bool = false) -> Windows {
  claim result.size == size and result.series.size == count and result.is_revisable == is_revisable
  claim every id, one in result.series {
    one.streak.readings.is_empty() and result.statuses[id] == :incomplete
  }

  // Only windows of tens of gigabytes need more shards, so that each can count its chunks.
  shard_size = min(max(count.ceil_div(most_shards), least_shard), most_chunks / size)
  Windows {
    size,
    is_revisable,
    series: List.filled(count, Series { streak: Streak.new(size), sums: none }),
    steps: List.filled(count, step.idle),
    statuses: List.filled<Status>(count, :incomplete),
    shard_size,
    histories: List.filled_by(count.ceil_div(shard_size), shard => {
      History.new(min(shard_size, count - shard * shard_size), size, is_revisable)
    }),
  }
}

pub fn Windows.add(edit self, readings: [F64]) {
  require readings.size == @series.size

  claim @size == old @size and @series.size == old @series.size
  claim every id, one in @series { is_fed(one, (old @series)[id], readings[id]) }
  claim every id, one in @series { @statuses[id] == one.streak.status() }

  @add_judged(readings, List.filled<Status>(readings.size, :varying))
}

// Filled readings can make a series look better than it is, so a verdict of constant or incomplete
// overrules its streak.
pub fn Windows.add_judged(edit self, readings: [F64], verdicts: [Status]) {
  require readings.size == @series.size and verdicts.size == @series.size

  claim @size == old @size and @series.size == old @series.size
  claim every id, one in @series { is_fed(one, (old @series)[id], readings[id]) }
  claim every id, one in @series { @statuses[id] == one.status(verdicts[id]) }

  (weights, shard_size) = (Weights.of(@size, @dither.next()), @shard_size)
  spec before = self
  edit histories = @histories[..]
  edit series = @series[..]
  edit steps = @steps[..]
  edit statuses = @statuses[..]
  parallel.each_index(histories.size, shard => {
    invariant every k in shard..histories.size { identical(histories[k], before.histories[k]) }
    invariant every id in min(shard * shard_size, series.size)..series.size {
      identical(series[id], before.series[id])
        and identical(steps[id], before.steps[id])
        and statuses[id] == before.statuses[id]
    }

    invariant every k in 0..shard {
      histories[k].window == before.size
        and histories[k].is_revisable == before.is_revisable
        and histories[k].position() == (before.histories[k].position() + 1) % before.size
        and remembers(histories[k], shard_of(series, k, shard_size))
    }

    add_to_shard(
      edit histories[shard],
      edit series.chunk_up_to(shard, shard_size),
      edit steps.chunk_up_to(shard, shard_size),
      edit statuses.chunk_up_to(shard, shard_size),
      readings.chunk_up_to(shard, shard_size),
      verdicts.chunk_up_to(shard, shard_size),
      weights,
    )
  })
}

simd fn add_to_shard(
  edit history: History,
  edit series: [Series],
  edit steps: [Step],
  edit statuses: [Status],
  readings: [F64],
  verdicts: [Status],
  weights: Weights,
) {
  require series.size == readings.size, steps.size == readings.size, statuses.size == readings.size
  require verdicts.size == readings.size, history.series_count() == series.size

  // This holds at every call. A parallel loop's pass can't be proved to meet it as a precondition.
  spec is_sound = remembers(old history, old series)
    and every id, one in old series { is_in_line(one, (old statuses)[id], (old steps)[id]) }

  claim history.window == old history.window and history.series_count() == series.size
  claim history.is_revisable == old history.is_revisable
  claim history.position() == ((old history).position() + 1) % history.window
  claim every id, one in series { is_fed(one, (old series)[id], readings[id]) }
  claim every id, one in series { statuses[id] == one.status(verdicts[id]) }
  claim if is_sound {
    remembers(history, series)
      and every id, one in series { is_in_line(one, statuses[id], steps[id]) }
  }

  if history.needs_tidying() {
    prove every id, one in series {
      if is_sound { history.has_runs(id, runs_of(one.streak)) }
    }

    history.tidy(series.map(one => runs_of(one.streak)))
  }

  prove if is_sound {
    every id, one in series { has_readings(history, id, one.streak) }
  }

  spec tidied = history
  var leaving = copy readings
  history.exchange(edit leaving)

  // The sums lose just the reading that has left the window.
  prove every id, one in series {
    given = one.streak.readings
    if is_sound and one.streak.present == history.window {
      leaving[id] == given[given.size - history.window]
    }
  }

  var are_sums_due = false
  for id, edit one in series {
    invariant every k in 0..id { is_fed(series[k], (old series)[k], readings[k]) }
    invariant if is_sound {
      every k in 0..id { is_due(series[k], statuses[k], steps[k], are_sums_due) }
    }

    // The series that are still to come are as they were at the last tick.
    invariant if is_sound {
      every k in id..series.size { is_in_line(series[k], statuses[k], steps[k]) }
    }

    one.streak.add(readings[id])
    status = one.status(verdicts[id])
    if status != statuses[id] {
      (statuses[id], one.sums, steps[id]) = (status, none, step.idle)
    }

    if status != :varying { continue }
    if edit one.sums is some(kept) {
      steps[id] = kept.slide(leaving[id], readings[id], weights)
      if not kept.is_worn() { continue }
    }

    (steps[id], are_sums_due) = (if one.sums is none { step.broken } else { step.worn }, true)
  }

  prove every id, one in series {
    if is_sound { has_readings(history, id, one.streak) }
  } by {
    has_one_more(tidied, history, id, (old series)[id].streak, one.streak, readings[id])
  }

  // Fresh sums are made apart from that loop, so that it has no calls. Most ticks need none.
  if not are_sums_due { return }
  for id in 0..series.size {
    // The series before this one have their sums. Saying so spares the proof a long search.
    invariant if is_sound {
      every k in 0..series.size { is_due(series[k], statuses[k], steps[k], k >= id) }
    }

    if steps[id].spoils_correlations() {
      series[id].sums = fresh_sums(history, id, series[id].streak.equal)
    }
  }
}

// The series' latest `equal` readings are equal.
fn fresh_sums(history: History, id: Size, equal: Size) -> Sums {
  require id < history.series_count()

  window = history.window
  Sums.of_oldest(history.oldest_of_latest(id, window, lull.count_to_fetch(window, equal)), window)
}

pub inline fn Series.status(self, verdict: Status) -> Status {
  if verdict == :varying { @streak.status() } else { verdict }
}

fn runs_of(streak: Streak) -> Runs { Runs { present: streak.present, equal: streak.equal } }

// Takes a series back to an earlier streak, and gives it other readings for the ticks since then.
// It counts as incomplete until the next tick, so that it then gets fresh sums and a broken step.
pub fn Windows.revise(edit self, id: Size, earlier: Streak, readings: [F64]) {
  proved require @is_revisable and id < @series.size and readings.size <= @size
  proved require earlier.window == @size
    and is_earlier(earlier.readings, @series[id].streak.readings, readings.size)

  claim @size == old @size and @series.size == old @series.size
  claim identical(@series[id].streak.readings, earlier.readings + readings)
  claim every other, one in @series { other == id or identical(one, (old @series)[other]) }

  var streak = earlier
  for at, reading in readings {
    invariant streak.window == @size
      and identical(streak.readings, earlier.readings + readings[..at])

    streak.add(reading)
  }

  spec before = self
  proof has_history(self, id)
  @histories[id / @shard_size].revise(id % @shard_size, readings)
  (@series[id], @statuses[id], @steps[id]) = (Series { streak, sums: none }, :incomplete, step.idle)
  proof remembers_revised(before, @histories[id / @shard_size], @series, id, readings)
}

// Puts a series that has had no readings in another's place. The other's stay in the history, where
// they're overwritten or dropped before the new one has a whole window.
pub fn Windows.restart(edit self, id: Size) {
  proved require id < @series.size

  claim @size == old @size and @series.size == old @series.size
  claim @series[id].streak.readings.is_empty() and @statuses[id] == :incomplete
  claim every other, one in @series {
    other == id
      or (identical(one, (old @series)[other])
        and identical(@steps[other], (old @steps)[other])
        and @statuses[other] == (old @statuses)[other])
  }

  @series[id] = Series { streak: Streak.new(@size), sums: none }
  (@statuses[id], @steps[id]) = (:incomplete, step.idle)
}

// A series' latest readings, from the oldest of them on. None of them may be missing.
pub fn Windows.latest(self, id: Size, count: Size) -> List<F64> {
  require id < @series.size and count <= @series[id].streak.present

  spec given = @series[id].streak.readings

  claim result.size == count and every at, x in result { x == given[given.size - count + at] }

  @histories[id / @shard_size].latest(id % @shard_size, count)
}

// Starts to fetch what's kept of a series, for a later call that reads its window.
pub fn Windows.prefetch(self, id: Size) {
  require id < @series.size

  proof has_history(self, id)
  @series.prefetch(id)
  @histories[id / @shard_size].prefetch(id % @shard_size)
}

// The length of a part of a window, over that of the whole, each with its own mean taken off.
// `part` is none if it's constant. The result is none unless the series is varying.
pub fn Windows.share_of(self, id: Size, part: Sums?) -> F64? {
  require id < @series.size

  claim (result is not none) == @is_varying(id)

  whole = try @series[id].sums
  (part else return 0.0).length_over(whole)
}

// Compares pairs of windows in full. A result is none unless both series are varying.
//
// Pairs tend to share series, so all of them are taken through one leg before the next. Otherwise
// a long window would have to be fetched from memory again for each pair.
pub fn Windows.correlations(self, pairs: [(Size, Size)]) -> List<F64?> {
  proved require every pair in pairs { pair.0 < @series.size and pair.1 < @series.size }

  claim result.size == pairs.size
  claim every at, pair in pairs {
    (result[at] is not none) == (@is_varying(pair.0) and @is_varying(pair.1))
      and if result[at] is some(found) { found.is_nan() or found.abs() <= 1.0 }
  }

  var longest: Size = 0
  for (a, b) in pairs { longest = max(longest, @count_before_lulls(a, b)) }
  legs = parallel.filled_by(longest.ceil_div(history.leg_size), leg => @products(pairs, leg))
  List.filled_by(pairs.size, at => {
    (ours, theirs) = (try @series[pairs[at].0].sums, try @series[pairs[at].1].sums)
    var products = LongSum.new()
    for leg in legs { products.add(leg[at]) }
    sums.correlation(ours, theirs, products.value())
  })
}

// Each pair's products over one leg. They're 0 unless both series are varying.
fn Windows.products(self, pairs: [(Size, Size)], leg: Size) -> List<F64> {
  proved require every pair in pairs { pair.0 < @series.size and pair.1 < @series.size }

  claim result.size == pairs.size

  var products = List.filled(pairs.size, 0.0)
  for at, (a, b) in pairs {
    if leg == 0 and pairs.get(at + 1) is some((next_a, next_b)) {
      if next_a != a { @prefetch(next_a) }
      @prefetch(next_b)
    }

    (ours, theirs) = (@series[a].sums else continue, @series[b].sums else continue)
    count = @count_before_lulls(a, b)
    if leg < count.ceil_div(history.leg_size) {
      products[at] = history.products(@placed(a, ours), @placed(b, theirs), count, leg)
    }
  }

  products
}

// How much of a pair's windows has to be read to compare them, which is none unless both are
// varying.
fn Windows.count_before_lulls(self, a: Size, b: Size) -> Int {
  require a < @series.size and b < @series.size

  claim result <= @size

  (ours, theirs) = (@series[a].sums else return 0, @series[b].sums else return 0)
  lull.count_before(ours.lull, theirs.lull, @size)
}

fn Windows.placed(self, id: Size, kept: Sums) -> Placed {
  require id < @series.size

  claim result.history.window == @size and result.id < result.history.series_count()
  claim @histories.first() is some(first) and result.history.position() == first.position()

  Placed { history: @histories[id / @shard_size], id: id % @shard_size, frame: kept.frame }
}

// The claims above are written in these terms.

// Whether a series is as it was, with one more reading.
spec fn is_fed(now: Series, before: Series, reading: F64) -> Bool {
  now.streak.window == before.streak.window
    and identical(now.streak.readings, before.streak.readings + [reading])
}

// Whether some readings are all but the last `ticks` of the others.
pub spec fn is_earlier(earlier: [F64], readings: [F64], ticks: Int) -> Bool {
  ticks >= 0
    and earlier.size + ticks == readings.size
    and identical(earlier, readings[..earlier.size])
}

pub spec fn Windows.is_varying(self, id: Int) -> Bool {
  0 <= id < @statuses.size and @statuses[id] == :varying
}

// A series has sums just while it's varying, and otherwise its step is idle.
spec fn is_in_line(one: Series, status: Status, taken: Step) -> Bool {
  (one.sums is not none) == (status == :varying)
    and if status == :varying { one.streak.status() == :varying } else { taken == step.idle }
}

// The same, except that a varying series whose step is broken or worn may be waiting for its sums.
spec fn is_due(one: Series, status: Status, taken: Step, may_wait: Bool) -> Bool {
  is_in_line(one, status, taken)
    or (may_wait
      and taken.spoils_correlations()
      and status == :varying
      and one.streak.status() == :varying)
}

spec fn shard_of<T: Exact>(series: [T], shard: Int, size: Size) -> [T] {
  start = min(max(shard, 0) * size, series.size)
  series[start..min(start + size, series.size)]
}

spec fn remembers(history: History, series: [Series]) -> Bool {
  opaque

  history.series_count() == series.size
    and every id, one in series { has_readings(history, id, one.streak) }
}

// Whether a history has the series' readings that it should keep. A zero may lose its sign.
spec fn has_readings(history: History, id: Int, streak: Streak) -> Bool {
  history.window == streak.window
    and every age in 0..min(history.kept(streak.present), streak.readings.size) {
      reading = streak.readings[streak.readings.size - 1 - age]
      if reading.is_finite() { history.recent(id, age) == reading }
    }
}
