// The series' windows of readings, with their statuses and their sliding sums.
import parallel
import ./history { History, Placed }
import ./step { Step }
import ./streak { Status, Streak, Window }
import ./sums { Sums, Weights }

// The series of a shard share a history, and get their readings on one core. There are only a few
// shards, since each history's pool can end in a large page that's mostly unused.
const most_shards = 8
const least_shard = 256

pub type Series { pub readonly streak: Streak, sums: Sums? }

// `steps` has each series' step at the last tick. It's broken if the series has just begun to vary,
// or its sums have worn out. `statuses` repeats what the streaks say, in far less room.
pub type Windows {
  pub readonly size: Window,
  pub readonly series: List<Series>,
  pub readonly steps: List<Step>,
  pub readonly statuses: List<Status>,
  shard_size: Size where it > 0,
  histories: List<History>,
}
  claim @statuses.size == @series.size and @steps.size == @series.size
  claim @histories.size == @series.size.ceil_div(@shard_size)
  claim every id, one in @series {
    one.streak.window == @size and is_in_line(one, @statuses[id], @steps[id])
  }

pub fn Windows.new(count: Size, size: Window) -> Windows {
  claim result.size == size and result.series.size == count
  claim every one in result.series { one.streak.readings.is_empty() }

  shard_size = max(count.ceil_div(most_shards), least_shard)
  Windows {
    size,
    series: List.filled(count, Series { streak: Streak.new(size), sums: none }),
    steps: List.filled(count, step.idle),
    statuses: List.filled<Status>(count, :incomplete),
    shard_size,
    histories: List.filled_by(count.ceil_div(shard_size), shard => {
      History.new(min(shard_size, count - shard * shard_size), size)
    }),
  }
}

pub fn Windows.add(edit self, readings: [F64]) {
  require readings.size == @series.size

  claim @size == old @size and @series.size == old @series.size
  claim every id, one in @series { is_fed(one, (old @series)[id], readings[id]) }

  (weights, shard_size) = (Weights.of(@size), @shard_size)
  edit histories = @histories[..]
  edit series = @series[..]
  edit steps = @steps[..]
  edit statuses = @statuses[..]
  parallel.each_index(histories.size, shard => {
    add_to_shard(
      edit histories[shard],
      edit series.chunk_up_to(shard, shard_size),
      edit steps.chunk_up_to(shard, shard_size),
      edit statuses.chunk_up_to(shard, shard_size),
      readings.chunk_up_to(shard, shard_size),
      weights,
    )
  })
}

simd fn add_to_shard(
  edit history: History,
  edit series: [Series],
  edit steps: [Step],
  edit statuses: [Status],
  readings: [F64],
  weights: Weights,
) {
  require series.size == readings.size, steps.size == readings.size, statuses.size == readings.size
  proved require every id, one in series { is_in_line(one, statuses[id], steps[id]) }

  claim every id, one in series {
    is_fed(one, (old series)[id], readings[id]) and is_in_line(one, statuses[id], steps[id])
  }

  var leaving = copy readings
  history.exchange(edit leaving)
  var is_any_broken = false
  for id, edit one in series {
    invariant every k in 0..id { is_due(series[k], statuses[k], steps[k], is_any_broken) }
    invariant every k in id..series.size { is_in_line(series[k], statuses[k], steps[k]) }

    one.streak.add(readings[id])
    status = one.streak.status()
    if status != statuses[id] {
      (statuses[id], one.sums, steps[id]) = (status, none, step.idle)
    }

    if status != :varying { continue }
    if edit one.sums is some(kept) {
      steps[id] = kept.slide(leaving[id], readings[id], weights)
      if not kept.is_worn() { continue }
    }

    (steps[id], is_any_broken) = (step.broken, true)
  }

  // This is apart from that loop, so that the loop has no calls.
  for id in 0..if is_any_broken { series.size } else { 0 } {
    invariant every k, one in series {
      is_due(one, statuses[k], steps[k], is_any_broken and k >= id)
    }

    if steps[id].is_broken() {
      series[id].sums = Sums.of(history.latest(id, series[id].streak.window))
    }
  }

  history.tidy(id => (series[id].streak.present, series[id].streak.equal))
}

// A series' latest readings, from the oldest of them on. None of them may be missing.
pub fn Windows.latest(self, id: Size, count: Size) -> List<F64> {
  @histories[id / @shard_size].latest(id % @shard_size, count)
}

// Starts to fetch what's kept of a series, for a later call that reads its window.
pub fn Windows.prefetch(self, id: Size) {
  @series.prefetch(id)
  @histories[id / @shard_size].prefetch(id % @shard_size)
}

// The length of a part of a window, over that of the whole, each with its own mean taken off.
// `part` is none if it's constant. The result is none unless the series is varying.
pub fn Windows.share_of(self, id: Size, part: Sums?) -> F64? {
  claim (result is not none) == @is_varying(id)

  whole = try @series[id].sums
  (part else return 0.0).length_over(whole)
}

// Compares two windows in full. It's none unless both series are varying.
pub fn Windows.correlation(self, a: Size, b: Size) -> F64? {
  claim (result is not none) == (@is_varying(a) and @is_varying(b))
  claim if result is some(found) { found.is_nan() or found.abs() <= 1.0 }

  (ours, theirs) = (try @series[a].sums, try @series[b].sums)
  sums.correlation(ours, theirs, history.products(@placed(a, ours), @placed(b, theirs)))
}

fn Windows.placed(self, id: Size, kept: Sums) -> Placed {
  Placed { history: @histories[id / @shard_size], id: id % @shard_size, frame: kept.frame }
}

// Whether a series is as it was, with one more reading.
spec fn is_fed(now: Series, before: Series, reading: F64) -> Bool {
  now.streak.window == before.streak.window
    and identical(now.streak.readings, before.streak.readings + [reading])
}

pub spec fn Windows.is_varying(self, id: Int) -> Bool {
  0 <= id < @statuses.size and @statuses[id] == :varying
}

// A series has sums just while it's varying, and otherwise its step is idle.
spec fn is_in_line(one: Series, status: Status, taken: Step) -> Bool {
  status == one.streak.status()
    and (one.sums is not none) == (status == :varying)
    and (status == :varying or taken == step.idle)
}

// The same, except that a varying series whose step is broken may be waiting for its sums.
spec fn is_due(one: Series, status: Status, taken: Step, may_wait: Bool) -> Bool {
  is_in_line(one, status, taken)
    or (may_wait and taken.is_broken() and status == :varying and one.streak.status() == :varying)
}
