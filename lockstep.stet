// Finds the pairs of live series that move together or in opposition, and reports when each such
// bond starts and stops. A series is known by its position in a tick's readings.

pub module

import ./backlog
import ./bond
import ./filler
import ./intake { Intake, Limits }
import ./ledger { Ledger }
import ./ledger_terms
import ./matches { Cutoff }
import ./search { Search }
import ./series { Windows }
import ./streak

pub type Pair = bond.Pair
pub type Direction = bond.Direction
pub type Bond = bond.Bond
pub type Event = bond.Event
pub type Filled = intake.Filled
pub type BadLateReading = backlog.BadLateReading

// Stands in for a reading that didn't arrive. Any NaN or infinity means the same.
pub const missing: F64 = F64.nan()

// A correlation that falls short of the threshold by this share of it still counts. Otherwise
// rounding would start and stop a pair that sits just on it, such as two copies of one series.
const allowance = 1e-10

pub type BadSetting =
  | negative_series_count
  | window_too_short
  | threshold_out_of_range
  | too_many_series
  | window_too_long
  | longest_gap_out_of_range
  | most_filled_out_of_range
  | lateness_out_of_range

BadSetting is Shown {
  fn text(self) -> Text {
    match self {
      :negative_series_count => "the number of series can't be negative"
      :window_too_short => "the window has to be at least 2 ticks"
      :threshold_out_of_range => "the threshold has to be above 0, and at most 1"
      :too_many_series => "there can be at most {bond.most_series} series"
      :window_too_long => "the window can be at most {streak.longest_window} ticks"
      :longest_gap_out_of_range => "the longest gap has to be from 0 to the window less 2"
      :most_filled_out_of_range => "the most filled has to be from 0 to the window less 2"
      :lateness_out_of_range => "the lateness has to be from 0 to the window less 2"
    }
  }
}

pub data WrongReadingCount { expected: Size, given: Size }

WrongReadingCount is Shown {
  fn text(self) -> Text {
    "a tick needs one reading for each of {@expected} series, but has {@given}"
  }
}

pub data NoSuchSeries { series: Int }

NoSuchSeries is Shown {
  fn text(self) -> Text { "there's no series {@series}" }
}

// What one tick found. The events are in order of pair, and the series in ascending order.
// `filled` has those that aren't incomplete and have filled readings in their windows.
pub data Report {
  events: List<Event>,
  constant: List<Size>,
  incomplete: List<Size>,
  filled: List<Filled> = [],
}

// `threshold` is as it was given to `new`.
pub type Watcher {
  threshold: ProofOnly<Cutoff>,
  cutoff: Cutoff,
  intake: Intake,
  windows: Windows,
  search: Search,
  ledger: Ledger,
}
  // The threshold stays as it was set, and both the search and the ledger go by it.
  claim every method { identical(@threshold, old @threshold) }
  claim @cutoff == cutoff_for(@threshold) and @search.cutoff == @cutoff

  // So do the limits. The windows have the series' readings, filled as those allow.
  claim every method { @intake.limits == old @intake.limits }
  claim @intake.feeds(@windows)

  // The search's indexes are all in range.
  claim @search.is_for(@windows.series.size, @windows.size)

  // No constant or incomplete series is paired.
  claim every bond in @bonds() {
    bond.pair.second < @windows.series.size
      and @status(bond.pair.first) == :varying
      and @status(bond.pair.second) == :varying
  }

  // Nor is one with more or longer filling than was allowed, or whose real readings are all equal.
  claim every bond in @bonds() {
    @is_fit_to_pair(bond.pair.first) and @is_fit_to_pair(bond.pair.second)
  }

  // A bond's correlation reaches the threshold, apart from rounding, with its direction's sign.
  claim every bond in @bonds() {
    strength = if bond.direction == :together { bond.correlation } else { -bond.correlation }
    0.0 < strength <= 1.0 and strength >= @threshold - 2e-10
  }

// Two series are bonded while their correlation over the last `window` ticks is at least
// `threshold` (together), or at most its negative (opposed).
//
// A missing reading is filled with its series' last real one, if that came at most `longest_gap`
// ticks earlier. A series is incomplete while over `most_filled` readings in its window are filled.
// A reading can be given up to `lateness` ticks late.
pub fn Watcher.new(
  series_count: Int,
  window: Int,
  threshold: F64,
  longest_gap: Int = 0,
  most_filled: Int = 0,
  lateness: Int = 0,
) -> Watcher fails BadSetting {
  claim succeeds
    == (0 <= series_count <= 1 << 31
      and 2 <= window <= 1 << 31
      and 0.0 < threshold <= 1.0
      and 0 <= longest_gap <= window - 2
      and 0 <= most_filled <= window - 2
      and 0 <= lateness <= window - 2)
  claim if succeeds {
    result.windows.size == window
      and result.windows.series.size == series_count
      and result.threshold == threshold
      and result.bonds().is_empty()
      and result.ledger.reported.is_empty()
      and result.intake.limits.longest_gap == longest_gap
      and result.intake.limits.most_filled == most_filled
      and result.intake.limits.lateness == lateness
      and every id in 0..series_count { result.given(id).is_empty() }
  }

  if series_count < 0 { fail :negative_series_count }
  if window < 2 { fail :window_too_short }
  if not (0.0 < threshold <= 1.0) { fail :threshold_out_of_range }
  if series_count > bond.most_series { fail :too_many_series }
  if window > streak.longest_window { fail :window_too_long }
  if not (0 <= longest_gap <= window - 2) { fail :longest_gap_out_of_range }
  if not (0 <= most_filled <= window - 2) { fail :most_filled_out_of_range }
  if not (0 <= lateness <= window - 2) { fail :lateness_out_of_range }
  cutoff = cutoff_for(threshold)
  windows = Windows.new(series_count, window, is_revisable: lateness > 0)
  Watcher {
    threshold: proof_only(threshold),
    cutoff,
    intake: Intake.new(windows, Limits { longest_gap, most_filled, lateness }),
    windows,
    search: Search.new(window, cutoff),
    ledger: Ledger.new(),
  }
}

fn cutoff_for(threshold: Cutoff) -> Cutoff {
  claim threshold - 2e-10 <= result <= threshold

  // The least float above 0 is the least that this could round to anyway.
  max(threshold * (1.0 - allowance), 5e-324)
}

// Takes the next reading of every series, and reports what changed.
pub fn Watcher.tick(edit self, readings: [F64]) -> Report fails WrongReadingCount {
  claim fails == (readings.size != old @windows.series.size)
  claim if fails { identical(self, old self) }

  // Each series gets its own reading, and the late ones now count.
  claim @windows.size == old @windows.size and @windows.series.size == old @windows.series.size
  claim if succeeds {
    every id, reading in readings {
      identical(@given(id), (old self).given(id) + [reading])
        and identical(@counted(id), @given(id))
    }
  }

  // Just the constant and the incomplete series are listed, in ascending order.
  claim if succeeds {
    every id in 0..@windows.series.size {
      result.constant.has(id) == (@status(id) == :constant)
        and result.incomplete.has(id) == (@status(id) == :incomplete)
    }
  }

  claim if succeeds {
    is_ascending(result.constant) and is_ascending(result.incomplete)
  }

  claim if succeeds {
    every id in result.constant + result.incomplete { id < @windows.series.size }
  }

  // So are just the series that aren't incomplete and have filled readings, each with how many.
  claim if succeeds {
    intake.is_in_order(result.filled) and every one in result.filled {
      one.series < readings.size and one.count == @intake.listed_count(@windows, one.series) > 0
    }
  }

  claim if succeeds {
    every id in 0..readings.size {
      if @intake.listed_count(@windows, id) > 0 { intake.has_series(result.filled, id) }
    }
  }

  // The events are all that's added to the watcher's record. They're in order of pair, and hold
  // just the bonds that stopped and started. A bond that goes on is one tick longer.
  claim if succeeds {
    identical(@ledger.reported, old @ledger.reported + result.events)
  }

  claim if succeeds {
    ledger_terms.leads_to((old self).bonds(), result.events, @bonds())
  }

  // Over the watcher's whole life, each pair's events go start, stop, start, stop. The bonds are
  // just the pairs whose last event is a start, in order and with none twice.
  claim ledger_terms.alternates(@ledger.reported)
  claim every pair: Pair {
    ledger_terms.is_open(@ledger.reported, pair) == ledger_terms.has_pair(@bonds(), pair)
  }

  claim ledger_terms.is_in_order(@bonds())

  if readings.size != @windows.series.size {
    fail WrongReadingCount { expected: @windows.series.size, given: readings.size }
  }

  filled = @intake.feed(edit @windows, readings)
  prove every id in 0..readings.size {
    if @status(id) == :varying { @is_fit_to_pair(id) }
  } by {
    filler.varies_only_if_fit(
      @counted(id),
      @windows.size,
      @intake.limits.longest_gap,
      @intake.limits.most_filled,
    )
  }

  events = @ledger.update(@windows.steps, @search.advance(@windows), @cutoff)
  @search.follow_stops(events, @windows)
  Report {
    events,
    constant: with_status(@windows.statuses, :constant),
    incomplete: with_status(@windows.statuses, :incomplete),
    filled,
  }
}

// Takes a series' reading for an earlier tick, where 1 tick back is the latest. From the next tick
// on, it's as if the reading had come on time.
pub fn Watcher.give_late(edit self, series: Int, ticks_back: Int, reading: F64)
    fails BadLateReading {
  spec before = (old self).given(series)

  claim if not (0 <= series < @windows.series.size) {
    fails :no_such_series
  } else if not (1 <= ticks_back <= min(@intake.limits.lateness, before.size)) {
    fails :out_of_reach
  } else if not reading.is_finite() {
    fails :missing
  } else if before[before.size - ticks_back].is_finite() {
    fails :already_given
  } else {
    succeeds and identical(@given(series), before.with_item_at(before.size - ticks_back, reading))
  }

  claim if fails { identical(self, old self) }

  // No other series gets it, and the bonds and the record of events stay as they are.
  claim every id in 0..@windows.series.size {
    id == series or identical(@given(id), (old self).given(id))
  }

  claim identical(@windows, old @windows) and identical(@ledger, old @ledger)

  if not (0 <= series < @windows.series.size) { fail :no_such_series }
  @intake.add_late(@windows, series, ticks_back, reading)
}

// Gives a position to a new series, whose first tick is the next. The old series is forgotten, and
// its bonds stop at once. Returns those stops in order of pair, and no tick reports them again.
pub fn Watcher.hand_over(edit self, series: Int) -> List<Event> fails NoSuchSeries {
  claim succeeds == (0 <= series < old @windows.series.size)
  claim if fails { identical(self, old self) }

  // The new series has had no readings, like one in a new watcher. The others keep theirs.
  claim @windows.size == old @windows.size and @windows.series.size == old @windows.series.size
  claim if succeeds { @given(series).is_empty() and @counted(series).is_empty() }
  claim every id in 0..@windows.series.size {
    id == series
      or (identical(@given(id), (old self).given(id))
        and identical(@counted(id), (old self).counted(id)))
  }

  // Just its bonds go, and their stops are all that's added to the watcher's record.
  claim if succeeds {
    ledger_terms.is_cut((old self).bonds(), [series], result, @bonds())
      and identical(@ledger.reported, old @ledger.reported + result)
  }

  // No bond is left under the new name, and no pair is left open without its bond.
  claim every bond in @bonds() { bond.pair.first != series and bond.pair.second != series }
  claim ledger_terms.alternates(@ledger.reported)
  claim every pair: Pair {
    ledger_terms.is_open(@ledger.reported, pair) == ledger_terms.has_pair(@bonds(), pair)
  }

  @hand_over_many([series])
}

// Hands over each of some positions, in about the time that one takes. Returns all the stops, once
// each and in order of pair. If any position doesn't exist, it fails with the first such.
pub fn Watcher.hand_over_many(edit self, series: [Int]) -> List<Event> fails NoSuchSeries {
  claim succeeds == every id in series { 0 <= id < old @windows.series.size }
  claim if fails { identical(self, old self) }

  // The new series have had no readings, like those in a new watcher. The others keep theirs.
  claim @windows.size == old @windows.size and @windows.series.size == old @windows.series.size
  claim if succeeds {
    every id in series { @given(id).is_empty() and @counted(id).is_empty() }
  }

  claim every id in 0..@windows.series.size {
    series.has(id)
      or (identical(@given(id), (old self).given(id))
        and identical(@counted(id), (old self).counted(id)))
  }

  // Just their bonds go, and those stops are all that's added to the watcher's record.
  claim if succeeds {
    ledger_terms.is_cut((old self).bonds(), series, result, @bonds())
      and identical(@ledger.reported, old @ledger.reported + result)
  }

  // No bond is left under a new name, and no pair is left open without its bond.
  claim if succeeds {
    every bond in @bonds() {
      not series.has(bond.pair.first) and not series.has(bond.pair.second)
    }
  }

  claim ledger_terms.alternates(@ledger.reported)
  claim every pair: Pair {
    ledger_terms.is_open(@ledger.reported, pair) == ledger_terms.has_pair(@bonds(), pair)
  }

  count = @windows.series.size
  if series.first_where(id => not (0 <= id < count)) is some(id) {
    fail NoSuchSeries { series: id }
  }

  // The search needn't be told. To it this is like a gap of a whole window, which outlasts a
  // survey.
  @intake.restart_all(edit @windows, series)
  @ledger.stop_series(series, count)
}

// The bonds that held at the latest tick, in order of pair, but for those that a handover has
// stopped since.
pub fn Watcher.bonds(self) -> [Bond] { @ledger.bonds }

fn with_status(all: [streak.Status], status: streak.Status) -> List<Size> {
  claim every id: Size { result.has(id) == (id < all.size and all[id] == status) }
  claim is_ascending(result)

  var ids = List<Size>()
  for id, one in all {
    if one == status { ids.push(id) }
  }

  ids
}

// All the readings that a series has been given, with the late ones in their places. They begin at
// its position's last handover.
spec fn Watcher.given(self, id: Int) -> [F64] { @intake.given(@windows, id) }

// The same, as they stood at the latest tick.
spec fn Watcher.counted(self, id: Int) -> [F64] { @intake.counted(@windows, id) }

// The status that a series should have, going by those.
spec fn Watcher.status(self, id: Int) -> streak.Status { @intake.status(@windows, id) }

spec fn Watcher.is_fit_to_pair(self, id: Int) -> Bool {
  limits = @intake.limits
  filler.is_fit_to_pair(@counted(id), @windows.size, limits.longest_gap, limits.most_filled)
}

spec fn is_ascending(ids: [Size]) -> Bool {
  every j in 0..ids.size {
    every i in 0..j { ids[i] < ids[j] }
  }
}
