// Finds the pairs of live series that move together or in opposition, and reports when each such
// bond starts and stops. A series is known by its position in a tick's readings.

pub module

import ./ledger { Ledger }
import ./search { Search }
import ./series { Windows }
import ./streak

pub type Pair = ledger.Pair
pub type Direction = ledger.Direction
pub type Bond = ledger.Bond
pub type Event = ledger.Event

// Stands in for a reading that didn't arrive. Any NaN or infinity means the same.
pub const missing: F64 = F64.nan()

// A correlation that falls short of the threshold by this share of it still counts. Otherwise
// rounding would start and stop a pair that sits just on it, such as two copies of one series.
const allowance = 1e-10

pub type BadSetting = negative_series_count | window_too_short | threshold_out_of_range

BadSetting is Shown {
  fn text(self) -> Text {
    match self {
      :negative_series_count => "the number of series can't be negative"
      :window_too_short => "the window has to be at least 2 ticks"
      :threshold_out_of_range => "the threshold has to be above 0, and at most 1"
    }
  }
}

pub data WrongReadingCount { expected: Size, given: Size }

WrongReadingCount is Shown {
  fn text(self) -> Text {
    "a tick needs one reading for each of {@expected} series, but has {@given}"
  }
}

// What one tick found. The events are in order of pair, and the series in ascending order.
pub data Report { events: List<Event>, constant: List<Size>, incomplete: List<Size> }

pub type Watcher { cutoff: F64, windows: Windows, search: Search, ledger: Ledger }

// Two series are bonded while their correlation over the last `window` ticks is at least
// `threshold` (together), or at most its negative (opposed).
pub fn Watcher.new(series_count: Int, window: Int, threshold: F64) -> Watcher fails BadSetting {
  claim succeeds == (series_count >= 0 and window >= 2 and 0.0 < threshold <= 1.0)
  claim if succeeds {
    result.windows.size == window
      and result.windows.series.size == series_count
      and result.bonds().is_empty()
      and every one in result.windows.series { one.streak.readings.is_empty() }
  }

  if series_count < 0 { fail :negative_series_count }
  if window < 2 { fail :window_too_short }
  if not (0.0 < threshold <= 1.0) { fail :threshold_out_of_range }
  cutoff = threshold * (1.0 - allowance)
  Watcher {
    cutoff,
    windows: Windows.new(series_count, window),
    search: Search.new(window, cutoff),
    ledger: Ledger.new(),
  }
}

// Takes the next reading of every series, and reports what changed.
pub fn Watcher.tick(edit self, readings: [F64]) -> Report fails WrongReadingCount {
  claim fails == (readings.size != old @windows.series.size)
  claim if fails { identical(self, old self) }

  // Each series gets its own reading.
  claim @windows.size == old @windows.size and @windows.series.size == old @windows.series.size
  claim if succeeds {
    every id, one in @windows.series {
      identical(one.streak.readings, (old @windows.series)[id].streak.readings + [readings[id]])
    }
  }

  // Just the constant and the incomplete series are listed, and none of them is paired.
  claim if succeeds {
    every id in 0..@windows.series.size {
      result.constant.has(id) == (@status(id) == :constant)
        and result.incomplete.has(id) == (@status(id) == :incomplete)
    }
  }

  claim if succeeds {
    is_ascending(result.constant) and is_ascending(result.incomplete)
  }

  claim if succeeds {
    every id in result.constant + result.incomplete { id < @windows.series.size }
  }

  tested claim if succeeds {
    every bond in @bonds() {
      @windows.statuses[bond.pair.first] == :varying
        and @windows.statuses[bond.pair.second] == :varying
    }
  }

  // Each pair's events alternate, and they lead to the bonds.
  tested claim if succeeds { ledger.leads_to((old self).bonds(), result.events, @bonds()) }
  tested claim if succeeds {
    every bond in @bonds() { ledger.follows(bond, (old self).bonds()) }
  }

  if readings.size != @windows.series.size {
    fail WrongReadingCount { expected: @windows.series.size, given: readings.size }
  }

  @windows.add(readings)
  events = @ledger.update(@windows.steps, @search.advance(@windows), @cutoff)
  @search.follow_stops(events, @windows.steps)
  Report {
    events,
    constant: with_status(@windows.statuses, :constant),
    incomplete: with_status(@windows.statuses, :incomplete),
  }
}

// The bonds that held at the latest tick, in order of pair.
pub fn Watcher.bonds(self) -> [Bond] { @ledger.bonds }

fn with_status(all: [streak.Status], status: streak.Status) -> List<Size> {
  claim every id: Size { result.has(id) == (id < all.size and all[id] == status) }
  claim is_ascending(result)

  var ids = List<Size>()
  for id, one in all {
    if one == status { ids.push(id) }
  }

  ids
}

// The status that a series should have, going by all the readings that it has been given.
spec fn Watcher.status(self, id: Int) -> streak.Status {
  streak.status_of(@windows.series[id].streak.readings, @windows.size)
}

spec fn is_ascending(ids: [Size]) -> Bool {
  every j in 0..ids.size {
    every i in 0..j { ids[i] < ids[j] }
  }
}
