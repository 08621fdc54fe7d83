// A series' latest readings as they were given, among which a late one can still take its place.
import ./filler { Filler }
import ./streak { Streak, Window }

// Why a late reading was refused. If several apply, it's the first.
pub type BadLateReading = no_such_series | out_of_reach | missing | already_given

BadLateReading is Shown {
  fn text(self) -> Text {
    match self {
      :no_such_series => "there's no such series"
      :out_of_reach =>
        "a late reading has to be from 1 tick back to the lateness, and not before the first tick"
      :missing => "a late reading can't be missing"
      :already_given => "the series already has a real reading for that tick"
    }
  }
}

// `recent` has the readings of the last `lateness` ticks. `filler` and `streak` have had just those
// before them, which can't change any more, so they can be run forward again after a late reading.
pub type Backlog {
  pub readonly lateness: Size,
  pub readonly filler: Filler,
  pub readonly streak: Streak,
  recent: Deque<F64> = Deque(),
  pub readonly has_late: Bool = false,
}
  claim @recent.size == min(@lateness, @readings().size)
  claim @streak.window == @filler.window
  claim identical(@streak.readings, filler.filled(@filler.readings, @filler.longest_gap))

  claim every method { @lateness == old @lateness and @filler.is_like(old @filler) }

pub fn Backlog.new(window: Window, longest_gap: Size, lateness: Size) -> Backlog {
  claim result.lateness == lateness and result.readings().is_empty() and not result.has_late
  claim result.filler.window == window and result.filler.longest_gap == longest_gap

  Backlog { lateness, filler: Filler.new(window, longest_gap), streak: Streak.new(window) }
}

pub fn Backlog.add(edit self, reading: F64) {
  claim identical(@readings(), (old self).readings() + [reading]) and not @has_late

  @recent.push_back(reading)
  if @recent.size > @lateness { @streak.add(@filler.add(@recent.pop_front() else never)) }
  @has_late = false
}

pub fn Backlog.add_late(edit self, ticks_back: Int, reading: F64) fails BadLateReading {
  spec before = (old self).readings()

  claim if not (1 <= ticks_back <= min(@lateness, before.size)) {
    fails :out_of_reach
  } else if not reading.is_finite() {
    fails :missing
  } else if before[before.size - ticks_back].is_finite() {
    fails :already_given
  } else {
    succeeds and identical(@readings(), before.with_item_at(before.size - ticks_back, reading))
  }

  claim if fails {
    identical(self, old self)
  } else {
    @has_late and identical(@filler, old @filler)
  }

  if not (1 <= ticks_back <= @recent.size) { fail :out_of_reach }
  if not reading.is_finite() { fail :missing }
  at = @recent.size - ticks_back
  if @recent[at].is_finite() { fail :already_given }
  @recent.set(at, reading)
  @has_late = true
}

// Returns a filler that has had all the readings, and what it made of the recent ones.
pub fn Backlog.replay(self) -> (Filler, List<F64>) {
  claim result.0.is_like(@filler) and identical(result.0.readings, @readings())
  claim result.1.size == min(@lateness, @readings().size)
  claim identical(@streak.readings + result.1, filler.filled(@readings(), @filler.longest_gap))

  var again = @filler, values = List<F64>()
  for at, reading in @recent {
    invariant identical(again.readings, @filler.readings + @recent.items()[..at])
    invariant identical(
      @streak.readings + values,
      filler.filled(again.readings, @filler.longest_gap),
    )

    values.push(again.add(reading))
  }

  (again, values)
}

// All of the series' readings, with the late ones in their places.
pub spec fn Backlog.readings(self) -> [F64] { @filler.readings + @recent.items() }

// Whether another filler has had the same readings, apart from late ones since the last tick.
pub spec fn Backlog.trails(self, ahead: Filler) -> Bool {
  ahead.is_like(@filler)
    and ahead.readings.size == @readings().size
    and identical(@filler.readings, ahead.readings[..@filler.readings.size])
    and (@has_late or identical(@readings(), ahead.readings))
}
