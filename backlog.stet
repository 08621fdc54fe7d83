// A series' latest readings as they were given, among which a late one can still take its place.
import ./filler { Filler }
import ./streak { Streak, Window }

// Why a late reading was refused. If several apply, it's the first.
pub type BadLateReading = no_such_series | out_of_reach | missing | already_given

BadLateReading is Shown {
  fn text(self) -> Text {
    match self {
      :no_such_series => "there's no such series"
      :out_of_reach =>
        "a late reading has to be from 1 tick back to the lateness, and not before the first tick"
      :missing => "a late reading can't be missing"
      :already_given => "the series already has a real reading for that tick"
    }
  }
}

// `recent` has the readings of the last `lateness` ticks. `filler` and `streak` have had just those
// before them, which can't change any more, so they can be run forward again after a late reading.
pub type Backlog {
  pub readonly lateness: Size,
  pub readonly filler: Filler,
  pub readonly streak: Streak,
  recent: Deque<F64> = Deque(),
  pub readonly has_late: Bool = false,
}
  claim @recent.size == min(@lateness, @readings().size)
  claim @streak.window == @filler.window
  claim identical(@streak.readings, filler.filled(@filler.readings, @filler.longest_gap))

  claim every method {
    @lateness == old @lateness
      and @filler.window == old @filler.window
      and @filler.longest_gap == old @filler.longest_gap
  }

pub fn Backlog.new(window: Window, longest_gap: Size, lateness: Size) -> Backlog {
  claim result.lateness == lateness and result.readings().is_empty() and not result.has_late
  claim result.filler.window == window and result.filler.longest_gap == longest_gap

  Backlog { lateness, filler: Filler.new(window, longest_gap), streak: Streak.new(window) }
}

pub fn Backlog.add(edit self, reading: F64) {
  claim identical(@readings(), (old self).readings() + [reading]) and not @has_late

  @recent.push_back(reading)
  if @recent.size > @lateness { @streak.add(@filler.add(@recent.pop_front() else never)) }
  @has_late = false
}

pub fn Backlog.add_late(edit self, ticks_back: Int, reading: F64) fails BadLateReading {
  if not (1 <= ticks_back <= @recent.size) { fail :out_of_reach }
  if not reading.is_finite() { fail :missing }
  at = @recent.size - ticks_back
  if @recent[at].is_finite() { fail :already_given }
  @recent.set(at, reading)
  @has_late = true
}

// Returns a filler that has had all the readings, and what it made of the recent ones.
pub fn Backlog.replay(self) -> (Filler, List<F64>) {
  var again = @filler, values = List<F64>()
  for reading in @recent { values.push(again.add(reading)) }
  (again, values)
}

// All of the series' readings, with the late ones in their places.
pub spec fn Backlog.readings(self) -> [F64] { @filler.readings + @recent.items() }
