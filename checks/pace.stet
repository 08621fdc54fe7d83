// Times loads that should keep pace with each other, and checks what they report.
//
// The scripts test/pace_*.sh run this on one core, since they run side by side. Two loads take
// turns, so a busy machine slows both alike, and the limits are at least twice what's usual.
import lockstep { Bond, Watcher }
import random

const hour = 3600
const day = 86_400
const week = 604_800
const turns = 100

data TooSlow { load: Text, time: Duration, rival_time: Duration }
data WrongReports { load: Text, events: Int, bonds: Size }

// Of some load averages, the first `count` die away toward `floor`, one every ten ticks.
data Dying { count: Int, rate: F64 = 0.983, floor: F64 = 0.0 }

type Shape = noise | counters | load_averages(Dying)

// `time` and `events` are of the ticks since the windows filled.
type Load {
  name: Text,
  shape: Shape,
  watcher: Watcher,
  readings: List<F64>,
  rng: random.Rng = random.new(1),
  tick: Int = 0,
  time: Duration = 0s,
  events: Int = 0,
}

// Its windows are full.
fn Load.new(shape: Shape, count: Size, window: Int, lateness: Int = 0) -> Load {
  var load = Load {
    name: "{count} series of {shape} at a window of {window}",
    shape,
    watcher: Watcher.new(count, window, threshold: 0.9, lateness: lateness),
    readings: List.filled(count, if shape is :load_averages(_) { 0.5 } else { 0.0 }),
  }

  load.run(window)
  (load.time, load.events) = (0s, 0)
  load
}

fn Load.run(edit self, ticks: Int) {
  for _ in 0..ticks {
    for id, edit x in @readings {
      x = match @shape {
        :noise => @rng.float()
        :counters => x + @rng.float()
        :load_averages(dying) => {
          load = if id < dying.count and @tick >= 10 * id { dying.floor } else { @rng.float() }
          dying.rate * x + (1.0 - dying.rate) * load
        }
      }
    }

    @tick += 1
    start = Clock.monotonic()
    @events += @watcher.tick(@readings).events.size
    @time += Clock.monotonic() - start
  }
}

fn Load.take_turn(edit self, ticks: Int) -> Duration {
  before = @time
  @run(ticks)
  @time - before
}

fn Load.check(self, is_right: Bool) {
  if not is_right {
    fail WrongReports { load: @name, events: @events, bonds: @watcher.bonds().size }
  }
}

fn expect_within(times: Int, name: Str, time: Duration, rival_time: Duration) {
  Console.print("{name}: {time}, against {rival_time}")
  if time > rival_time * times { fail TooSlow { load: name, time, rival_time } }
}

// Expects a load to take no more than so many times as long as its rival.
fn race(edit load: Load, edit rival: Load, ticks: Int, times: Int) {
  for _ in 0..turns {
    load.run(ticks / turns)
    rival.run(ticks / turns)
  }

  expect_within(times, load.name, load.time, rival.time)
}

fn dying_hosts() {
  var dying = Load.new(:load_averages(Dying { count: 135 }), 1000, day)
  var busy = Load.new(:load_averages(Dying { count: 0 }), 1000, day)
  var more = Load.new(:load_averages(Dying { count: 135 }), 2000, day)
  for _ in 0..turns {
    dying.run(120)
    busy.run(120)
    more.run(120)
  }

  expect_within(18, dying.name, dying.time, busy.time)
  expect_within(2, dying.name, dying.time, more.time)
  dying.check(are_the_dying_pairs(dying.watcher.bonds()))
  more.check(are_the_dying_pairs(more.watcher.bonds()))
}

fn are_the_dying_pairs(bonds: [Bond]) -> Bool {
  bonds.size == 9045 and bonds.all(bond => bond.pair.second < 135 and bond.direction == :together)
}

// A series that dies away has its sums made again each time that it has fallen to a quarter. That
// shouldn't take longer for a longer window, whatever its rate or floor, or if readings may be
// late.
fn dying_hosts_at_any_window() {
  for (rate, floor, lateness) in [(0.8, 0.0, 0), (0.9, 0.25, 0), (0.9, 0.0, 1)] {
    shape = Shape.load_averages(Dying { count: 60, rate, floor })
    var long = Load.new(shape, 120, day, lateness), short = Load.new(shape, 120, 3 * hour, lateness)
    race(edit long, edit short, ticks: 10_000, times: 5)
  }
}

fn a_week_of_noise() {
  var long = Load.new(:noise, 400, week), short = Load.new(:noise, 400, hour)
  race(edit long, edit short, ticks: 100_000, times: 5)
  long.check(long.events == 0 and long.watcher.bonds().is_empty())
}

fn a_week_of_counters() {
  var long = Load.new(:counters, 200, week), short = Load.new(:counters, 200, hour)
  race(edit long, edit short, ticks: 100_000, times: 3)
  bonds = long.watcher.bonds()
  long.check(long.events == 0 and bonds.size == 19_900 and bonds.all(bond => bond.ticks == 100_001))
}

fn one_series_fewer() {
  for (window, ticks) in [(hour, week), (week, 100_000)] {
    var fewer = Load.new(:noise, 96, window), more = Load.new(:noise, 97, window)
    race(edit fewer, edit more, ticks, times: 2)
    fewer.check(fewer.events == 0)
    more.check(more.events == 0)
  }
}

// Noise gains the most from surveys, so it shows best where they begin too late. These times are
// short, so each is the best of several turns.
fn fewer_series_at_any_count() {
  for window in [10, 30, 80, 360, hour] {
    var count = 8
    while count < 300 {
      next = count + count / 8
      var fewer = Load.new(:noise, count, window), more = Load.new(:noise, next, window)
      ticks = max(window, 30_000 / count)
      times = List.filled_by(7, _ => [fewer.take_turn(ticks), more.take_turn(ticks)])
      best = [0, 1].map(at => times.map(turn => turn[at]).min() else panic("there are turns"))
      expect_within(2, fewer.name, best[0], best[1])
      count = next
    }
  }
}

fn a_whole_fleet() {
  count = 3000
  var fleet = Load.new(:counters, count, window: 360)
  fleet.run(40)
  var twin = copy fleet.watcher

  start = Clock.monotonic()
  stops = fleet.watcher.hand_over_many(List.filled_by(count, id => Int(id)))
  handed_over = Clock.monotonic()
  lost = twin.tick(List.filled(count, lockstep.missing)).events
  expect_within(5, fleet.name, handed_over - start, Clock.monotonic() - handed_over)

  fleet.check(stops.size == 4_498_500 and stops == lost and fleet.watcher.bonds().is_empty())
  fleet.check(stops.all(event => event is :stopped(bond) and bond.ticks == 41))
  report = fleet.watcher.tick(fleet.readings)
  fleet.check(report.events.is_empty() and report.incomplete.size == count)
}

fn main() -> u8 {
  match Env.args().map(arg => "{arg}").join(" ") {
    "dying" => {
      dying_hosts()
      dying_hosts_at_any_window()
    }
    "long" => {
      a_week_of_noise()
      a_week_of_counters()
    }
    "few" => {
      one_series_fewer()
      fewer_series_at_any_count()
    }
    "fleet" => a_whole_fleet()
    else => {
      Log.line("usage: pace dying|long|few|fleet")
      return 2
    }
  }

  0
}
