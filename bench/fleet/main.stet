// Times a whole run on a made-up fleet's metrics, as a caller that reads every report.
import lockstep { Watcher }
import math { tau }
import random
import system { Setting }

const service_size = 20
const ticks_a_day = 1440.0
const spike_chance = 1e-3

// One series' share of its service's load and of the daily cycle, and its own noise and units.
type Metric { load: F64, daily: F64, noise: F64, scale: F64, offset: F64 }

// The share of readings that are lost, and the watcher's limits. If there's a lateness, each lost
// reading turns up that many ticks later.
data Link { loss: F64 = 1e-4, longest_gap: Int = 0, most_filled: Int = 0, lateness: Int = 0 }

fn Link.parse(args: [Setting]) -> Link? {
  if args.is_empty() { return Link {} }
  [loss, longest_gap, most_filled, lateness] = args else return none
  Link {
    loss: try loss.to_float(),
    longest_gap: try longest_gap.to_int(),
    most_filled: try most_filled.to_int(),
    lateness: try lateness.to_int(),
  }
}

data Lost { id: Size, reading: F64 }

type Fleet { rng: random.Rng, metrics: List<Metric>, loads: List<F64>, counters: List<F64> }

fn Fleet.new(count: Size) -> Fleet {
  var rng = random.new(1)
  metrics = List.filled_by(count, _ => {
    sign = if rng.chance(0.3) { -1.0 } else { 1.0 }
    Metric {
      load: sign,
      daily: sign * (0.2 + 0.6 * rng.float()),
      noise: 0.02 + 0.4 * rng.float(),
      scale: F64(10.0).pow(4.0 * rng.float() - 1.0),
      offset: 1000.0 * rng.float(),
    }
  })

  services = count.ceil_div(service_size)
  Fleet { rng, metrics, loads: List.filled(services, 0.0), counters: List.filled(services, 0.0) }
}

// Has a mean of 0 and a variance of 1, and takes less time than a normal variable.
fn Fleet.jitter(edit self) -> F64 { (@rng.float() - 0.5) * 3.4641 }

// Returns the readings that were lost.
fn Fleet.read(edit self, tick: Int, loss: F64, edit readings: [F64]) -> List<Lost> {
  day = (tau * F64(tick) / ticks_a_day).sin()
  for service in 0..@loads.size {
    @loads[service] = 0.999 * @loads[service] + 0.07 * @jitter()
    @counters[service] += 100.0 * @rng.float()
  }

  var lost = List<Lost>()
  for id, edit reading in readings {
    metric = @metrics[id]
    service = id / service_size
    signal = match id % service_size {
      0..=9 => metric.load * @loads[service] + metric.daily * day + metric.noise * @jitter()
      10..=14 => @jitter()
      15 => @counters[service]
      16..=17 => if @rng.chance(spike_chance) { 1.0 + @rng.float() } else { 0.0 }
      else => 1.0
    }

    offset = if 16 <= id % service_size <= 17 { 0.0 } else { metric.offset }
    reading = offset + metric.scale * signal
    if @rng.chance(loss) {
      lost.push(Lost { id, reading })
      reading = lockstep.missing
    }
  }

  lost
}

// All that the reports said. Two builds that give the same answers print the same tally.
data Tally { starts: Int = 0, stops: Int = 0, bond_ticks: Int = 0, ids: Int = 0 }

fn Tally.add(edit self, report: lockstep.Report) {
  for event in report.events {
    match event {
      :started(bond) => {
        @starts += 1
        @ids += bond.pair.first
      }
      :stopped(bond) => {
        @stops += 1
        @bond_ticks += bond.ticks
        @ids += bond.pair.second
      }
    }
  }

  @ids += report.constant.sum(id => Int(id)) + report.incomplete.sum(id => Int(id))
  @ids += report.filled.sum(one => one.series * one.count)
}

fn main() -> u8 {
  args = Env.args()
  [count_arg, window_arg, threshold_arg, ticks_arg, ..] = args else return usage()
  count = Size.of(count_arg.to_int() else return usage()) else return usage()
  window = window_arg.to_int() else return usage()
  threshold = threshold_arg.to_float() else return usage()
  ticks = ticks_arg.to_int() else return usage()
  Link { loss, longest_gap, most_filled, lateness } = Link.parse(args[4..]) else return usage()

  var watcher = Watcher.new(count, window, threshold, longest_gap, most_filled, lateness)
  var fleet = Fleet.new(count), overdue = Deque<List<Lost>>()
  var readings = List.filled(count, 0.0), tally = Tally {}, filling = 0s, full = 0s
  for tick in 0..ticks {
    overdue.push_back(fleet.read(tick, loss, edit readings))
    start = Clock.monotonic()
    tally.add(watcher.tick(readings))
    if overdue.size >= lateness and overdue.pop_front() is some(due) and lateness > 0 {
      for one in due { watcher.give_late(one.id, lateness, one.reading) }
    }

    spent = Clock.monotonic() - start
    if tick + 1 < window { filling += spent } else { full += spent }
  }

  Console.print("{tally}, and {watcher.bonds().size} bonds at the end")
  Log.line("{filling.ms()} ms while the window filled, and {full.ms()} ms after")
  0
}

fn usage() -> u8 {
  Log.line("usage: fleet SERIES WINDOW THRESHOLD TICKS [LOSS LONGEST_GAP MOST_FILLED LATENESS]")
  2
}
