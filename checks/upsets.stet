// Made-up series that do what a survey can't foresee.
import lockstep
import random

// What happens to the series, apart from their usual moves.
pub type Upset =
  | calm
  | own_spikes
  | shared_spikes
  | level_shifts
  | stalls
  | swelling
  | fading
  | dying
  | outages

pub type Feed { upset: Upset, count: Size, loads: List<F64>, rng: random.Rng }

pub fn Feed.new(upset: Upset, count: Size, seed: Int) -> Feed {
  Feed { upset, count, loads: List.filled(count / 12 + 1, 0.0), rng: random.new(seed) }
}

pub fn Feed.read(edit self, tick: Int) -> List<F64> {
  for edit load in @loads { load += @rng.normal() }
  List.filled_by(@count, id => {
    disturb(@upset, signal(id, tick, @loads, edit @rng), id, tick, edit @rng)
  })
}

// Each ten series follow a load, with more noise for each. Then come a counter, and rare spikes
// that a few series share.
fn signal(id: Int, tick: Int, loads: [F64], edit rng: random.Rng) -> F64 {
  match id % 12 {
    10 => F64(tick) + rng.float()
    11 => if (tick * 7919 + id / 48 * 101) % 173 == 0 { 1.0 + rng.float() } else { 0.0 }
    k => F64(1 - 2 * (k % 2)) * loads[id / 12] + 0.05 * F64(k * k) * rng.normal()
  }
}

fn disturb(upset: Upset, x: F64, id: Int, tick: Int, edit rng: random.Rng) -> F64 {
  size = F64(2.0).powi(id % 9)
  match upset {
    :calm => 1e6 + x
    :own_spikes => if rng.chance(0.001) { x + size * size } else { x }
    :shared_spikes => if (tick + id / 40 * 3) % 190 == 0 { x + 4.0 * size } else { x }
    :level_shifts => x + size * F64((tick + id / 24 * 11) / 230)
    :stalls => if (tick + id * 13) / 150 % 3 == 0 { 1.0 } else { x }
    :swelling => x.ldexp(if id % 10 == 0 { tick / (2 + id % 7) } else { 0 })
    :fading => x.ldexp(-tick / (3 + id % 40))
    :dying => if id % 3 == 0 { x } else { F64(id % 2) + die_away(x, id, tick) }
    :outages => if (tick + id / 12 * 37) % 400 == 0 or tick == 411 { lockstep.missing } else { x }
  }
}

// Every 250 ticks, a series falls by up to 2.5 bits a tick, and stays down for longer than a
// window.
fn die_away(x: F64, id: Int, tick: Int) -> F64 {
  dying_for = max((tick + id / 6 * 5) % 250 - 60, 0)
  (x + 30.0) * F64(2.0).pow(-0.5 * F64(1 + id % 5) * F64(dying_for))
}
