// A made-up crowd of series, which is fed to an audit.
import math { tau }
import random
import /checks/link { Link, Terms }
import ./audit { Audit }
import ./distortion { Distortion, distort }

// Each series follows one of six drivers, with its own sign, phase and amount of noise, so that
// many pairs cross any threshold. The drivers are two walks, two waves, noise and a zigzag.
// `turnover` is the chance that a position is handed over before a tick, to a series at a new
// level.
pub fn audit_crowd(
  edit audit: Audit,
  ticks: Int,
  seed: Int,
  distortion_of: fn(Int) -> Distortion,
  loss: F64 = 0.0,
  turnover: F64 = 0.0,
) {
  var rng = random.new(seed), walks = [0.0, 0.0]
  var link = Link.new(Terms { loss, is_careless: true, limits: audit.limits }, audit.history.size)
  var changes = random.new(seed + 1), levels = List.filled(audit.history.size, 0.0)
  for tick in 0..ticks {
    for edit walk in walks { walk += rng.normal() }
    turn = tau * F64(tick) / F64(audit.window)
    noise = rng.normal()
    var readings = List<F64>()
    for id in 0..audit.history.size {
      if changes.chance(turnover) {
        audit.hand_over(id)
        levels[id] = 50.0 * changes.normal()
      }

      phase = F64(id) * 0.37
      zigzag = F64(tick % 2)
      drivers = [
        walks[0],
        walks[1],
        (turn + phase).sin(),
        (3.0 * turn + phase).sin(),
        noise,
        zigzag,
      ]
      sign = if id % 5 < 2 { -1.0 } else { 1.0 }
      signal = sign * drivers[id % 6] + [0.0, 0.05, 0.2, 0.6][id / 6 % 4] * rng.normal()
      readings.push(distort(distortion_of(id), levels[id] + signal, tick, edit rng))
    }

    link.withhold(tick, edit readings)
    for late in link.arrivals(tick) { audit.give_late(late.id, late.ticks_back, late.reading) }
    audit.tick(readings)
  }
}
