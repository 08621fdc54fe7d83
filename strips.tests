import random

test "a pair is returned once, at the tick when its exact correlation reaches the limit" {
  var rng = random.new(each(1..=3)), strips = Strips.new(), exact = List<List<F64?>>()
  for own in 0..lanes {
    var row = [F32(0); lanes]
    for edit correlation in row { correlation = F32(rng.float() - 0.5) }
    followed = u16(rng.below(1 << lanes))
    strips.add(Head { ours: 1, theirs: 0, own: u8(own), limit: 0.6 }, followed, row)
    exact.push(List.filled_by(lanes, k => if (followed >> k) & 1 == 1 {
      F64(row[k])
    } else {
      none
    }))
  }

  var returned = 0
  for _ in 0..40 {
    taken = List.filled_by(2 * lanes, _ => {
      if rng.chance(0.005) { return step.broken }
      Step { loss: 0.01 * rng.normal(), entering: rng.normal() / 6.0, leaving: rng.normal() / 6.0 }
    })

    var steps = [Steps.idle(); 2], expected = List<(Int, Int)>()
    for at, one in taken { steps[at / lanes].set(at % lanes, one) }
    for own, edit row in exact {
      for lane, edit correlation in row {
        correlation = step.carry(correlation else continue, taken[lanes + own], taken[lane])
        if correlation is some(r) and r.abs() >= 0.6 {
          expected.push((own, lane))
          correlation = none
        }
      }
    }

    expect strips.advance(steps).map(((head, lane)) => (Int(head.own), Int(lane))) == expected
    returned += expected.size
  }

  expect returned > 10
}
