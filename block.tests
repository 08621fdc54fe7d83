import random
import ./summary { Waves }
import ./checks/plain { normalized, pearson }

fn block_of(series: [List<F64>], cutoff: F64) -> Block {
  var block = Block.new(Rows.new(series[0].size, 0, cutoff))
  for lane, readings in series {
    var unit = normalized(readings)
    waves = Waves.new(unit.size)
    outline = Summary.of(unit, waves)
    outline.take_off(edit unit, waves)
    block.put(lane, outline, unit, edge: [])
  }

  block
}

test "a screen keeps the pairs that reach the cutoff, and few that don't" {
  window = each(2, 33, 500)
  cutoff = each(0.1, 0.9, 0.999)
  var rng = random.new(window)
  source = List.filled_by(window, _ => rng.normal())
  series = List.filled_by(29, _ => {
    share = rng.normal()
    source.map(x => share * x + 0.1 * rng.normal())
  })

  (ours, theirs) = (block_of(series[..16], cutoff), block_of(series[16..], cutoff))
  var tile = Tile { open: [0x1fff; lanes] }
  left = ours.screen(theirs, F32(cutoff), 0xffff, edit tile)
  for own, a in series[..16] {
    expect ((left >> own) & 1 == 1) == (tile.open[own] != 0)
    for lane, b in series[16..] {
      is_open = (tile.open[own] >> lane) & 1 == 1
      if pearson(a, b).abs() >= cutoff { expect is_open }
      if pearson(a, b).abs() < cutoff - 0.003 { expect not is_open }
    }
  }
}

test "a glimpse of a quarter of the window rules out nearly all unrelated noises" {
  var rng = random.new(1), tile = Tile { open: [0xffff; lanes] }
  noises = List.filled_by(32, _ => List.filled_by(256, _ => rng.normal()))
  (ours, theirs) = (block_of(noises[..16], 0.9), block_of(noises[16..], 0.9))
  expect ours.rows.stages[1] <= ours.rows.all / 4

  // With no rows in the later stages, only the glimpse can rule a pair out.
  glimpse = ours.rows.stages[1]
  unseen = ours.unseen[0]
  cut_short = Block {
    ..ours,
    rows: Rows { ..ours.rows, stages: [0, glimpse, glimpse, glimpse, glimpse] },
    unseen: [unseen; stage_count],
  }

  their_unseen = theirs.unseen[0]
  _ = cut_short.screen(
    Block { ..theirs, unseen: [their_unseen; stage_count] },
    0.9,
    0xffff,
    edit tile,
  )
  expect tile.open.sum(open => open.count_ones()) <= 5
}
