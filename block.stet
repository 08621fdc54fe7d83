// Sixteen series side by side, and ceilings for their correlations with another block's sixteen.
//
// There are three ceilings, each closer and more costly than the last. The first is from the
// summaries. The second is for noisy series, whose summaries all look alike: it's from a glimpse of
// the first few samples, and the length of the rest. The third is from all of the samples.
import masks { Lane16 }
import math
import ./samples { Floats, Samples, Table, lanes }
import ./summary { Summary, slack, wave_count }

// How a block's rows of samples are divided. The first `glimpse` of them are the glimpse.
pub data Rows { glimpse: Size, all: Size }

// Unrelated noises use up the distance that the cutoff allows in a share of their readings of
// 1 - cutoff, on average. The glimpse adds a margin to that.
pub fn Rows.new(readings: Size, cutoff: F64) -> Rows {
  all = samples.rows_for(readings)
  Rows { glimpse: (1.5 * (1.0 - cutoff) * F64(all) + 8.0).to_int_clamped(0, all), all }
}

// `unseen` is the length of what the glimpse leaves out, and `errors` is how far off the samples
// may be.
pub type Block {
  pub readonly ids: List<Size> = [],
  components: [Floats; wave_count] = [[0.0; lanes]; wave_count],
  rests: Floats = [0.0; lanes],
  unseen: Floats = [0.0; lanes],
  errors: Floats = [0.0; lanes],
  rows: Rows,
  samples: Samples,
}

pub fn Block.new(rows: Rows) -> Block { Block { rows, samples: Samples.new(rows.all) } }

// Gives a series the next lane. `unit` is its unit vector, with a 0 to fill any half row.
pub simd fn Block.add(edit self, id: Size, summary: Summary, unit: [F32]) {
  require @ids.size < lanes

  lane = @ids.size
  @ids.push(id)
  for k, component in summary.components { @components[k][lane] = component }
  @rests[lane] = summary.rest
  @errors[lane] = @samples.put(lane, unit)
  seen = math.sum_of(unit[..2 * @rows.glimpse], x => F64(x) * F64(x))
  @unseen[lane] = F32((1.0 + slack - seen).sqrt())
}

// Pairs of one block's lanes with another's. `open[own]` has a bit for each lane that `own` hasn't
// been ruled out with, and `products` has their estimated correlations so far.
pub data Tile { open: [u16; lanes] = [0; lanes], products: Table = [[0.0; lanes]; lanes] }

// Has a bit for each lane that's in use.
pub fn Block.occupied(self) -> u16 { u16((1 << @ids.size) - 1) }

// Closes the tile's pairs whose correlations can't reach the cutoff in either direction. Returns
// the lanes of ours that are still in a pair.
pub simd fn Block.screen(self, other: Block, cutoff: F32, owns: u16, edit tile: Tile) -> u16 {
  theirs = other.components
  var left = narrow(edit tile.open, owns, own => {
    var known = [F32(0); lanes]
    for k in 0..wave_count {
      for lane in 0..lanes {
        known[lane] = theirs[k][lane].mul_add(@components[k][own], known[lane])
      }
    }

    masks.bitmask_x16(lane => known[lane].abs() + @rests[own] * other.rests[lane] >= cutoff)
  })

  if left == 0 { return 0 }
  each_bit(left, own => { tile.products[own] = [0.0; lanes] })
  @samples.add_products(other.samples, 0, @rows.glimpse, left, edit tile.products)
  left = narrow(edit tile.open, left, own => masks.bitmask_x16(lane => {
    tile.products[own][lane].abs() + @unseen[own] * other.unseen[lane] + @error(own, other, lane)
      >= cutoff
  }))

  if left == 0 { return 0 }
  @samples.add_products(other.samples, @rows.glimpse, @rows.all, left, edit tile.products)
  narrow(edit tile.open, left, own => masks.bitmask_x16(lane => {
    tile.products[own][lane].abs() + @error(own, other, lane) >= cutoff
  }))
}

// The most that the samples' product of two unit vectors can be off by.
inline fn Block.error(self, own: Lane16, other: Block, lane: Lane16) -> F32 {
  @errors[own] + other.errors[lane] * (1.0 + @errors[own])
}

inline fn narrow(edit open: [u16; lanes], owns: u16, passing: fn(Lane16) -> u16) -> u16 {
  var left: u16 = 0
  each_bit(owns, own => {
    open[own] &= passing(own)
    left |= u16(open[own] != 0) << own
  })

  left
}

pub inline fn each_bit(mask: u16, visit: fn(Lane16)) {
  var left = u64(mask)
  while left != 0 {
    visit(masks.first_set_bit(left))
    left = masks.clear_first_set_bit(left)
  }
}
