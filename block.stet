// Sixteen series side by side, and ceilings for their correlations with another block's sixteen.
//
// The first ceiling is from the summaries. Samples of what those leave out then add to the known
// part of the correlation, a stage at a time, until the length of what's still unseen rules a pair
// out.
import masks { Lane16 }
import math
import ./leeway { Bounds }
import ./samples { Floats, Samples, Table, lanes }
import ./streak { longest_window }
import ./summary { Summary, wave_count }

const stage_count = 4

// How a block's rows of samples are divided. Stage `k` of the core is rows
// `stages[k]..stages[k + 1]`. The rows after the last are for the edge, which is the rest of the
// window at the survey.
pub data Rows { stages: [Size; stage_count + 1], all: Size } where stages.all(row => row <= all)

// The first stage is a glimpse for noisy series, whose summaries all look alike. Unrelated noises
// use up the distance that the cutoff allows in a share of their readings of 1 - cutoff, on
// average, and the glimpse adds a margin to that. The other stages share the rest.
pub fn Rows.new(core_size: Size, edge_size: Size, cutoff: F64) -> Rows {
  require core_size + edge_size <= longest_window

  claim result.all == samples.rows_for(core_size) + samples.rows_for(edge_size)

  core = samples.rows_for(core_size)
  glimpse = (1.6 * (1.0 - cutoff) * F64(core) + 8.0).to_int_clamped(0, core)
  var stages: [Size; stage_count + 1] = [0; stage_count + 1]
  for k in 0..stage_count {
    stages[k + 1] = glimpse + (core - glimpse) * k / (stage_count - 1)
  }

  Rows { stages, all: core + samples.rows_for(edge_size) }
}

fn Rows.core(self) -> Size { @stages[stage_count] }

// The lanes describe cores (leeway.stet), and are all zeros for a constant one. `unseen` is the
// length of what is left after each stage, and `errors` is how far off the samples may be. `widest`
// covers the bounds that any lane has had.
pub type Block {
  components: [Floats; wave_count] = [[0.0; lanes]; wave_count],
  rests: Floats = [0.0; lanes],
  unseen: [Floats; stage_count] = [[0.0; lanes]; stage_count],
  pub readonly errors: Floats = [0.0; lanes],
  growths: Floats = [1.0; lanes],
  outsides: Floats = [0.0; lanes],
  least_growths: Floats = [1.0; lanes],
  pub readonly widest: Bounds = Bounds { growth: 1.0, outside: 0.0, least_growth: 1.0 },
  pub readonly rows: Rows,
  samples: Samples = Samples.new(),
}
  claim @samples.is_empty() or @samples.row_count() == @rows.all

pub fn Block.new(rows: Rows) -> Block { Block { rows } }

// Empties the block, but keeps the room that its samples had.
pub fn Block.clear(edit self, rows: Rows) {
  claim @rows == rows

  @samples.reset(0)
  self = Block { rows, samples: replace(edit @samples, Samples.new()) }
}

// Fills a lane from a core's summary, and the rest of its unit vector. `edge` is in the same units,
// or is empty.
pub simd fn Block.put(edit self, lane: Lane16, summary: Summary, rest: [F64], edge: [F64]) {
  require samples.rows_for(rest.size) + samples.rows_for(edge.size) <= @rows.all

  for k, component in summary.components { @components[k][lane] = component }
  @rests[lane] = summary.rest
  var unseen = 0.0
  for stage in reverse 1..stage_count {
    part = rest.first_items(2 * @rows.stages[stage + 1])
    unseen += math.sum_of(part[min(2 * @rows.stages[stage], part.size)..], x => x * x)
    @unseen[stage - 1][lane] = F32(unseen.sqrt())
  }

  if @samples.is_empty() { @samples.reset(@rows.all) }

  // The products are added to the summaries', which may be far larger, and have their own rounding.
  @errors[lane] = @samples.put(lane, rest, edge) + @samples.rounding() + 16.0 * F32.epsilon()
}

pub fn Block.set_bounds(edit self, lane: Lane16, bounds: Bounds) {
  @growths[lane] = bounds.growth
  @outsides[lane] = bounds.outside
  @least_growths[lane] = bounds.least_growth
  @widest.growth = max(@widest.growth, bounds.growth)
  @widest.outside = max(@widest.outside, bounds.outside)
}

inline fn Block.bounds(self, lane: Lane16) -> Bounds {
  Bounds { growth: @growths[lane], outside: @outsides[lane], least_growth: @least_growths[lane] }
}

// Pairs of one block's lanes with another's. `open[own]` has a bit for each lane that `own` hasn't
// been ruled out with. For those, `needs` has the correlation that their cores need, and `products`
// has as much of it as has been added up.
pub data Tile {
  open: [u16; lanes] = [0; lanes],
  needs: Table = [[0.0; lanes]; lanes],
  products: Table = [[0.0; lanes]; lanes],
}

// Closes the tile's pairs that can't reach the cutoff while both keep within their bounds. It looks
// at our lanes in `owns`, and returns those that are still in a pair.
pub simd fn Block.screen(self, other: Block, cutoff: F32, owns: u16, edit tile: Tile) -> u16 {
  require @rows.all == other.rows.all

  claim is_part_of(result, owns) and tile.is_part_of(old tile)

  theirs = other.components
  least_needed = leeway.needed(@widest, other.widest, cutoff)
  var left = narrow(edit tile.open, owns, own => {
    // Two sums keep the processor busier than one.
    var known = [F32(0); lanes], more = [F32(0); lanes]
    for k in 0..wave_count / 2 {
      for lane in 0..lanes {
        known[lane] = theirs[2 * k][lane].mul_add(@components[2 * k][own], known[lane])
        more[lane] = theirs[2 * k + 1][lane].mul_add(@components[2 * k + 1][own], more[lane])
      }
    }

    for lane in 0..lanes { known[lane] += more[lane] }
    tile.products[own] = known
    masks.bitmask_x16(lane => known[lane].abs() + @rests[own] * other.rests[lane] >= least_needed)
  })

  left = narrow(edit tile.open, left, own => {
    var needs = [F32(0); lanes]
    for lane in 0..lanes {
      needs[lane] = leeway.needed(@bounds(own), other.bounds(lane), cutoff)
    }

    tile.needs[own] = needs
    masks.bitmask_x16(
      lane => tile.products[own][lane].abs() + @rests[own] * other.rests[lane] >= needs[lane]
    )
  })

  if left == 0 or @samples.is_empty() or other.samples.is_empty() { return left }
  for stage in 0..stage_count {
    invariant is_part_of(left, owns) and tile.is_part_of(old tile)

    (from, to) = (@rows.stages[stage], @rows.stages[stage + 1])
    @samples.add_products(other.samples, from, to, left, edit tile.products)
    left = narrow(edit tile.open, left, own => masks.bitmask_x16(lane => {
      unseen = @unseen[stage][own] * other.unseen[stage][lane]
      tile.products[own][lane].abs() + unseen + @error(own, other, lane) >= tile.needs[own][lane]
    }))

    if left == 0 { break }
  }

  left
}

// Has a bit for each of the other's lanes whose core is sure to have what's needed with ours, if
// ours has the given bounds. The pairs have to be open in a tile that has been screened.
pub inline fn Block.passing(
  self,
  own: Lane16,
  bounds: Bounds,
  other: Block,
  cutoff: F32,
  tile: Tile,
) -> u16 {
  masks.bitmask_x16(lane => {
    tile.products[own][lane].abs() - @error(own, other, lane)
      > leeway.needed(bounds, other.bounds(lane), cutoff)
  })
}

// It's false if `needing_nothing` would have no bits for any of our lanes, as is usual.
pub inline fn Block.may_need_nothing(self, other: Block, cutoff: F32) -> Bool {
  leeway.needed(@widest, other.widest, cutoff) <= 0.0
}

// Has a bit for each of the other's lanes whose core needs no correlation at all with ours, so that
// no screen could rule the pair out.
pub inline fn Block.needing_nothing(self, own: Lane16, other: Block, cutoff: F32) -> u16 {
  masks.bitmask_x16(lane => leeway.needed(@bounds(own), other.bounds(lane), cutoff) <= 0.0)
}

// Adds the edges' products to a screened tile's, for our lanes in `owns`.
pub fn Block.add_edges(self, other: Block, owns: u16, edit tile: Tile) {
  require @rows.all == other.rows.all

  if @samples.is_empty() or other.samples.is_empty() { return }
  @samples.add_products(other.samples, @rows.core(), @rows.all, owns, edit tile.products)
}

// The most that the samples' product of two unit vectors can be off by.
inline fn Block.error(self, own: Lane16, other: Block, lane: Lane16) -> F32 {
  @errors[own] + other.errors[lane] * (1.0 + @errors[own])
}

inline fn narrow(edit open: [u16; lanes], owns: u16, passing: fn(Lane16) -> u16) -> u16 {
  claim is_part_of(result, owns) and every k in 0..lanes { is_part_of(open[k], (old open)[k]) }

  spec before = open
  var left: u16 = 0
  each_bit(owns, own => {
    invariant is_part_of(left, owns) and every k in 0..lanes { is_part_of(open[k], before[k]) }

    open[own] &= passing(own)
    left |= u16(open[own] != 0) << own
  })

  left
}

pub const all_lanes = u16.max_value()

// Has a bit for each lane after this one.
pub inline fn lanes_after(lane: Lane16) -> u16 {
  claim every k in 0..lanes { has_bit(result, k) == (k > lane) }

  (all_lanes <<% 1) <<% lane
}

pub inline fn each_bit(mask: u16, visit: fn(Lane16)) {
  var left = u64(mask)
  while left != 0 {
    invariant left <= mask and every k in 0..lanes {
      if has_bit(left, k) { has_bit(mask, k) }
    }

    visit(masks.first_set_bit(left))
    left = masks.clear_first_set_bit(left)
  }
}

pub spec fn is_part_of(part: u16, whole: u16) -> Bool {
  every k in 0..lanes {
    if has_bit(part, k) { has_bit(whole, k) }
  }
}

pub spec fn Tile.is_part_of(self, whole: Tile) -> Bool {
  every own in 0..lanes { is_part_of(@open[own], whole.open[own]) }
}
