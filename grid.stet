// Places summaries on a grid, so that each is compared only with those near it.
//
// Two unit vectors whose correlation is r are sqrt(2 - 2r) apart, and they're no further apart than
// that in any two of their components. So a series' partners lie in a circle around its own point
// if they move together, and in a circle around the opposite point if they're opposed.
import masks
import ./summary { Summary, slack, wave_count }

// Smaller cells follow a circle more closely, but there are more rows to look up.
const cells_per_reach = 3.0

const lanes = 16

pub data Entry { id: Size, summary: Summary }

// The summaries of neighboring entries, side by side, so that vector code can screen them at once.
type Block { components: [[F32; lanes]; wave_count], rest: [F32; lanes] }

// A square of `side` by `side` cells, from -1 to 1 in the components `across` and `down`.
type Layout { across: Size, down: Size, side: Size }

// The entries are in order of cell, row by row. A cell's run of them begins at `starts[cell]`.
pub type Grid {
  cutoff: F32,
  reach: F64,
  layout: Layout,
  entries: List<Entry>,
  starts: List<Size>,
  blocks: List<Block>,
}

// Entries `from..to`.
type Run { from: Size, to: Size }

pub fn Grid.new(take entries: List<Entry>, cutoff: F64) -> Grid {
  require 0.0 <= cutoff <= 1.0

  reach = (2.0 * (1.0 - cutoff + slack)).sqrt()
  layout = Layout.fit(entries, reach)
  entries.sort_by_int(entry => layout.cell_of(entry.summary))

  var starts = List<Size>()
  for at, entry in entries { starts.grow_to(layout.cell_of(entry.summary) + 1, at) }
  starts.grow_to(layout.side * layout.side + 1, entries.size)

  blocks = entries.chunks(lanes).map(chunk => Block.of(chunk))
  Grid { cutoff: F32(cutoff), reach, layout, entries, starts, blocks }
}

// Calls `visit` once for each pair of ids that may reach the cutoff, with the two in either order.
pub fn Grid.each_near_pair(self, visit: fn(Size, Size)) {
  var runs = List<Run>(), partners = List<Size>()
  for at, entry in @entries {
    @find_runs(entry.summary, edit runs)
    @screen(at, runs, edit partners)
    for partner in partners { visit(entry.id, @entries[partner].id) }
  }
}

// Finds the runs of entries that the summary's two circles touch, in order of their starts. Earlier
// rows are left out, since a pair is found from whichever of its entries comes first.
fn Grid.find_runs(self, summary: Summary, edit runs: List<Run>) {
  runs.clear()
  (x, y) = @layout.point_of(summary)
  for row in @layout.index_of(y)..@layout.side {
    together = @run_in_circle(row, x, y)
    opposed = @run_in_circle(row, -x, -y)
    if together is some(run) { runs.push(run) }
    if opposed is some(run) { runs.push(run) }
    if together is some(a) and opposed is some(b) and b.from < a.from {
      runs.swap(runs.size - 2, runs.size - 1)
    }
  }
}

// The entries in those of a row's cells that are within reach of a point.
fn Grid.run_in_circle(self, row: Size, x: F64, y: F64) -> Run? {
  gap = @layout.distance_to_row(y, row)
  if gap > @reach { return none }
  half_chord = (@reach * @reach - gap * gap).sqrt()
  first_cell = row * @layout.side
  Run {
    from: @starts[first_cell + @layout.index_of(x - half_chord)],
    to: @starts[first_cell + @layout.index_of(x + half_chord) + 1],
  }
}

// Finds the entries after `at` whose ceiling with it reaches the cutoff, in the blocks that the
// runs touch. Runs can overlap, but no block is screened twice.
simd fn Grid.screen(self, at: Size, runs: [Run], edit partners: List<Size>) {
  partners.clear()
  own = @entries[at].summary
  var next_block = (at + 1) / lanes
  for run in runs {
    if run.from == run.to { continue }
    next_block = max(next_block, run.from / lanes)
    while next_block * lanes < run.to {
      var passed = u64(@blocks[next_block].reaching(own, @cutoff))
      while passed != 0 {
        partner = next_block * lanes + masks.first_set_bit(passed)
        if at < partner < @entries.size { partners.push(partner) }
        passed = masks.clear_first_set_bit(passed)
      }

      next_block += 1
    }
  }
}

fn Block.of(entries: [Entry]) -> Block {
  var block = Block { components: [[0.0; lanes]; wave_count], rest: [0.0; lanes] }
  for lane, entry in entries {
    for k, component in entry.summary.components { block.components[k][lane] = component }
    block.rest[lane] = entry.summary.rest
  }

  block
}

// Has a bit set for each lane where the ceiling of the correlation with `own` reaches the cutoff.
inline fn Block.reaching(self, own: Summary, cutoff: F32) -> u16 {
  var known = [F32(0); lanes]
  for k in 0..wave_count {
    for lane in 0..lanes { known[lane] += own.components[k] * @components[k][lane] }
  }

  masks.bitmask_x16(lane => known[lane].abs() + own.rest * @rest[lane] >= cutoff)
}

// The axes are the two components that are largest overall, as those spread the entries furthest.
// For series that drift they're the lowest frequency's, but cycles may have nothing there.
fn Layout.fit(entries: [Entry], reach: F64) -> Layout {
  var energy = [F32(0); wave_count]
  for entry in entries {
    for k, component in entry.summary.components { energy[k] += component * component }
  }

  var axes = List.filled_by(wave_count, k => k)
  axes.sort_by(k => -energy[k])

  // There's no use in having many more cells than entries.
  side = (2.0 * cells_per_reach / reach).to_int_clamped(1, entries.size.isqrt() + 1)
  Layout { across: axes[0], down: axes[1], side }
}

fn Layout.point_of(self, summary: Summary) -> (F64, F64) {
  (F64(summary.components[@across]), F64(summary.components[@down]))
}

fn Layout.cell_of(self, summary: Summary) -> Size {
  (x, y) = @point_of(summary)
  @index_of(y) * @side + @index_of(x)
}

// The row or column of a coordinate. A circle can reach past the edge, where there's nothing.
fn Layout.index_of(self, coordinate: F64) -> Size {
  ((coordinate + 1.0) * 0.5 * F64(@side)).to_int_clamped(0, @side - 1)
}

fn Layout.distance_to_row(self, y: F64, row: Size) -> F64 {
  half_height = 1.0 / F64(@side)
  middle = F64(2 * row + 1) * half_height - 1.0
  max((y - middle).abs() - half_height, 0.0)
}
