// Places summaries on a grid, so that each is compared only with those near it.
//
// Two unit vectors whose correlation is r are sqrt(2 - 2r) apart, and their summaries are no
// further apart than that. So a series' partners lie around its own point if they move together,
// and around the opposite point if they're opposed. Either of those points can stand for the
// series.
import ./summary { Summary, slack, wave_count }

// The grid has this many dimensions, and 2 to the power of `halvings` cells along each.
const axis_count = 4
const halvings = 7

type Wave = Size where it < wave_count

// The axes are the components that are largest overall, as those spread the summaries furthest.
// For series that drift they're the lowest frequencies, but cycles may have nothing there.
pub type Grid { axes: [Wave; axis_count] }

pub fn Grid.fit(summaries: [Summary]) -> Grid {
  var energy = [F32(0); wave_count]
  for one in summaries {
    for k in 0..wave_count { energy[k] += one.components[k] * one.components[k] }
  }

  var order = List.filled_by(wave_count, k => Wave(k))
  order.sort_by(k => -energy[k])
  Grid { axes: [order[0], order[1], order[2], order[3]] }
}

// Of a summary's two points, this is the one on the upper side of the first axis.
fn Grid.point_of(self, summary: Summary) -> [F32; wave_count] {
  sign = F32(1).copysign(summary.components[@axes[0]])
  var point = summary.components
  for edit component in point { component *= sign }
  point
}

pub fn Grid.cell_count(self) -> Int { 1 << (@axes.size * halvings) }

// Cells are numbered in Z-order, so that a run of them stays close together.
pub fn Grid.cell_of(self, summary: Summary) -> Int {
  point = @point_of(summary)
  var cell = 0
  for at, axis in @axes {
    position = (point[axis] + 1.0) * F32(1 << (halvings - 1))
    cell |= spaced_bits[position.to_int_clamped(0, spaced_bits.size - 1)] << (axis_count - 1 - at)
  }

  cell
}

// Each position along an axis, with room between its bits for the other axes'.
const spaced_bits: List<Int> = List.filled_by(1 << halvings, position => {
  var spaced = 0
  for bit in 0..halvings { spaced |= ((position >> bit) & 1) << (bit * axis_count) }
  spaced
})

// The box around the points of some summaries, with the range of their rests, and their largest
// peak and bulk.
pub type Region {
  low: [F32; wave_count] = [2.0; wave_count],
  high: [F32; wave_count] = [-2.0; wave_count],
  least_rest: F32 = 2.0,
  most_rest: F32 = -2.0,
  peak: F32 = 0.0,
  bulk: F32 = 0.0,
}

pub fn Region.empty() -> Region { Region {} }

pub fn Grid.widen(self, edit region: Region, summary: Summary) {
  point = @point_of(summary)
  for k in 0..wave_count {
    region.low[k] = min(region.low[k], point[k])
    region.high[k] = max(region.high[k], point[k])
  }

  region.least_rest = min(region.least_rest, summary.rest)
  region.most_rest = max(region.most_rest, summary.rest)
  region.peak = max(region.peak, summary.peak)
  region.bulk = max(region.bulk, summary.bulk)
}

// The most that a series in one region can be correlated with one in the other, in either
// direction.
pub inline fn Region.ceiling(self, other: Region) -> F32 {
  var together = [F32(0); wave_count], opposed = [F32(0); wave_count]
  for k in 0..wave_count {
    together[k] = squared_gap(@low[k] - other.high[k], other.low[k] - @high[k])
    opposed[k] = squared_gap(@low[k] + other.low[k], -@high[k] - other.high[k])
  }

  rests = squared_gap(@least_rest - other.most_rest, other.least_rest - @most_rest)
  by_distance = 1.0 - (min(total(together), total(opposed)) + rests) / 2.0
  min(by_distance, min(@peak * other.bulk, @bulk * other.peak)) + F32(slack)
}

// The square of the distance between two ranges, given how far each lies above the other.
inline fn squared_gap(above: F32, below: F32) -> F32 {
  larger = if above > below { above } else { below }
  if larger > 0.0 { larger * larger } else { 0.0 }
}

// Adds by halves, which vector code can do.
inline fn total(parts: [F32; 16]) -> F32 {
  var eight = [F32(0); 8], four = [F32(0); 4]
  for k in 0..8 { eight[k] = parts[k] + parts[k + 8] }
  for k in 0..4 { four[k] = eight[k] + eight[k + 4] }
  (four[0] + four[2]) + (four[1] + four[3])
}
