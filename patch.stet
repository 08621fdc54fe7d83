// Up to sixteen series from neighboring cells of the grid, as they go from one survey to the next.
import masks { Lane16 }
import math
import ./block { Block, Rows, Tile, each_bit }
import ./grid { Grid, Region }
import ./leeway { Leeway, Bounds }
import ./portrait { Plan, Portrait }
import ./samples { Floats, lanes }
import ./series { Windows }
import ./strips { Steps }
import ./summary { Summary }
import ./sums { Sums }

// A series' core's share of its window, with the range that it has been screened for.
type Member { share: F64, leeway: Leeway }

// Each mask has a bit for some lanes. The `varying` series can be paired at this tick. The others
// are as of the survey: the `steady` series have samples of their whole windows, so strips can
// follow them, and the `settled` ones had their bonds carried. `error` and `growth`, which is 1 /
// share, are the most that any steady lane has.
pub type Patch {
  region: Region,
  pub readonly block: Block,
  ids: [Size; lanes] = [0; lanes],
  members: List<Member> = [],
  cores: List<Sums?> = [],
  pub readonly former_bounds: [Bounds?; lanes] = [none; lanes],
  shares: Floats = [0.0; lanes],
  pub readonly varying: u16 = 0,
  pub readonly steady: u16 = 0,
  pub readonly settled: u16 = 0,
  error: F32 = 0.0,
  growth: F32 = 1.0,
}
  claim @members.size <= lanes and @cores.size == @members.size and @has_lanes(@varying)

pub fn Patch.new(rows: Rows) -> Patch { Patch { region: Region.empty(), block: Block.new(rows) } }

// Empties the patch, but keeps the room that it has. Freeing that at each survey, on another core
// than the one that took it, would leave many holes in the heap.
pub fn Patch.clear(edit self, rows: Rows) {
  claim @size() == 0 and @block.rows == rows

  @region = Region.empty()
  @block.clear(rows)
  @members.clear()
  @cores.clear()
  @members.reserve_exact(lanes)
  @cores.reserve_exact(lanes)
  (@varying, @steady, @settled, @error, @growth) = (0, 0, 0, 0.0, 1.0)
}

// Gives a series the next lane.
pub fn Patch.add(edit self, one: Portrait, all: Windows, is_settled: Bool, grid: Grid, plan: Plan) {
  proved require @size() < lanes and plan.fits(all.size) and one.is_of(all, plan)
  proved require @is_for(plan)

  claim @size() == (old self).size() + 1 and @block.rows == old @block.rows
  claim every k in 0..lanes {
    @id(k) == if k + 1 == @size() { one.id } else { (old self).id(k) }
  }

  lane = @members.size
  @ids[lane] = one.id
  @members.push(Member { share: one.share else 0.0, leeway: one.leeway })
  @cores.push(one.core)
  @shares[lane] = F32(one.share else 0.0)
  @varying |= u16(one.share is not none) << lane
  @settled |= u16(is_settled) << lane
  grid.widen(edit @region, one.summary)
  @block.set_bounds(lane, one.leeway.bounds())

  core = one.core else return
  edge_size = if one.is_steady() { plan.stride } else { 0 }
  var readings = all.latest(one.id, edge_size + plan.core_size())
  core.normalize(edit readings)
  one.summary.take_off(edit readings[edge_size..], plan.waves)
  center_edge(edit readings[..edge_size], readings.size)
  @block.put(lane, one.summary, readings[edge_size..], edge: readings[..edge_size])
  if one.is_steady() {
    @steady |= u16(1) << lane
    (@error, @growth) = (max(@error, @block.errors[lane]), max(@growth, 1.0 / @shares[lane]))
  }
}

// An edge comes centered on its core's mean, and not on the window's. Taking off this much of its
// own mean makes up for that, so that the products of cores and edges add up to those of the
// windows.
fn center_edge(edit edge: [F64], window: Size) {
  if edge.is_empty() { return }
  size = F64(edge.size)
  shift = (1.0 - (1.0 - size / F64(window)).sqrt()) * math.sum(edge) / size
  for edit component in edge { component -= shift }
}

// The correlations of one of our steady lanes with the other's steady lanes, from a tile's products
// of their whole windows.
pub inline fn Patch.estimates(self, own: Lane16, other: Patch, tile: Tile) -> Floats {
  var row = tile.products[own]
  for lane in 0..lanes { row[lane] *= @shares[own] * other.shares[lane] }
  row
}

// The most that such an estimate can be off by, while a strip carries it for some ticks of the
// stride. Errors count for more when a window shrinks, but it can lose no more than its edge.
pub fn Patch.margin(self, other: Patch, ticks: Size) -> F32 {
  (@error + other.error * (1.0 + @error) + strips.drift(ticks)) * @growth * other.growth
}

pub fn Patch.id(self, lane: Lane16) -> Size { @ids[lane] }

// Moves on to `age` ticks after the survey. Returns the lanes of the strays, whose pairs have to be
// screened again: the series whose steps are broken or worn, and those that have left their leeway.
// Each gets a new one. Those whose steps are ordinary have their old one in `former_bounds`, as
// what it let through is still followed.
pub fn Patch.advance(
  edit self,
  all: Windows,
  plan: Plan,
  grid: Grid,
  age: Size,
  edit rough: Steps,
) -> u16 {
  proved require @is_within(all.series.size)
  proved require @is_for(plan) and plan.fits(all.size) and age <= plan.stride

  claim @has_same_series(old self) and @has_lanes(result)

  var varying: u16 = 0, strays: u16 = 0
  for lane, edit member in @members {
    invariant every k in 0..lanes {
      if has_bit(varying, k) { k < lane and all.is_varying(@ids[k]) }
    }

    taken = all.steps[@ids[lane]]
    rough.set(lane, taken)
    member.share *= taken.shrink()
    varying |= u16(not taken.is_idle()) << lane

    // A broken or worn step makes the share NaN, which is in no leeway.
    strays |= u16(not member.leeway.has(member.share)) << lane
  }

  // Other cores read this, and would have to fetch it again after any write.
  if varying != @varying { @varying = varying }
  each_bit(strays & varying, lane => {
    if all.is_revisable and all.steps[@ids[lane]].state() == :broken {
      @redraw(lane, all, plan, grid, age)
    }

    @renew_leeway(lane, all, plan)
  })

  strays & varying
}

// Describes a lane's core afresh, since late readings may have changed it. A series that has had
// any gets a broken step before it's paired again. So no screen goes by what the survey saw of it.
fn Patch.redraw(edit self, lane: Lane16, all: Windows, plan: Plan, grid: Grid, age: Size) {
  proved require lane < @size() and all.is_varying(@ids[lane])
  proved require @is_for(plan) and plan.fits(all.size) and age <= plan.stride

  claim @has_same_series(old self)

  var readings = all.latest(@ids[lane], plan.core_size() + age), outline = summary.blank
  readings.truncate(plan.core_size())
  @cores[lane] = if readings.all(x => x == readings[0]) { none } else { Sums.of(readings) }
  if @cores[lane] is some(core) {
    core.normalize(edit readings)
    outline = Summary.of(readings, plan.waves)
    outline.take_off(edit readings, plan.waves)
  } else {
    readings.fill(0.0)
  }

  grid.widen(edit @region, outline)
  @block.put(lane, outline, readings, edge: [])
}

fn Patch.renew_leeway(edit self, lane: Lane16, all: Windows, plan: Plan) {
  proved require lane < @size() and all.is_varying(@ids[lane])

  claim @has_same_series(old self)

  edit member = @members[lane]
  @former_bounds[lane] = if member.share.is_nan() { none } else { member.leeway.bounds() }
  member.share = all.share_of(@ids[lane], @cores[lane]) else never
  member.leeway = plan.leeway(member.share, expected: 0.0, smoothness: 1.0)
  @block.set_bounds(lane, member.leeway.bounds())
}

// Has a bit for each series that's dying away. Most of its length has been in readings that are
// leaving ever since the survey, and now its sums have worn out. Another survey would find it much
// the same.
pub fn Patch.dying(self, all: Windows) -> u16 {
  proved require @is_within(all.series.size)

  var mask: u16 = 0
  for lane, member in @members {
    mask |= u16(member.leeway.is_wide() and all.steps[@ids[lane]].state() == :worn) << lane
  }

  mask & ~@steady
}

// Whether any pair of the two patches' series might bond before the next survey.
pub inline fn Patch.is_near(self, other: Patch, cutoff: F32) -> Bool {
  other.varying != 0
    and @region.ceiling(other.region) >= leeway.needed(@block.widest, other.block.widest, cutoff)
}

pub spec fn Patch.size(self) -> Int { @members.size }

// Whether each lane that has a bit in the mask has a series.
pub spec fn Patch.has_lanes(self, mask: u16) -> Bool {
  every k in 0..lanes {
    if has_bit(mask, k) { k < @members.size }
  }
}

// Whether the block has room for samples of a core and an edge.
pub spec fn Patch.is_for(self, plan: Plan) -> Bool {
  @block.rows.all == samples.rows_for(plan.core_size()) + samples.rows_for(plan.stride)
}

pub spec fn Patch.is_within(self, series_count: Int) -> Bool {
  every k in 0..min(@size(), lanes) { @ids[k] < series_count }
}

pub spec fn Patch.has_same_series(self, other: Patch) -> Bool {
  @ids == other.ids and @size() == other.size() and @block.rows.all == other.block.rows.all
}

// Whether the patches are of one survey, and no series is in two lanes.
pub spec fn are_laid_out(patches: [Patch], series_count: Int) -> Bool {
  patches.size <= 1 << 32 and every p, ours in patches {
    ours.is_within(series_count) and every q, theirs in patches {
      ours.block.rows.all == theirs.block.rows.all and every own in 0..min(ours.size(), lanes) {
        every lane in 0..min(theirs.size(), lanes) {
          (p == q and own == lane) or ours.ids[own] != theirs.ids[lane]
        }
      }
    }
  }
}
