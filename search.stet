// Finds the pairs whose correlation reaches the cutoff, apart from bonds that the ledger can carry.
//
// Every so often, a survey finds the pairs that could bond before the next one. In between, only
// those are followed, and a series that does what the survey didn't allow for is screened again.
import parallel
import ./block { Rows, Tile }
import ./grid { Grid }
import ./ledger { Event, Match, Pair }
import ./patch { Patch }
import ./portrait { Plan, Portrait }
import ./samples { lanes }
import ./scout { Group, Scout }
import ./series { Series }
import ./step { Step }

// A longer stride means fewer surveys, but more pairs to follow. At a cutoff of 1, it's this share
// of the window.
const stride_share = 0.12

// The work is shared among scouts, who get at least this many patches each.
const least_patches = 4
const most_scouts = 16

// The last survey covers `ticks_left` more ticks, unless more than `strays_left` series stray.
// `lapsed` has the bonds that stopped at the last tick, and are still to be given to the scouts.
pub type Search {
  cutoff: F64,
  longest_stride: Size,
  plan: Plan,
  patches: List<Patch> = [],
  scouts: List<Scout> = [],
  ticks_left: Size = 0,
  strays_left: Int = 0,
  lapsed: List<Match> = [],
}

pub fn Search.new(window: Size, cutoff: F64) -> Search {
  stride = (stride_share * cutoff * cutoff * F64(window)).to_int_clamped(0, window)
  Search { cutoff, longest_stride: stride, plan: Plan.new(window, stride) }
}

// Moves on by a tick, and returns matches in order of pair. They include each pair that reaches the
// cutoff and either isn't a bond yet, or has a broken step.
pub fn Search.advance(edit self, all: [Series], steps: [Step]) -> List<Match> {
  tested claim every found in result { joins_varying(all, found.pair) }

  var matches = List<Match>()
  if @ticks_left > 0 { @follow(all, steps, edit matches) }
  if @ticks_left == 0 and steps.any(taken => not taken.is_idle()) { @survey(all, edit matches) }
  @lapsed.clear()
  matches.sort_by_int(found => found.pair.first * all.size + found.pair.second)
  matches.dedup_by(found => found.pair)
  matches
}

// Goes on following the bonds that have stopped at this tick, since they may start again.
pub fn Search.follow_stops(edit self, events: [Event], steps: [Step]) {
  for event in events {
    :stopped(bond) = event else continue
    correlation = step.carry(bond.correlation, steps[bond.pair.first], steps[bond.pair.second])
    @lapsed.push(Match { pair: bond.pair, correlation })
  }
}

fn Search.follow(edit self, all: [Series], steps: [Step], edit matches: List<Match>) {
  var stray_lanes = List.filled(@patches.size, u16(0))
  edit patches = @patches[..]
  plan = @plan
  parallel.each_index(patches.size, at => {
    stray_lanes[at] = patches[at].advance(all, steps, plan)
  })

  var strays = List<Group>()
  for at, lanes_set in stray_lanes {
    if lanes_set == 0 { continue }
    strays.push(Group { at, lanes: lanes_set })
    @strays_left -= lanes_set.count_ones()
  }

  // If there's to be a survey, that finds the strays' pairs.
  @ticks_left = if @strays_left < 0 { 0 } else { @ticks_left - 1 }
  if @ticks_left == 0 { strays.clear() }

  count = @scouts.size
  @scouts.parallel_each((turn, edit scout) => {
    scout.advance(steps, @lapsed[turn * @lapsed.size / count..(turn + 1) * @lapsed.size / count])
    if strays.is_empty() { return }
    var tile = Tile {}
    for at in turn..@patches.size by count {
      scout.chase(all, @patches, strays, at, stray_lanes[at], edit tile)
    }
  })

  @collect(edit matches)
}

fn Search.survey(edit self, all: [Series], edit matches: List<Match>) {
  @patches.clear()
  @scouts.clear()
  @patches = lay_out(@plan_survey(all), all, @plan, Rows.new(@plan.core_size(), @cutoff))
  count = (@patches.size / least_patches).clamp(1, most_scouts)
  @scouts = parallel.filled_by(count, turn => {
    var scout = Scout.new(@cutoff)
    for at in turn..@patches.size by count { scout.survey(all, @patches, at) }
    scout
  })

  @collect(edit matches)
}

// Chooses the stride, and returns the portraits for it. It's cut short if many series would have
// much of their length outside the core, as when a spike that they share is about to leave.
fn Search.plan_survey(edit self, all: [Series]) -> List<Portrait> {
  var stride = @longest_stride
  loop {
    if stride != @plan.stride { @plan = Plan.new(@plan.stride + @plan.core_size(), stride) }
    portraits =
      parallel.filled_by(all.size, id => Portrait.of(id, all[id], @plan)).filter_map(one => one)
    few = portraits.count(one => one.share is not none) / 8 + 4
    if stride == 0
        or portraits.count(one => one.share is not none and one.leeway.is_wide()) <= few {
      (@ticks_left, @strays_left) = (stride, few)
      return portraits
    }

    stride /= 4
  }
}

// Puts the series in order of cell, and cuts that order into patches.
fn lay_out(portraits: [Portrait], all: [Series], plan: Plan, rows: Rows) -> List<Patch> {
  grid = Grid.fit(portraits.map(one => one.summary))
  var order = List.filled_by(portraits.size, at => {
    (Int(portraits[at].kind()) * grid.cell_count() + grid.cell_of(portraits[at].summary), at)
  })

  order.sort_by_int(entry => entry.0)
  parallel.map(order.chunks(lanes).list(), neighbors => {
    Patch.of(neighbors.map(entry => portraits[entry.1]), all, grid, plan, rows)
  })
}

fn Search.collect(edit self, edit matches: List<Match>) {
  matches.reserve_exact(@scouts.sum(scout => scout.matches.size))
  for edit scout in @scouts { matches.append(scout.matches.take()) }
}

pub spec fn joins_varying(all: [Series], pair: Pair) -> Bool {
  pair.second < all.size
    and all[pair.first].status() == :varying
    and all[pair.second].status() == :varying
}
