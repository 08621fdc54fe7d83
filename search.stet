// Finds the pairs whose correlation reaches the cutoff, apart from bonds that the ledger can carry.
//
// Every so often, a survey finds the pairs that could bond before the next one. In between, only
// those are followed, and a series that does what the survey didn't allow for is screened again.
import parallel
import ./block { Tile }
import ./bond { Event }
import ./census { Census }
import ./costs
import ./grid { Grid }
import ./matches { Cutoff, Match }
import ./patch { Patch, are_laid_out }
import ./portrait { Plan }
import ./samples { lanes }
import ./scout { Group, Scout, are_sound, are_within }
import ./series { Windows }
import ./step
import ./streak { Window }
import ./strips { Steps }

// A longer stride means fewer surveys, but more pairs to follow. At a cutoff of 1, it's this share
// of the window, apart from a few readings: a very short core rules too little out.
const stride_share = 0.15

// It takes about this many short strides to get past a spike.
const cuts_for_a_spike = 16

// The work is shared among scouts, who get at least this many patches each. With more, the series
// that brings in a second scout could halve the time.
const least_patches = 2
const most_scouts = 8

// The last survey covers `ticks_left` more ticks, unless more than `strays_left` series stray,
// apart from those that are dying away. `lapsed` has the bonds that stopped at the last tick, and
// are still to be given to the scouts. `cuts` counts the latest surveys in a row whose strides were
// cut short.
pub type Search {
  pub readonly cutoff: Cutoff,
  longest_stride: Size,
  plan: Plan,
  grid: Grid = Grid.fit([]),
  patches: List<Patch> = [],
  rough_steps: List<Steps> = [],
  scouts: List<Scout> = [],
  ticks_left: Size = 0,
  strays_left: Int = 0,
  lapsed: List<Match> = [],
  cuts: Int = 0,
}
  claim every scout in @scouts { scout.cutoff == @cutoff and scout.matches.is_empty() }

pub fn Search.new(window: Window, cutoff: Cutoff) -> Search {
  claim result.cutoff == cutoff and every count: Size { result.is_for(count, window) }

  stride = (stride_share * cutoff * cutoff * F64(window - 8)).to_int_clamped(0, window - 2)
  Search { cutoff, longest_stride: stride, plan: Plan.new(window, stride) }
}

// Moves on by a tick, and returns matches, in no order and perhaps repeated. They include each pair
// that reaches the cutoff and either isn't a bond yet, or has a broken or worn step.
pub fn Search.advance(edit self, all: Windows) -> List<Match> {
  proved require @is_for(all.series.size, all.size)

  claim @is_for(all.series.size, all.size)
  claim are_sound(result, all, @cutoff)

  var matches = List<Match>()
  if all.series.size <= costs.few_series(@longest_stride) {
    @follow_every_pair(all, edit matches)
  } else {
    strays: List<Group>? = if @ticks_left > 0 { @follow(all, edit matches) } else { none }
    if @ticks_left == 0 and all.statuses.has(:varying) {
      @survey(all, @settled(all.series.size, strays), edit matches)
    }
  }

  @lapsed.clear()
  matches
}

// Goes on following the bonds that have stopped at this tick, since they may start again.
pub simd fn Search.follow_stops(edit self, events: [Event], all: Windows) {
  proved require @is_for(all.series.size, all.size)
  proved require every event in events { event.pair().second < all.series.size }

  claim @is_for(all.series.size, all.size)

  steps = all.steps[..]
  for event in events {
    :stopped(bond) = event else continue
    correlation = step.carry(bond.correlation, steps[bond.pair.first], steps[bond.pair.second])
    @lapsed.push(Match { pair: bond.pair, correlation })
  }
}

fn Search.follow_every_pair(edit self, all: Windows, edit matches: List<Match>) {
  proved require @is_for(all.series.size, all.size)

  claim @is_for(all.series.size, all.size)
  claim if are_sound(old matches, all, @cutoff) { are_sound(matches, all, @cutoff) }

  if @scouts.is_empty() { @scouts.push(Scout.new(@cutoff)) }
  edit only = @scouts[0]
  only.carry_fringe(all, @lapsed)
  for a, ours in all.steps {
    if not ours.spoils_correlations() { continue }
    for b, theirs in all.steps {
      if b > a or not theirs.spoils_correlations() { only.put_aside(a, b) }
    }
  }

  only.compare_pending(all)
  matches = only.matches.take()
}

// Moves the last survey's pairs on by a tick, and returns the strays.
fn Search.follow(edit self, all: Windows, edit matches: List<Match>) -> List<Group> {
  proved require @is_for(all.series.size, all.size) and @ticks_left > 0

  claim @is_for(all.series.size, all.size)
  claim every group in result { group.is_of(@patches) }
  claim if are_sound(old matches, all, @cutoff) { are_sound(matches, all, @cutoff) }

  stray_lanes = @advance_patches(all)
  strays = groups_of(stray_lanes)
  @count_down(@count_strays(strays, all))
  @run_scouts(all, strays, stray_lanes, edit matches)
  strays
}

// Moves the patches on by a tick, and returns the lanes of each one's strays.
fn Search.advance_patches(edit self, all: Windows) -> List<u16> {
  proved require @is_for(all.series.size, all.size) and @ticks_left > 0

  claim @is_for(all.series.size, all.size) and @ticks_left == old @ticks_left
  claim result.size == @patches.size and every at, patch in @patches { patch.has_lanes(result[at]) }

  var stray_lanes = List.filled(@patches.size, u16(0))
  spec before = @patches
  edit patches = @patches[..]
  edit rough_steps = @rough_steps[..]
  (plan, grid) = (@plan, @grid)
  age = plan.stride + 1 - @ticks_left
  size = patches.size.ceil_div(@scouts.size)
  parallel.each_index(patches.size.ceil_div(size), turn => {
    // A patch keeps its series, so its strays are among them.
    invariant every k, one in patches {
      one.has_same_series(before[k]) and one.has_lanes(stray_lanes[k])
    }

    // Other cores have just written the steps, and they come faster in order than as they're
    // needed.
    for id in 0..all.steps.size by 2 { all.steps.prefetch(id) }
    edit lanes_found = stray_lanes.chunk_up_to(turn, size)
    edit rough = rough_steps.chunk_up_to(turn, size)
    for at, edit one in patches.chunk_up_to(turn, size) {
      lanes_found[at] = one.advance(all, plan, grid, age, edit rough[at])
    }
  })

  stray_lanes
}

// A group for each patch that has any lanes set.
fn groups_of(lanes_by_patch: [u16]) -> List<Group> {
  claim result.size <= lanes_by_patch.size and every group in result {
    group.at < lanes_by_patch.size and group.lanes == lanes_by_patch[group.at]
  }

  var groups = List<Group>()
  for at, lanes_set in lanes_by_patch {
    if lanes_set != 0 { groups.push(Group { at, lanes: lanes_set }) }
  }

  groups
}

// Counts the strays, apart from those that are dying away, which another survey wouldn't help.
fn Search.count_strays(self, strays: [Group], all: Windows) -> Size {
  proved require are_laid_out(@patches, all.series.size) and strays.size <= @patches.size
  proved require every group in strays { group.is_of(@patches) }

  var count: Size = 0
  for group in strays {
    count += (group.lanes & ~@patches[group.at].dying(all)).count_ones()
  }

  count
}

// Brings the next survey a tick nearer, or makes it due at this tick if too many have strayed.
fn Search.count_down(edit self, stray_count: Size) {
  proved require @ticks_left > 0 and @strays_left >= 0

  @strays_left -= stray_count
  @ticks_left = if @strays_left < 0 { 0 } else { @ticks_left - 1 }
}

// Has the scouts move their pairs on by a tick, and screen the strays' pairs again.
fn Search.run_scouts(
  edit self,
  all: Windows,
  strays: [Group],
  stray_lanes: [u16],
  edit matches: List<Match>,
) {
  proved require @is_for(all.series.size, all.size) and stray_lanes.size == @patches.size
  proved require every group in strays {
    group.is_of(@patches) and group.lanes == stray_lanes[group.at]
  }

  claim @is_for(all.series.size, all.size) and identical(@patches, old @patches)
  claim if are_sound(old matches, all, @cutoff) { are_sound(matches, all, @cutoff) }

  count = @scouts.size
  series_count: ProofOnly<Size> = proof_only(all.series.size)
  @scouts.parallel_each((turn, edit scout) => {
    invariant every one in @scouts {
      one.cutoff == @cutoff
        and are_sound(one.matches, all, @cutoff)
        and one.is_within(all.series.size)
        and one.has_strips_of(@patches)
    }

    scout.carry_fringe(all, @lapsed[turn * @lapsed.size / count..(turn + 1) * @lapsed.size / count])
    scout.carry_strips(@patches, @rough_steps, series_count)

    // If there's to be a survey, that finds the strays' pairs.
    if not strays.is_empty() and @ticks_left > 0 {
      var tile = Tile {}
      for at in turn..@patches.size by count {
        scout.chase(@patches, strays, at, stray_lanes[at], edit tile, series_count)
      }
    }

    scout.compare_pending(all)
  })

  collect(edit @scouts, edit matches)
}

// Says for each series whether its pairs with the other settled ones have been followed up to this
// tick. `strays` is none if no survey covered the tick.
fn Search.settled(self, count: Size, strays: List<Group>?) -> List<Bool> {
  proved require are_laid_out(@patches, count)
  proved require if strays is some(groups) {
    every group in groups { group.is_of(@patches) }
  }

  claim result.size == count

  groups = strays else return List.filled(count, false)
  var settled = List.filled(count, true)
  for group in groups {
    patch = @patches[group.at]
    for lane in 0..lanes {
      if (group.lanes >> lane) & 1 == 1 { settled[patch.id(lane)] = false }
    }
  }

  settled
}

fn Search.survey(edit self, all: Windows, settled: [Bool], edit matches: List<Match>) {
  proved require settled.size == all.series.size and all.statuses.has(:varying)
  proved require @is_for(all.series.size, all.size) and @ticks_left == 0

  claim @is_for(all.series.size, all.size)
  claim if are_sound(old matches, all, @cutoff) { are_sound(matches, all, @cutoff) }

  census = @plan_survey(all)
  (@ticks_left, @strays_left) = (@plan.stride, few_strays(census))
  @grid = census.grid
  census.lay_out(edit @patches, all, @plan, @cutoff, settled)
  @rough_steps = List.filled(@patches.size, Steps.idle())
  count = (@patches.size / least_patches).clamp(1, most_scouts)
  @scouts.truncate(count)
  @scouts.grow_to(count, Scout.new(@cutoff))
  @scouts.parallel_each((turn, edit scout) => {
    invariant every one in @scouts {
      one.cutoff == @cutoff
        and are_sound(one.matches, all, @cutoff)
        and one.is_within(all.series.size)
    }

    invariant every k in 0..turn { @scouts[k].has_strips_of(@patches) }

    scout.clear()
    for at in turn..@patches.size by count { scout.survey(all, @patches, at, @plan) }
  })

  collect(edit @scouts, edit matches)
}

// Chooses the stride, and returns the census for it. It's cut short if many series would have much
// of their length outside the core, as when a spike that they share is about to leave.
fn Search.plan_survey(edit self, all: Windows) -> Census {
  proved require @is_for(all.series.size, all.size) and @ticks_left == 0

  claim @is_for(all.series.size, all.size)
  claim @cutoff == old @cutoff and result.is_of(all, @plan)

  var stride = @longest_stride
  if stride != @plan.stride { @plan = Plan.new(all.size, stride) }
  uncut = Census.of(all, @plan)
  while stride > 0 and uncut.wide_count() > few_strays(uncut) {
    stride /= 4
    if not @is_worth_cutting(uncut, all.size, stride) { break }
    plan = Plan.new(all.size, stride)
    census = Census.of(all, plan)
    if stride == 0 or census.wide_count() <= few_strays(census) {
      @plan = plan
      @cuts += 1
      return census
    }
  }

  @cuts = 0
  uncut
}

// Whether surveys with this short a stride would take less time than following all the pairs of the
// wide series. A spike has left after a few, but series that are dying away would need them for
// good. So the longer that strides have been cut, the more surveys are expected, up to as many as
// would cover an uncut stride.
fn Search.is_worth_cutting(self, uncut: Census, window: Size, stride: Size) -> Bool {
  ticks = @longest_stride + 1
  surveys = min(F64(max(@cuts, cuts_for_a_spike)), F64(ticks) / F64(stride + 1))
  surveys * costs.survey_time(uncut.varying_count(), window)
    <= costs.following_time(uncut.wide_count(), window, ticks)
}

// Chasing more series than this would take longer than another survey.
fn few_strays(census: Census) -> Int { census.varying_count() / 8 + 4 }

fn collect(edit scouts: [Scout], edit matches: List<Match>) {
  require scouts.size <= most_scouts

  claim identical(matches, old matches + (old scouts).flat_map(scout => scout.matches))
  claim every at, scout in scouts {
    scout.matches.is_empty() and scout.has_same_pairs((old scouts)[at])
  }

  matches.reserve_exact(scouts.sum(scout => scout.matches.size))
  for edit scout in scouts { matches.append(scout.matches.take()) }
}

// Whether all that the search holds is about `count` series with this window, so that its indexes
// are in range.
pub spec fn Search.is_for(self, count: Size, window: Size) -> Bool {
  @plan.fits(window)
    and @longest_stride + 2 <= window
    and are_laid_out(@patches, count)
    and @rough_steps.size == @patches.size
    and @scouts.size <= most_scouts
    and (every scout in @scouts { scout.is_within(count) and scout.has_strips_of(@patches) })
    and are_within(@lapsed, count)
    and @ticks_left <= @plan.stride
    and if @ticks_left > 0 {
      @patches.size > 0 and @scouts.size > 0 and @strays_left >= 0 and @patches[0].is_for(@plan)
    }
}
