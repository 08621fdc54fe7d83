// One core's part of the search: the pairs that it has found to be near the cutoff.
import masks
import ./block { Tile, all_lanes, each_bit, is_part_of, lanes_after }
import ./bond { Pair }
import ./leeway
import ./matches { Cutoff, Match }
import ./patch { Patch, are_laid_out }
import ./portrait { Plan }
import ./samples { lanes }
import ./series { Windows }
import ./step
import ./strips { Head, Steps, Strips }

// A batch of full comparisons takes room for each pair and each leg of the window.
const largest_batch = 2 * lanes * lanes

// Some lanes of the patch at an index.
pub data Group { at: Size, lanes: u16 }

// The strips have pairs that are well short of the cutoff. `fringe` has those that have come close,
// with their exact correlations. `matches` has those that have reached it at this tick.
pub type Scout {
  pub readonly cutoff: Cutoff,
  strips: Strips = Strips.new(),
  fringe: List<Match> = [],
  pending: List<(Size, Size)> = [],
  pub matches: List<Match> = [],
}

pub fn Scout.new(cutoff: Cutoff) -> Scout { Scout { cutoff } }

// Drops all pairs, but keeps their room for the next survey's.
pub fn Scout.clear(edit self) {
  @strips.clear()
  @fringe.clear()
}

// Moves the strips on by a tick. That has to come after the fringe, which it adds to. Here and
// below, `count` is the number of series, and is only for proofs.
pub fn Scout.carry_strips(edit self, patches: [Patch], steps: [Steps], count: ProofOnly<Size>) {
  proved require steps.size == patches.size and are_laid_out(patches, count)
  proved require @has_strips_of(patches) and @is_within(count)

  claim @has_strips_of(patches) and @is_within(count)

  for (head, lane) in @strips.advance(steps) {
    @put_aside(patches[head.ours].id(head.own), patches[head.theirs].id(lane))
  }
}

// Moves the fringe on by a tick. `lapsed` are more pairs for it, as they were at the tick before.
pub simd fn Scout.carry_fringe(edit self, all: Windows, lapsed: [Match]) {
  proved require @is_within(all.series.size)
  proved require are_within(lapsed, all.series.size)

  claim @is_within(all.series.size)
  claim @keeps_sound(old self, all)

  steps = all.steps[..]
  @fringe.extend(lapsed)
  var at: Size = 0
  while at < @fringe.size {
    decreases @fringe.size - at

    edit near = @fringe[at]
    near.correlation = step.carry(near.correlation, steps[near.pair.first], steps[near.pair.second])
    if near.correlation.abs() < @cutoff {
      at += 1
      continue
    }

    // The steps may also have made it NaN, and the pair is then screened again as a stray's.
    Match { pair, correlation } = @fringe.swap_remove(at)
    if not correlation.is_nan() {
      @matches.push(Match { pair, correlation: correlation.clamp(-1.0, 1.0) })
    }
  }
}

// Screens the pairs within a patch, and those between it and the patches after it.
pub simd fn Scout.survey(edit self, all: Windows, patches: [Patch], at: Size, plan: Plan) {
  proved require at < patches.size and are_laid_out(patches, all.series.size)
  proved require @has_strips_of(patches) and @is_within(all.series.size)

  claim @has_strips_of(patches) and @is_within(all.series.size)
  claim @keeps_sound(old self, all)

  ours = patches[at]
  if ours.varying == 0 { return }
  cutoff = leeway.rough(@cutoff)
  count: ProofOnly<Size> = proof_only(all.series.size)
  var tile = Tile {}
  for later, other in patches[at..] {
    if not ours.is_near(other, cutoff) { continue }
    open_for_survey(edit tile, patches, at, at + later)
    left = ours.block.screen(other.block, cutoff, ours.varying, edit tile)
    if left == 0 { continue }
    @sort_out_steady(patches, at, at + later, left & ours.steady, plan.stride, edit tile)
    @put_tile_aside(ours, other, left, tile, count)
    if @pending.size >= lanes * lanes { @compare_pending(all) }
  }

  @compare_pending(all)
}

// Opens the pairs of the patch at `at` with the varying series of the one at `their_at`. If that's
// the same patch, a pair is left to its earlier lane.
inline fn open_for_survey(edit tile: Tile, patches: [Patch], at: Size, their_at: Size) {
  proved require their_at < patches.size

  claim has_partners(tile, all_lanes, patches, at, their_at)

  tile.open = [patches[their_at].varying; lanes]
  if their_at == at {
    for own in 0..lanes { tile.open[own] &= lanes_after(own) }
  }
}

// Two steady series have samples of their whole windows, which give their correlation roughly. Of
// such pairs in a screened tile, this closes those that needn't be compared in full. The ones that
// are well short of the cutoff go in strips, and a settled one that's well past it is a bond
// already.
inline fn Scout.sort_out_steady(
  edit self,
  patches: [Patch],
  at: Size,
  their_at: Size,
  owns: u16,
  stride: Size,
  edit tile: Tile,
) {
  proved require at < patches.size <= 1 << 32 and their_at < patches.size
  proved require patches[at].block.rows.all == patches[their_at].block.rows.all
  proved require patches[at].has_lanes(owns) and has_partners(tile, owns, patches, at, their_at)
  proved require @has_strips_of(patches)

  claim @has_strips_of(patches) and tile.is_part_of(old tile)

  spec screened = tile.open
  (ours, other) = (patches[at], patches[their_at])
  ours.block.add_edges(other.block, owns, edit tile)

  // Only the pairs that are short of the cutoff are carried by strips, and drift.
  low = F32(@cutoff) - ours.margin(other, ticks: stride)
  high = F32(@cutoff) + ours.margin(other, ticks: 0)
  (our_index, their_index) = (u32(at), u32(their_at))
  each_bit(owns, own => {
    invariant @has_strips_of(patches)
    invariant every k in 0..lanes { is_part_of(tile.open[k], screened[k]) }

    estimates = ours.estimates(own, other, tile)
    open = tile.open[own] & other.steady
    short = open & masks.bitmask_x16(lane => estimates[lane].abs() < low)
    head = Head { ours: our_index, theirs: their_index, own: u8(own), limit: low }
    if short != 0 { @strips.add(head, short, estimates) }

    settled = if (ours.settled >> own) & 1 == 1 { other.settled } else { 0 }
    bonded = open & settled & masks.bitmask_x16(lane => estimates[lane].abs() > high)
    tile.open[own] &= ~(short | bonded)
  })
}

// Screens the pairs between the strays and the patch at an index. `its_strays` are that one's own.
pub simd fn Scout.chase(
  edit self,
  patches: [Patch],
  strays: [Group],
  at: Size,
  its_strays: u16,
  edit tile: Tile,
  count: ProofOnly<Size>,
) {
  proved require at < patches.size and are_laid_out(patches, count) and @is_within(count)
  proved require every group in strays {
    group.is_of(patches) and (group.at != at or group.lanes == its_strays)
  }

  claim @is_within(count)

  (other, cutoff) = (patches[at], leeway.rough(@cutoff))
  for group in strays {
    ours = patches[group.at]
    if not ours.is_near(other, cutoff) { continue }
    open_for_chase(edit tile, patches, group, at, its_strays)
    @put_unscreenable_aside(ours, other, group.lanes, cutoff, edit tile, count)
    left = ours.block.screen(other.block, cutoff, group.lanes, edit tile)
    close_followed(edit tile, ours, other, left, its_strays, cutoff)
    @put_tile_aside(ours, other, left, tile, count)
  }
}

// Opens the pairs of a group of strays with the varying series of the patch at `their_at`. A pair
// of two strays is left to the earlier one.
inline fn open_for_chase(
  edit tile: Tile,
  patches: [Patch],
  group: Group,
  their_at: Size,
  their_strays: u16,
) {
  proved require their_at < patches.size and (group.at != their_at or group.lanes == their_strays)

  claim has_partners(tile, group.lanes, patches, group.at, their_at)

  varying = patches[their_at].varying
  for own in 0..lanes {
    later: u16 = if their_at == group.at {
      lanes_after(own)
    } else if their_at > group.at {
      all_lanes
    } else {
      0
    }

    tile.open[own] = varying & (later | ~their_strays)
  }
}

// Puts aside and closes the pairs that no screen could rule out, such as two series that are dying
// away. Screening them would read whole windows of samples for nothing.
inline fn Scout.put_unscreenable_aside(
  edit self,
  ours: Patch,
  other: Patch,
  owns: u16,
  cutoff: F32,
  edit tile: Tile,
  count: ProofOnly<Size>,
) {
  proved require @is_within(count) and has_pairs(tile, owns, ours, other, count)

  claim @is_within(count) and tile.is_part_of(old tile)

  if not ours.block.may_need_nothing(other.block, cutoff) { return }
  spec opened = tile.open
  each_bit(owns, own => {
    invariant every k in 0..lanes { is_part_of(tile.open[k], opened[k]) }

    // A stray that has former bounds is screened anyway, as `close_followed` needs its products.
    if ours.former_bounds[own] is none {
      unscreenable = tile.open[own] & ours.block.needing_nothing(own, other.block, cutoff)
      @put_lanes_aside(ours.id(own), other, unscreenable, count)
      tile.open[own] &= ~unscreenable
    }
  })
}

// Closes the pairs of a screened tile that a stray's former bounds let through, since those are
// being followed already. That can't be told of a pair whose other series has strayed too.
inline fn close_followed(
  edit tile: Tile,
  ours: Patch,
  other: Patch,
  owns: u16,
  their_strays: u16,
  cutoff: F32,
) {
  claim tile.is_part_of(old tile)

  spec screened = tile.open
  each_bit(owns, own => {
    invariant every k in 0..lanes { is_part_of(tile.open[k], screened[k]) }

    if ours.former_bounds[own] is some(bounds) {
      tile.open[own] &= their_strays | ~ours.block.passing(own, bounds, other.block, cutoff, tile)
    }
  })
}

// Keeps a pair to be compared in full.
pub fn Scout.put_aside(edit self, a: Size, b: Size) { @pending.push((a, b)) }

// Puts aside the pairs that a tile has open for our lanes in `owns`.
inline fn Scout.put_tile_aside(
  edit self,
  ours: Patch,
  other: Patch,
  owns: u16,
  tile: Tile,
  count: ProofOnly<Size>,
) {
  proved require @is_within(count) and has_pairs(tile, owns, ours, other, count)

  claim @is_within(count)

  each_bit(owns, own => @put_lanes_aside(ours.id(own), other, tile.open[own], count))
}

inline fn Scout.put_lanes_aside(
  edit self,
  id: Size,
  other: Patch,
  open: u16,
  count: ProofOnly<Size>,
) {
  proved require @is_within(count)
  proved require every lane in 0..lanes {
    if has_bit(open, lane) { is_pair(id, other.id(lane), count) }
  }

  claim @is_within(count)

  each_bit(open, lane => @put_aside(id, other.id(lane)))
}

// Compares the pending pairs in full.
pub fn Scout.compare_pending(edit self, all: Windows) {
  proved require @is_within(all.series.size)

  claim @is_within(all.series.size)
  claim @keeps_sound(old self, all)

  for turn in 0..@pending.size.ceil_div(largest_batch) {
    pairs = @pending.chunk_up_to(turn, largest_batch)
    for at, compared in all.correlations(pairs) {
      correlation = compared else continue
      (a, b) = pairs[at]
      found = Match { pair: Pair { first: min(a, b), second: max(a, b) }, correlation }
      if correlation.abs() >= @cutoff { @matches.push(found) } else { @fringe.push(found) }
    }
  }

  @pending.clear()
}

// The claims above are written in these terms.

// Whether each match is of two varying series, and reaches the cutoff.
pub spec fn are_sound(matches: [Match], all: Windows, cutoff: F64) -> Bool {
  every found in matches {
    all.is_varying(found.pair.first) and all.is_varying(found.pair.second) and found.reaches(cutoff)
  }
}

spec fn Scout.keeps_sound(self, before: Scout, all: Windows) -> Bool {
  @cutoff == before.cutoff
    and if are_sound(before.matches, all, @cutoff) { are_sound(@matches, all, @cutoff) }
}

pub spec fn are_within(matches: [Match], count: Int) -> Bool {
  every found in matches { found.pair.second < count }
}

// Whether the fringe and the pending pairs are of two different series, of the first `count`.
pub spec fn Scout.is_within(self, count: Int) -> Bool {
  are_within(@fringe, count) and every pair in @pending { is_pair(pair.0, pair.1, count) }
}

spec fn is_pair(a: Int, b: Int, count: Int) -> Bool { a != b and a < count and b < count }

// Whether the strips follow only pairs of two different lanes that have series.
pub spec fn Scout.has_strips_of(self, patches: [Patch]) -> Bool {
  every at, head in @strips.heads {
    head.ours < patches.size
      and head.theirs < patches.size
      and head.own < patches[head.ours].size()
      and every lane in 0..lanes {
        if @strips.follows(at, lane) { is_partner(patches, head.ours, head.own, head.theirs, lane) }
      }
  }
}

// Whether a lane of the patch `theirs` has a series, and isn't lane `own` of the patch `ours`.
spec fn is_partner(patches: [Patch], ours: Int, own: Int, theirs: Int, lane: Int) -> Bool {
  0 <= theirs < patches.size and lane < patches[theirs].size() and (ours != theirs or own != lane)
}

spec fn are_partners(open: u16, patches: [Patch], ours: Int, own: Int, theirs: Int) -> Bool {
  every lane in 0..lanes {
    if has_bit(open, lane) { is_partner(patches, ours, own, theirs, lane) }
  }
}

// Whether that's so of each lane that a tile has open for our lanes in `owns`.
spec fn has_partners(tile: Tile, owns: u16, patches: [Patch], ours: Int, theirs: Int) -> Bool {
  every own in 0..lanes {
    if has_bit(owns, own) { are_partners(tile.open[own], patches, ours, own, theirs) }
  }
}

// Whether those pairs are each of two different series, of the first `count`.
spec fn has_pairs(tile: Tile, owns: u16, ours: Patch, other: Patch, count: Int) -> Bool {
  every own in 0..lanes {
    every lane in 0..lanes {
      if has_bit(owns, own) and has_bit(tile.open[own], lane) {
        is_pair(ours.id(own), other.id(lane), count)
      }
    }
  }
}

pub spec fn Group.is_of(self, patches: [Patch]) -> Bool {
  @at < patches.size and patches[@at].has_lanes(@lanes)
}

pub spec fn Scout.has_same_pairs(self, other: Scout) -> Bool {
  @cutoff == other.cutoff
    and identical(@strips, other.strips)
    and identical(@fringe, other.fringe)
    and identical(@pending, other.pending)
}
