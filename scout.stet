// One core's part of the search: the pairs that it has found to be near the cutoff.
import masks
import ./block { Tile, each_bit }
import ./ledger { Cutoff, Match, Pair }
import ./leeway
import ./patch { Patch }
import ./portrait { Plan }
import ./samples { lanes }
import ./series { Windows }
import ./step
import ./strips { Head, Steps, Strips }

// Some lanes of the patch at an index.
pub data Group { at: Size, lanes: u16 }

// The strips have pairs that are well short of the cutoff. `fringe` has those that have come close,
// with their exact correlations. `matches` has those that have reached it at this tick.
pub type Scout {
  pub readonly cutoff: Cutoff,
  strips: Strips = Strips.new(),
  fringe: List<Match> = [],
  pending: List<(Size, Size)> = [],
  pub matches: List<Match> = [],
}

pub fn Scout.new(cutoff: Cutoff) -> Scout { Scout { cutoff } }

// Drops all pairs, but keeps their room for the next survey's.
pub fn Scout.clear(edit self) {
  @strips.clear()
  @fringe.clear()
}

// Moves the strips on by a tick. That has to come after the fringe, which it adds to.
pub fn Scout.carry_strips(edit self, patches: [Patch], steps: [Steps]) {
  for (head, lane) in @strips.advance(steps) {
    @put_aside(patches[head.ours].id(head.own), patches[head.theirs].id(lane))
  }
}

// Moves the fringe on by a tick. `lapsed` are more pairs for it, as they were at the tick before.
pub simd fn Scout.carry_fringe(edit self, all: Windows, lapsed: [Match]) {
  claim @keeps_sound(old self, all)

  steps = all.steps[..]
  @fringe.extend(lapsed)
  var at: Size = 0
  while at < @fringe.size {
    edit near = @fringe[at]
    near.correlation = step.carry(near.correlation, steps[near.pair.first], steps[near.pair.second])
    if near.correlation.abs() < @cutoff {
      at += 1
      continue
    }

    // The steps may also have made it NaN, and the pair is then screened again as a stray's.
    Match { pair, correlation } = @fringe.swap_remove(at)
    if not correlation.is_nan() {
      @matches.push(Match { pair, correlation: correlation.clamp(-1.0, 1.0) })
    }
  }
}

// Screens the pairs within a patch, and those between it and the patches after it.
pub simd fn Scout.survey(edit self, all: Windows, patches: [Patch], at: Size, plan: Plan) {
  claim @keeps_sound(old self, all)

  ours = patches[at]
  if ours.varying == 0 { return }
  cutoff = leeway.rough(@cutoff)
  var tile = Tile {}
  for later, other in patches[at..] {
    if not ours.is_near(other, cutoff) { continue }
    tile.open = [other.varying; lanes]
    if later == 0 {
      for own in 0..lanes { tile.open[own] &= u16(0xfffe) <<% own }
    }

    left = ours.block.screen(other.block, cutoff, ours.varying, edit tile)
    if left == 0 { continue }
    ours.block.add_edges(other.block, left & ours.steady, edit tile)
    margin = ours.margin(other, plan)
    (low, high) = (F32(@cutoff) - margin, F32(@cutoff) + margin)
    each_bit(left & ours.steady, own => {
      estimates = ours.estimates(own, other, tile)
      open = tile.open[own] & other.steady
      short = open & masks.bitmask_x16(lane => estimates[lane].abs() < low)
      head = Head { ours: u32(at), theirs: u32(at + later), own: u8(own), limit: low }
      if short != 0 { @strips.add(head, short, estimates) }

      // A settled pair that's well past the cutoff is a bond already.
      settled = if (ours.settled >> own) & 1 == 1 { other.settled } else { 0 }
      bonded = open & settled & masks.bitmask_x16(lane => estimates[lane].abs() > high)
      tile.open[own] &= ~(short | bonded)
    })

    each_bit(left, own => {
      each_bit(tile.open[own], lane => @put_aside(ours.id(own), other.id(lane)))
    })

    if @pending.size >= lanes * lanes { @compare_pending(all) }
  }

  @compare_pending(all)
}

// Screens the pairs between the strays and the patch at an index. `its_strays` are that one's own.
pub simd fn Scout.chase(
  edit self,
  patches: [Patch],
  strays: [Group],
  at: Size,
  its_strays: u16,
  edit tile: Tile,
) {
  (other, cutoff) = (patches[at], leeway.rough(@cutoff))
  for group in strays {
    ours = patches[group.at]
    if not ours.is_near(other, cutoff) { continue }

    // A pair of two strays is left to the earlier one.
    each_bit(group.lanes, own => {
      earlier: u16 = if at == group.at {
        ~(u16(0xfffe) <<% own)
      } else if at < group.at {
        0xffff
      } else {
        0
      }

      tile.open[own] = other.varying & ~(its_strays & earlier)
    })

    each_bit(ours.block.screen(other.block, cutoff, group.lanes, edit tile), own => {
      if ours.former_limits[own] is some(limits) {
        tile.open[own] &= its_strays | ~ours.block.passing(own, limits, other.block, cutoff, tile)
      }

      each_bit(tile.open[own], lane => @put_aside(ours.id(own), other.id(lane)))
    })
  }
}

pub fn Scout.put_aside(edit self, a: Size, b: Size) { @pending.push((a, b)) }

// Compares the pending pairs in full. Taking them together lets each be fetched ahead.
pub fn Scout.compare_pending(edit self, all: Windows) {
  claim @keeps_sound(old self, all)

  for at, (a, b) in @pending {
    if @pending.get(at + 1) is some((next_a, next_b)) {
      if next_a != a { all.prefetch(next_a) }
      all.prefetch(next_b)
    }

    correlation = all.correlation(a, b) else continue
    found = Match { pair: Pair { first: min(a, b), second: max(a, b) }, correlation }
    if correlation.abs() >= @cutoff { @matches.push(found) } else { @fringe.push(found) }
  }

  @pending.clear()
}

// Whether each match is of two varying series, and reaches the cutoff.
pub spec fn are_sound(matches: [Match], all: Windows, cutoff: F64) -> Bool {
  every found in matches {
    all.is_varying(found.pair.first) and all.is_varying(found.pair.second) and found.reaches(cutoff)
  }
}

spec fn Scout.keeps_sound(self, before: Scout, all: Windows) -> Bool {
  @cutoff == before.cutoff
    and if are_sound(before.matches, all, @cutoff) { are_sound(@matches, all, @cutoff) }
}
