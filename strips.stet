// Follows pairs that are some way short of the cutoff, roughly and sixteen at a time.
//
// A strip pairs one series with a patch's sixteen. Neighbors on the grid tend to be near the same
// series, so a strip usually holds several pairs, and costs about as much to carry as one.
import masks { Lane16 }
import ./samples { Floats, lanes }
import ./step { Step }

// The steps of a patch's series, side by side.
pub type Steps { shrinks: Floats, enterings: Floats, leavings: Floats }

pub fn Steps.idle() -> Steps {
  Steps { shrinks: [0.0; lanes], enterings: [0.0; lanes], leavings: [0.0; lanes] }
}

pub fn Steps.set(edit self, lane: Lane16, taken: Step) {
  @shrinks[lane] = F32(taken.shrink())
  @enterings[lane] = F32(taken.entering)
  @leavings[lane] = F32(taken.leaving)
}

// The most that carrying a correlation for some ticks can round it by, if neither window shrinks
// much. A tick rounds a dozen times, and each is off by half an epsilon.
pub fn drift(ticks: Size) -> F32 { 8.0 * F32(ticks + 1) * F32.epsilon() }

// A strip pairs lane `own` of the patch `ours` with the patch `theirs`. A pair has to be looked at
// more closely once its rough correlation reaches `limit`.
pub data Head { ours: u32, theirs: u32, own: u8 where it < lanes, limit: F32 }

// A correlation is NaN if its pair isn't being followed.
pub type Strips { pub readonly heads: List<Head> = [], correlations: List<Floats> = [] }
  claim @heads.size == @correlations.size

pub fn Strips.new() -> Strips { Strips {} }

pub fn Strips.clear(edit self) {
  @heads.clear()
  @correlations.clear()
}

// Follows the lanes that have a bit in `followed`.
pub inline fn Strips.add(edit self, head: Head, followed: u16, correlations: Floats) {
  claim identical(@heads, old @heads + [head])
  claim every at in 0..@heads.size {
    every lane in 0..lanes {
      if @follows(at, lane) {
        if at + 1 == @heads.size { has_bit(followed, lane) } else { (old self).follows(at, lane) }
      }
    }
  }

  var kept = correlations
  for lane in 0..lanes {
    kept[lane] = if (followed >> lane) & 1 == 1 { kept[lane] } else { F32.nan() }
  }

  @heads.push(head)
  @correlations.push(kept)
}

// Moves on by a tick, given each patch's steps. Returns the pairs that have reached their limits,
// each as its strip and lane, and follows them no further.
pub simd fn Strips.advance(edit self, steps: [Steps]) -> List<(Head, Lane16)> {
  proved require every head in @heads { head.ours < steps.size and head.theirs < steps.size }

  spec before = old self

  claim identical(@heads, before.heads) and has_no_more(@correlations, before.correlations)
  claim every found in result { before.has_pair(found.0, found.1) }

  var reached = List<(Head, Lane16)>(), at: Size = 0
  loop {
    invariant at <= @heads.size and has_no_more(@correlations, before.correlations)
    invariant every found in reached { before.has_pair(found.0, found.1) }
    decreases @heads.size - at

    at = carry_on(@heads, edit @correlations, at, steps)
    head = @heads.get(at) else return reached
    edit row = @correlations[at]
    var left = u64(masks.bitmask_x16(lane => row[lane].abs() >= head.limit))
    while left != 0 {
      invariant every found in reached { before.has_pair(found.0, found.1) }
      invariant every k in 0..64 {
        if has_bit(left, k) { before.follows(at, k) }
      }

      lane: Lane16 = masks.first_set_bit(left)
      reached.push((head, lane))
      row[lane] = F32.nan()
      left = masks.clear_first_set_bit(left)
    }

    at += 1
  }
}

// Carries the strips from `from` on, up to and including the first that reaches its limit. Returns
// that one's index.
inline fn carry_on(heads: [Head], edit correlations: [Floats], from: Size, steps: [Steps]) -> Size {
  require correlations.size == heads.size
  proved require every head in heads { head.ours < steps.size and head.theirs < steps.size }

  claim min(from, heads.size) <= result <= heads.size
    and has_no_more(correlations, old correlations)

  for at in from..heads.size {
    head = heads[at]
    ours = steps[head.ours]
    theirs = steps[head.theirs]
    var row = correlations[at]
    for lane in 0..lanes {
      row[lane] = row[lane] * (ours.shrinks[head.own] * theirs.shrinks[lane]) + (
        ours.enterings[head.own] * theirs.enterings[lane]
          - ours.leavings[head.own] * theirs.leavings[lane]
      )
    }

    correlations[at] = row
    if masks.bitmask_x16(lane => row[lane].abs() >= head.limit) != 0 { return at }
  }

  heads.size
}

pub spec fn Strips.follows(self, at: Int, lane: Int) -> Bool {
  0 <= lane < lanes and @correlations.get(at) is some(row) and not row[lane].is_nan()
}

pub spec fn Strips.has_pair(self, head: Head, lane: Int) -> Bool {
  any at, one in @heads { identical(one, head) and @follows(at, lane) }
}

// Whether no pair is followed that wasn't before.
pub spec fn has_no_more(correlations: [Floats], before: [Floats]) -> Bool {
  correlations.size == before.size and every at, row in correlations {
    every lane in 0..lanes {
      if before[at][lane].is_nan() { row[lane].is_nan() }
    }
  }
}
