// Follows pairs that are some way short of the cutoff, roughly and sixteen at a time.
//
// A strip pairs one series with a patch's sixteen. Neighbors on the grid tend to be near the same
// series, so a strip usually holds several pairs, and costs about as much to carry as one.
import masks { Lane16 }
import ./samples { Floats, lanes }
import ./step { Step }

// The steps of a patch's series, side by side.
pub type Steps { shrinks: Floats, enterings: Floats, leavings: Floats }

pub fn Steps.idle() -> Steps {
  Steps { shrinks: [0.0; lanes], enterings: [0.0; lanes], leavings: [0.0; lanes] }
}

pub fn Steps.set(edit self, lane: Lane16, taken: Step) {
  @shrinks[lane] = F32(taken.shrink)
  @enterings[lane] = F32(taken.entering)
  @leavings[lane] = F32(taken.leaving)
}

// The most that carrying a correlation for some ticks can round it by, if neither window shrinks
// much. A tick rounds a dozen times, and each is off by half an epsilon.
pub fn drift(ticks: Size) -> F32 { 8.0 * F32(ticks + 1) * F32.epsilon() }

// A strip pairs lane `own` of the patch `ours` with the patch `theirs`. A pair has to be looked at
// more closely once its rough correlation reaches `limit`.
pub data Head { ours: u32, theirs: u32, own: u8 where it < lanes, limit: F32 }

// A correlation is NaN if its pair isn't being followed.
pub type Strips { heads: List<Head> = [], correlations: List<Floats> = [] }

pub fn Strips.new() -> Strips { Strips {} }

pub fn Strips.clear(edit self) {
  @heads.clear()
  @correlations.clear()
}

// Follows the lanes that have a bit in `followed`.
pub inline fn Strips.add(edit self, head: Head, followed: u16, correlations: Floats) {
  var kept = correlations
  for lane in 0..lanes {
    kept[lane] = if (followed >> lane) & 1 == 1 { kept[lane] } else { F32.nan() }
  }

  @heads.push(head)
  @correlations.push(kept)
}

// Moves on by a tick, given each patch's steps. Returns the pairs that have reached their limits,
// each as its strip and lane, and follows them no further.
pub simd fn Strips.advance(edit self, steps: [Steps]) -> List<(Head, Lane16)> {
  var reached = List<(Head, Lane16)>(), at: Size = 0
  loop {
    at = carry_on(@heads, edit @correlations, at, steps)
    head = @heads.get(at) else return reached
    edit row = @correlations[at]
    var left = u64(masks.bitmask_x16(lane => row[lane].abs() >= head.limit))
    while left != 0 {
      lane: Lane16 = masks.first_set_bit(left)
      reached.push((head, lane))
      row[lane] = F32.nan()
      left = masks.clear_first_set_bit(left)
    }

    at += 1
  }
}

// Carries the strips from `from` on, up to and including the first that reaches its limit. Returns
// that one's index.
inline fn carry_on(heads: [Head], edit correlations: [Floats], from: Size, steps: [Steps]) -> Size {
  require correlations.size == heads.size

  for at in from..heads.size {
    head = heads[at]
    ours = steps[head.ours]
    theirs = steps[head.theirs]
    var row = correlations[at]
    for lane in 0..lanes {
      row[lane] = row[lane] * (ours.shrinks[head.own] * theirs.shrinks[lane]) + (
        ours.enterings[head.own] * theirs.enterings[lane]
          - ours.leavings[head.own] * theirs.leavings[lane]
      )
    }

    correlations[at] = row
    if masks.bitmask_x16(lane => row[lane].abs() >= head.limit) != 0 { return at }
  }

  heads.size
}
