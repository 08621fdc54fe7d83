// Says which pairs can't bond for a while, so that one survey covers many ticks.
//
// A survey's core is the readings that will stay in the window until the next survey. At any tick,
// a series' unit vector is its core's, times some share `c`, plus a perpendicular part of length
// `s`. If two cores' correlation is R, that of the windows is at most
//
//     c c' |R| + s s', which is at most 1 - c c' (1 - |R|).
//
// So a pair whose cores are far enough apart stays unbonded, as long as both shares stay in range.

// The range of a series' share.
pub data Leeway { least: F64, most: F64 }

// Any range around a share is right, so these numbers only trade one cost for another: a wider
// range lets more pairs through, and a narrower one is left more often. To weigh other values,
// build bench/fleet/main.stet with each, and compare them by
// `stet profile OLD NEW -- 5000 360 0.9 2000`. The last two are for series that are dying away,
// which test/pace_dying.sh times.

// The excess may come to this many times what it is now, or is expected to reach.
const excess_headroom = 1.3

// A least share under this would rule out next to nothing, so it's taken as 0, which can't be left.
const least_useful_share = 0.1

// A share may double, and gain a quarter more, as what's outside the core leaves the window.
const usual_growth = 2.0
const usual_gain = 0.25

// It can't grow ten times before its sums wear out (`peak_wear` in sums.stet). So that of a series
// that's dying away can be kept small enough to rule out any steady partner, even at a low cutoff.
// The gain leaves some room above a share of 0.
const greatest_growth = 10.0
const least_gain = 0.001

// An excess is the squared length outside the core, over the core's own. `expected` is what that's
// expected to reach, and `spare` is added to be safe.
pub fn Leeway.around(share: F64, expected: F64, spare: F64) -> Leeway {
  excess = excess_headroom * max(1.0 / (share * share) - 1.0, expected) + spare
  least = 1.0 / (1.0 + excess).sqrt()
  most = min(usual_gain + usual_growth * share, least_gain + greatest_growth * share)
  Leeway { least: if least < least_useful_share { 0.0 } else { least }, most }
}

pub fn Leeway.has(self, share: F64) -> Bool { @least <= share <= @most }

// Whether so much of the window may be outside the core that the core rules few pairs out.
pub fn Leeway.is_wide(self) -> Bool { @least < 0.5 }

// A leeway, in the terms that `needed` uses: the most that 1 / c and s can be, and the least 1 / c.
pub data Bounds { growth: F32, outside: F32, least_growth: F32 }

pub fn Leeway.bounds(self) -> Bounds {
  Bounds {
    growth: F32(1.0 / @least),
    outside: F32((1.0 - @least * @least).sqrt()),
    least_growth: F32(1.0 / min(@most, 1.0)),
  }
}

// The cutoff for `needed`, lowered by more than F32s can round by.
pub fn rough(cutoff: F64) -> F32 { F32(cutoff - 1e-5) }

// The least correlation that two cores need, in either direction, for their windows' to reach the
// cutoff. `by_shares` is for a series with a spike, which `by_distance` would let pair with any.
pub inline fn needed(a: Bounds, b: Bounds, cutoff: F32) -> F32 {
  by_distance = 1.0 - (1.0 - cutoff) * a.growth * b.growth
  by_shares = (cutoff - a.outside * b.outside) * a.least_growth * b.least_growth
  if by_distance > by_shares { by_distance } else { by_shares }
}
