// Up to sixteen series from neighboring cells of the grid, as they go from one survey to the next.
import masks { Lane16 }
import ./block { Block, Rows, Tile, each_bit }
import ./grid { Grid, Region }
import ./leeway { Leeway }
import ./portrait { Plan, Portrait }
import ./series { Series }
import ./step { Step }
import ./sums { Sums }

// A series' core's share of its window, with the range that it has been screened for.
type Member { id: Size, share: F64, leeway: Leeway }

// `varying` has a bit for each lane whose series can be paired at this tick.
pub type Patch {
  region: Region,
  pub readonly block: Block,
  members: List<Member>,
  cores: List<Sums?>,
  pub readonly varying: u16,
}

pub fn Patch.of(portraits: [Portrait], all: [Series], grid: Grid, plan: Plan, rows: Rows) -> Patch {
  var patch = Patch {
    region: Region.empty(),
    block: Block.new(rows),
    members: portraits.map(one => Member {
      id: one.id,
      share: one.share else 0.0,
      leeway: one.leeway,
    }),
    cores: portraits.map(one => one.core),
    varying: 0,
  }

  for lane, one in portraits {
    grid.widen(edit patch.region, one.summary)
    patch.block.set_limits(lane, one.leeway.limits())
    patch.varying |= u16(one.share is not none) << lane
    core = one.core else continue
    var readings = all[one.id].latest(plan.core_size())
    core.normalize(edit readings)
    patch.block.put(lane, one.summary, readings)
  }

  patch
}

pub fn Patch.id(self, lane: Lane16) -> Size { @members[lane].id }

// Moves on by a tick. Returns the lanes of the strays, whose pairs have to be screened again: the
// series whose steps are broken, and those that have left their leeway. Each gets a new one.
pub fn Patch.advance(edit self, all: [Series], steps: [Step], plan: Plan) -> u16 {
  var varying: u16 = 0, strays: u16 = 0
  for lane, edit member in @members {
    taken = steps[member.id]
    member.share *= taken.shrink
    varying |= u16(not taken.is_idle()) << lane
    strays |= u16(not member.leeway.has(member.share)) << lane
  }

  @varying = varying
  each_bit(strays & varying, lane => {
    edit member = @members[lane]
    member.share = all[member.id].share_of(@cores[lane]) else panic("the series is varying")
    member.leeway = plan.leeway(member.share, expected: 0.0)
    @block.set_limits(lane, member.leeway.limits())
  })

  strays & varying
}

// Whether any pair of the two patches' series might bond before the next survey.
pub inline fn Patch.is_near(self, other: Patch, cutoff: F32) -> Bool {
  other.varying != 0
    and @region.ceiling(other.region) >= leeway.needed(@block.widest, other.block.widest, cutoff)
}
