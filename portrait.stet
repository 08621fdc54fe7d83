// What a survey knows of one series, from the readings that stay in its window until the next.
import math
import ./leeway { Leeway }
import ./series { Windows }
import ./summary { Summary, Waves }
import ./sums { Sums }

// A window's oldest `stride` readings leave before the next survey, and the others are its core.
pub data Plan { stride: Size, waves: Waves }

pub fn Plan.new(window: Size, stride: Size) -> Plan {
  require stride + 2 <= window

  claim result.stride == stride and result.fits(window)

  Plan { stride, waves: Waves.new(window - stride) }
}

pub fn Plan.core_size(self) -> Size { @waves.size }

// `smoothness` is the share of a series' variance that's in its summary. Noise has a steady excess,
// but a smooth series may set off in a new direction.
pub fn Plan.leeway(self, share: F64, expected: F64, smoothness: F64) -> Leeway {
  excess_of_noise = F64(@stride) / F64(@core_size())
  Leeway.around(share, expected, spare: (0.5 + 3.0 * smoothness) * excess_of_noise)
}

// `core` is none unless the core is varying. `share` is the core's share of the window's length,
// and is none if the series isn't varying, though it may be before the next survey.
pub data Portrait { id: Size, core: Sums?, summary: Summary, share: F64?, leeway: Leeway }

// It's none if the core is incomplete, as the series then can't be paired before the next survey.
// But where a late reading could make that core whole, the series gets a blank to hold its place.
pub fn Portrait.of(id: Size, all: Windows, plan: Plan) -> Portrait? {
  require id < all.series.size
  proved require plan.fits(all.size)

  claim if result is some(one) { one.id == id and one.is_of(all, plan) }
  claim if all.is_varying(id) { result is not none }

  var core: Sums? = none, outline = summary.blank
  var expected = 0.0
  match all.series[id].streak.status_over(plan.core_size()) {
    :incomplete => if not all.is_revisable { return none }
    :constant => {}
    :varying => {
      if id + 1 < all.series.size { all.prefetch(id + 1) }
      var readings = all.latest(id, plan.core_size())
      sums = Sums.of(readings)
      sums.normalize(edit readings)
      (core, outline) = (sums, Summary.of(readings, plan.waves))

      // The next readings are likely to be as far from the mean as the last ones.
      expected = math.sum_of(readings.last_items(plan.stride), x => x * x)
    }
  }

  share = all.share_of(id, core)
  smoothness = max(1.0 - F64(outline.rest * outline.rest), 0.0)
  Portrait {
    id,
    core,
    summary: outline,
    share,
    leeway: plan.leeway(share else 1.0, expected, smoothness),
  }
}

// Series of a kind are kept together, so that the few that can be near anything, and those that
// need nothing, don't spoil the others' blocks.
pub type Kind = steady | spiky | unsteady | waiting | flat

pub fn Portrait.kind(self, plan: Plan) -> Kind {
  if @core is none { return :flat }
  if @summary.is_spiky(plan.core_size()) { return :spiky }
  if @share is none { :waiting } else if @is_steady() { :steady } else { :unsteady }
}

// Whether the series is varying, with most of its window's length in the core.
pub fn Portrait.is_steady(self) -> Bool { @share is not none and not @leeway.is_wide() }

pub spec fn Plan.fits(self, window: Size) -> Bool {
  @stride + @waves.size == window and @waves.size >= 2
}

// Whether the series has the readings that a patch will ask for.
pub spec fn Portrait.is_of(self, all: Windows, plan: Plan) -> Bool {
  all.series.get(@id) is some(one)
    and (@core is none
      or one.streak.present >= if @share is none { plan.waves.size } else { all.size })
}
