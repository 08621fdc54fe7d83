// The first half of a survey, which sums each series up and puts neighbors on the grid in patches.
import parallel
import ./block { Rows }
import ./grid { Grid }
import ./patch { Patch }
import ./portrait { Plan, Portrait }
import ./samples { lanes }
import ./series { Windows }

// The grid's axes are chosen from about this many series. Any axes are right, but some are faster.
const sample_size = 200

// The little that one core has to know of every series, to count them and put them in order.
data Entry { id: Size, rank: Int, is_varying: Bool, is_wide: Bool }

// `portraits` is by id, and `entries` has just the series that have one.
pub type Census { grid: Grid, portraits: List<Portrait?>, entries: List<Entry> }

pub fn Census.of(all: Windows, plan: Plan) -> Census {
  portraits = parallel.filled_by(all.series.size, id => Portrait.of(id, all, plan))
  grid = Grid.fit(portraits.chunks(portraits.size / sample_size + 1)
    .filter_map(run => { (try run.first_where(one => one is not none))?.summary }))

  entries = parallel.map(portraits, found => {
    one = found else return none
    rank = Int(one.kind(plan)) * grid.cell_count() + grid.cell_of(one.summary)
    Entry { id: one.id, rank, is_varying: one.share is not none, is_wide: one.leeway.is_wide() }
  })

  Census { grid, portraits, entries: entries.filter_map(entry => entry) }
}

pub fn Census.varying_count(self) -> Int { @entries.count(entry => entry.is_varying) }

// How many varying series may have much of their length outside the core.
pub fn Census.wide_count(self) -> Int { @entries.count(entry => entry.is_varying & entry.is_wide) }

// Puts the series in order of cell, and cuts that order into patches, which replace the last
// survey's.
pub fn Census.lay_out(
  take self,
  edit patches: List<Patch>,
  all: Windows,
  plan: Plan,
  cutoff: F64,
  settled: [Bool],
) {
  @entries.sort_by_int(entry => entry.rank)
  rows = Rows.new(plan.core_size(), plan.stride, cutoff)
  count = @entries.size.ceil_div(lanes)
  patches.truncate(count)
  patches.reserve_exact(@portraits.size.ceil_div(lanes) - patches.size)
  patches.grow_to(count, Patch.new(rows))
  patches.parallel_each((at, edit patch) => {
    neighbors = @entries.chunk_up_to(at, lanes)
    for entry in neighbors { @portraits.prefetch(entry.id) }
    patch.clear(rows)
    for lane, entry in neighbors {
      if neighbors.get(lane + 1) is some(next) { all.prefetch(next.id) }
      one = @portraits[entry.id] else panic("each entry has a portrait")
      patch.add(one, all, settled[entry.id], @grid, plan)
    }
  })
}
