// The first half of a survey, which sums each series up and puts neighbors on the grid in patches.
import parallel
import ./block { Rows }
import ./grid { Grid }
import ./patch { Patch, are_laid_out }
import ./portrait { Plan, Portrait }
import ./samples { lanes }
import ./series { Windows }

// The grid's axes are chosen from about this many series. Any axes are right, but some are faster.
const sample_size = 200

// The little that one core has to know of every series, to count them and put them in order.
data Entry { id: Size, rank: Int, is_varying: Bool, is_wide: Bool }

// `portraits` is by id, and `entries` has just the series that have one.
pub type Census { pub readonly grid: Grid, portraits: List<Portrait?>, entries: List<Entry> }

pub fn Census.of(all: Windows, plan: Plan) -> Census {
  proved require plan.fits(all.size)

  claim result.is_of(all, plan)

  portraits = parallel.filled_by(all.series.size, id => Portrait.of(id, all, plan))
  grid = Grid.fit(portraits.chunks(portraits.size / sample_size + 1)
    .filter_map(run => { (try run.first_where(one => one is not none))?.summary }))

  entries = parallel.map(portraits, found => {
    one = found else return none
    rank = Int(one.kind(plan)) * grid.cell_count() + grid.cell_of(one.summary)
    Entry { id: one.id, rank, is_varying: one.share is not none, is_wide: one.leeway.is_wide() }
  })

  proof keeps_ids(entries)
  Census { grid, portraits, entries: entries.filter_map(entry => entry) }
}

pub fn Census.varying_count(self) -> Int { @entries.count(entry => entry.is_varying) }

// How many varying series may have much of their length outside the core.
pub fn Census.wide_count(self) -> Int { @entries.count(entry => entry.is_varying & entry.is_wide) }

// Puts the series in order of cell, and cuts that order into patches, which replace the last
// survey's.
pub fn Census.lay_out(
  take self,
  edit patches: List<Patch>,
  all: Windows,
  plan: Plan,
  cutoff: F64,
  settled: [Bool],
) {
  require settled.size == all.series.size
  proved require @is_of(all, plan)

  claim are_laid_out(patches, all.series.size) and every patch in patches { patch.is_for(plan) }
  claim if all.statuses.has(:varying) { not patches.is_empty() }

  proof pigeonhole_in_range(@entries, entry => entry.id, 0, @portraits.size)
  @entries.sort_by_int(entry => entry.rank)
  prove @is_of(all, plan)
  rows = Rows.new(plan.core_size(), plan.stride, cutoff)
  count = @entries.size.ceil_div(lanes)
  patches.truncate(count)
  patches.reserve_exact(@portraits.size.ceil_div(lanes) - patches.size)
  patches.grow_to(count, Patch.new(rows))
  patches.parallel_each((at, edit patch) => {
    invariant every k in 0..at {
      has_entries(patches[k], @entries, k, min(lanes, @entries.size - k * lanes), rows)
    }

    neighbors = @entries.chunk_up_to(at, lanes)
    for entry in neighbors { @portraits.prefetch(entry.id) }
    patch.clear(rows)
    for lane, entry in neighbors {
      invariant has_entries(patch, @entries, at, lane, rows)

      if neighbors.get(lane + 1) is some(next) { all.prefetch(next.id) }
      one = @portraits[entry.id] else never
      patch.add(one, all, settled[entry.id], @grid, plan)
    }
  })
}

pub spec fn Census.is_of(self, all: Windows, plan: Plan) -> Bool {
  plan.fits(all.size)
    and @portraits.size == all.series.size
    and @entries.all_distinct(entry => entry.id)
    and (if all.statuses.has(:varying) { not @entries.is_empty() })
    and every entry in @entries {
      entry.id < @portraits.size
        and @portraits[entry.id] is some(one)
        and one.id == entry.id
        and one.is_of(all, plan)
    }
}

// Whether the patch at an index has the first `count` of its entries.
spec fn has_entries(patch: Patch, entries: [Entry], at: Int, count: Int, rows: Rows) -> Bool {
  patch.size() == count
    and patch.block.rows == rows
    and 0 <= at
    and at * lanes + count <= entries.size
    and every k in 0..min(count, lanes) { patch.id(k) == entries[at * lanes + k].id }
}

// Leaving out the series that have no entry leaves each of the others' once.
proof fn keeps_ids(found: [Entry?]) {
  require every id, one in found {
    if one is some(entry) { entry.id == id }
  }

  spec entries = found.filter_map(entry => entry)

  claim entries.all_distinct(entry => entry.id)
  claim every entry in entries { entry.id < found.size and found[entry.id] is not none }
  claim if entries.is_empty() {
    every one in found { one is none }
  }

  if found.size > 0 { keeps_ids(found[..found.size - 1]) }
}
