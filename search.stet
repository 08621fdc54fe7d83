// Finds the pairs of series whose correlation reaches a threshold.
import parallel
import ./block { Block, Rows, Tile, each_bit }
import ./grid { Grid, Region }
import ./ledger { Match, Pair }
import ./samples { lanes }
import ./series { Series }
import ./summary { Summary, Waves }

data Entry { id: Size, summary: Summary }

// The series of some neighboring cells.
type Patch { region: Region, block: Block }

// Returns the matches in order of pair.
pub fn find_matches(all: [Series], waves: Waves, cutoff: F64) -> List<Match> {
  tested claim every found in result { joins_varying(all, found.pair) }

  patches = lay_out(all, waves, Rows.new(waves.size, cutoff))
  var matches =
    parallel.filled_by(patches.size, at => match_patch(all, patches, at, cutoff)).flatten()
  matches.sort_by_int(found => found.pair.first * all.size + found.pair.second)
  matches
}

// Puts the varying series in order of cell, and cuts that order into patches.
fn lay_out(all: [Series], waves: Waves, rows: Rows) -> List<Patch> {
  var entries = List<Entry>()
  for id, found in parallel.map(all, one => one.summary(waves)) {
    if found is some(summary) { entries.push(Entry { id, summary }) }
  }

  grid = Grid.fit(entries.map(entry => entry.summary))
  entries.sort_by_int(entry => grid.cell_of(entry.summary))
  parallel.map(entries.chunks(lanes).list(), neighbors => {
    var patch = Patch { region: Region.empty(), block: Block.new(rows) }
    for entry in neighbors {
      var unit = (all[entry.id].unit_vector() else panic("it's varying")).map(x => F32(x))
      unit.grow_to(2 * rows.all, 0.0)
      grid.widen(edit patch.region, entry.summary)
      patch.block.add(entry.id, entry.summary, unit)
    }

    patch
  })
}

// Finds the matches within a patch, and those between it and the patches after it.
simd fn match_patch(all: [Series], patches: [Patch], at: Size, cutoff: F64) -> List<Match> {
  ours = patches[at].block
  var matches = List<Match>(), tile = Tile {}
  for later, other in patches[at..] {
    if patches[at].region.ceiling(other.region) < F32(cutoff) { continue }
    for own in 0..lanes {
      tile.open[own] = other.block.occupied()
        & if later == 0 { u16(0xfffe) <<% own } else { 0xffff }
    }

    each_bit(ours.screen(other.block, F32(cutoff), ours.occupied(), edit tile), own => {
      each_bit(tile.open[own], lane => {
        (a, b) = (ours.ids[own], other.block.ids[lane])
        pair = Pair { first: min(a, b), second: max(a, b) }
        if check_in_full(all, pair, cutoff) is some(found) { matches.push(found) }
      })
    })
  }

  matches
}

fn check_in_full(all: [Series], pair: Pair, cutoff: F64) -> Match? {
  correlation = try all[pair.first].correlation(all[pair.second])
  if correlation.abs() < cutoff { return none }
  Match { pair, correlation }
}

pub spec fn joins_varying(all: [Series], pair: Pair) -> Bool {
  pair.second < all.size
    and all[pair.first].status() == :varying
    and all[pair.second].status() == :varying
}
