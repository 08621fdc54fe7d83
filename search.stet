// Finds the pairs of series whose correlation reaches a threshold.
import ./glimpse { Glimpse }
import ./grid { Entry, Grid }
import ./ledger { Match, Pair }
import ./series { Series }
import ./summary { Waves }

// A correlation that falls short of the threshold by this share of it still counts. Otherwise
// rounding would start and stop a pair that sits just on it, such as two copies of one series.
const allowance = 1e-10

// A series gets a glimpse if the part that its summary misses is longer than this, which is about a
// third of its variance. For smoother ones, a glimpse costs more than it saves.
const noisy_rest: F32 = 0.6

// Returns the matches in order of pair.
pub fn find_matches(all: [Series], waves: Waves, threshold: F64) -> List<Match> {
  claim every found in result { joins_varying(all, found.pair) }

  cutoff = threshold * (1.0 - allowance)
  glimpse_size = glimpse.size_for(waves.size, cutoff)
  var entries = List<Entry>(), glimpses = List.filled<Glimpse?>(all.size, none)
  for id, one in all {
    summary = one.summary(waves) else continue
    entries.push(Entry { id, summary })
    if summary.rest > noisy_rest { glimpses[id] = one.glimpse(glimpse_size) }
  }

  var matches = List<Match>()
  Grid.new(entries, cutoff).each_near_pair((a, b) => {
    invariant every found in matches { joins_varying(all, found.pair) }

    if glimpses[a] is some(x) and glimpses[b] is some(y) and x.ceiling(y) < cutoff { return }
    pair = Pair { first: min(a, b), second: max(a, b) }
    if check_in_full(all, pair, cutoff) is some(found) { matches.push(found) }
  })

  matches.sort_by_int(found => found.pair.first * all.size + found.pair.second)
  matches
}

fn check_in_full(all: [Series], pair: Pair, cutoff: F64) -> Match? {
  correlation = try all[pair.first].correlation(all[pair.second])
  if correlation.abs() < cutoff { return none }
  Match { pair, direction: if correlation > 0.0 { :together } else { :opposed }, correlation }
}

pub spec fn joins_varying(all: [Series], pair: Pair) -> Bool {
  pair.second < all.size
    and all[pair.first].status() == :varying
    and all[pair.second].status() == :varying
}
