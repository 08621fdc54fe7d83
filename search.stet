// Finds the pairs of series whose correlation reaches a threshold.
import ./grid { Entry, Grid }
import ./ledger { Match, Pair }
import ./series { Series }

// A correlation that falls short of the threshold by this share of it still counts. Otherwise
// rounding would start and stop a pair that sits just on it, such as two copies of one series.
const allowance = 1e-10

// Returns the matches in order of pair.
pub fn find_matches(all: [Series], threshold: F64) -> List<Match> {
  claim every found in result {
    is_varying(all, found.pair.first) and is_varying(all, found.pair.second)
  }

  cutoff = threshold * (1.0 - allowance)
  var entries = List<Entry>()
  for id, one in all {
    if one.summary() is some(summary) { entries.push(Entry { id, summary }) }
  }

  var matches = List<Match>()
  Grid.new(entries, cutoff).each_near_pair((a, b) => {
    pair = Pair { first: min(a, b), second: max(a, b) }
    if check_in_full(all, pair, cutoff) is some(found) { matches.push(found) }
  })

  matches.sort_by_int(found => found.pair.first * all.size + found.pair.second)
  matches
}

fn check_in_full(all: [Series], pair: Pair, cutoff: F64) -> Match? {
  correlation = try all[pair.first].correlation(all[pair.second])
  if correlation.abs() < cutoff { return none }
  Match { pair, direction: if correlation > 0.0 { :together } else { :opposed }, correlation }
}

pub spec fn is_varying(all: [Series], id: Int) -> Bool {
  0 <= id < all.size and all[id].status() == :varying
}
