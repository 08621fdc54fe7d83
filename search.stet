// Finds the pairs of series whose correlation reaches a threshold.
import ./ledger { Match, Pair }
import ./series { Series }

// A correlation that falls short of the threshold by this share of it still counts. Otherwise
// rounding would start and stop a pair that sits just on it, such as two copies of one series.
const allowance = 1e-10

// Returns the matches in order of pair.
pub fn find_matches(all: [Series], threshold: F64) -> List<Match> {
  claim every found in result {
    is_varying(all, found.pair.first) and is_varying(all, found.pair.second)
  }

  cutoff = threshold * (1.0 - allowance)
  var matches = List<Match>()
  summaries = all.map(one => one.summary())
  for first in 0..all.size {
    a = summaries[first] else continue
    for second in first + 1..all.size {
      b = summaries[second] else continue
      if a.ceiling(b) < cutoff { continue }
      if check_in_full(all, Pair { first, second }, cutoff) is some(found) { matches.push(found) }
    }
  }

  matches
}

fn check_in_full(all: [Series], pair: Pair, cutoff: F64) -> Match? {
  correlation = try all[pair.first].correlation(all[pair.second])
  if correlation.abs() < cutoff { return none }
  Match { pair, direction: if correlation > 0.0 { :together } else { :opposed }, correlation }
}

pub spec fn is_varying(all: [Series], id: Int) -> Bool {
  0 <= id < all.size and all[id].status() == :varying
}
