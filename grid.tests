import math
import random

// Summaries that lie wholly in the given components, so that a ceiling is the correlation itself.
fn scattered(count: Size, components: [Int], seed: Int) -> List<Entry> {
  var rng = random.new(seed), entries = List<Entry>()
  for id in 0..count {
    var point = [F32(0); wave_count]
    for k in components { point[k] = F32(rng.normal()) }
    length = math.dot(point, point).sqrt()
    for edit component in point { component /= length }
    entries.push(Entry { id, summary: Summary { components: point, rest: F32(slack.sqrt()) } })
  }

  entries
}

fn expect_pairs(entries: [Entry], cutoff: F64) {
  var visited = Set<(Size, Size)>()
  Grid.new(copy entries, cutoff).each_near_pair((a, b) => {
    expect a != b and not visited.has((min(a, b), max(a, b)))
    visited.add((min(a, b), max(a, b)))
  })

  for at, a in entries {
    for b in entries[at + 1..] {
      correlation = F64(math.dot(a.summary.components, b.summary.components)).abs()
      if correlation >= cutoff { expect visited.has((a.id, b.id)) }
      if correlation < cutoff - 2.0 * slack { expect not visited.has((a.id, b.id)) }
    }
  }
}

test "each pair that reaches the cutoff is visited once, and no distant one is" {
  components: List<Int> = each([0, 1], [4, 9, 15], [0, 1, 2, 3, 4])
  expect_pairs(scattered(each(0, 1, 16, 17, 300), components, 1), each(0.0, 0.3, 0.8, 0.95, 0.999))
}

test "summaries on the grid's edges are found" {
  expect_pairs(scattered(50, [3], 1) + scattered(100, [7], 2)[50..], each(0.5, 0.99, 1.0))
}

test "only a small part of the grid is looked at, whichever frequency is in use" {
  k = each(0, 10)
  grid = Grid.new(scattered(1000, [k, k + 1], 1), cutoff: 0.99)
  var runs = List<Run>(), looked_at = 0
  for entry in grid.entries {
    grid.find_runs(entry.summary, edit runs)
    looked_at += runs.sum(run => run.to - run.from)
  }

  all_pairs = 1000 * 999 / 2
  expect looked_at < all_pairs / 6
}
