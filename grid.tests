import arrays
import math
import random

// Summaries that lie wholly in the given components, so that a dot product is the correlation.
fn scattered(count: Size, components: [Int], seed: Int) -> List<Summary> {
  var rng = random.new(seed)
  List.filled_by(count, _ => {
    var point = [F32(0); wave_count]
    for k in components { point[k] = F32(rng.normal()) }
    length = math.dot(point, point).sqrt()
    Summary { components: arrays.map(point, x => x / length), rest: F32(slack.sqrt()) }
  })
}

// Cuts the summaries into runs of neighboring cells, each with its region.
fn runs_of(summaries: [Summary], size: Int) -> List<(Region, List<Summary>)> {
  grid = Grid.fit(summaries)
  summaries.sorted_by(one => grid.cell_of(one)).chunks(size).map(run => {
    var region = Region.empty()
    for one in run { grid.widen(edit region, one) }
    (region, copy run)
  })
}

fn expect_ceilings(summaries: [Summary]) {
  runs = runs_of(summaries, each(1, 16))
  for (our_region, ours) in runs {
    for (their_region, theirs) in runs {
      ceiling = our_region.ceiling(their_region)
      for a in ours {
        for b in theirs { expect ceiling > math.dot(a.components, b.components).abs() }
      }

      if ours is [a] and theirs is [b] {
        expect ceiling < math.dot(a.components, b.components).abs() + F32(2.0 * slack)
      }
    }
  }
}

test "two regions' ceiling is above each pair in them, and is exact for single points" {
  components: List<Int> = each([0, 1], [4, 9, 15], [0, 1, 2, 3, 4])
  expect_ceilings(scattered(each(0, 1, 16, 17, 300), components, 1))
}

test "summaries on the grid's edges have their ceilings too" {
  expect_ceilings(scattered(50, [3], 1) + scattered(50, [7], 2))
}

test "only a small part of the grid is near a region, whichever frequency is in use" {
  k = each(0, 10)
  regions = runs_of(scattered(1000, [k, k + 1], 1), 16).map(run => run.0)
  near = regions.sum(a => regions.count(b => a.ceiling(b) >= 0.99))
  expect near < regions.size * regions.size / 6
}
