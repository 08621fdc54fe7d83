import math
import random
import ./summary { Waves }
import ./checks/plain { normalized, pearson }

// Summaries that lie wholly in the given components, so that a dot product is the correlation.
fn scattered(count: Size, components: [Int], seed: Int) -> List<Summary> {
  var rng = random.new(seed)
  List.filled_by(count, _ => {
    var point = [F32(0); wave_count]
    for k in components { point[k] = F32(rng.normal()) }
    length = math.dot(point, point).sqrt()
    for edit component in point { component /= length }
    Summary { components: point, rest: F32(slack.sqrt()), peak: 1.0, bulk: 4.0 }
  })
}

// Cuts the summaries into runs of neighboring cells, each with its region.
fn runs_of(summaries: [Summary], size: Int) -> List<(Region, List<Summary>)> {
  grid = Grid.fit(summaries)
  summaries.sorted_by(one => grid.cell_of(one)).chunks(size).map(run => {
    var region = Region.empty()
    for one in run { grid.widen(edit region, one) }
    (region, copy run)
  })
}

fn expect_ceilings(summaries: [Summary]) {
  runs = runs_of(summaries, each(1, 16))
  for (our_region, ours) in runs {
    for (their_region, theirs) in runs {
      ceiling = our_region.ceiling(their_region)
      for a in ours {
        for b in theirs { expect ceiling > math.dot(a.components, b.components).abs() }
      }

      if ours is [a] and theirs is [b] {
        expect ceiling < math.dot(a.components, b.components).abs() + F32(2.0 * slack)
      }
    }
  }
}

test "two regions' ceiling is above each pair in them, and is exact for single points" {
  components: List<Int> = each([0, 1], [4, 9, 15], [0, 1, 2, 3, 4])
  expect_ceilings(scattered(each(0, 1, 16, 17, 300), components, 1))
}

test "summaries on the grid's edges have their ceilings too" {
  expect_ceilings(scattered(50, [3], 1) + scattered(50, [7], 2))
}

test "only a small part of the grid is near a region, whichever frequency is in use" {
  k = each(0, 10)
  regions = runs_of(scattered(1000, [k, k + 1], 1), 16).map(run => run.0)
  near = regions.sum(a => regions.count(b => a.ceiling(b) >= 0.99))
  expect near < regions.size * regions.size / 6
}

test "a series of spikes is ruled out with noise, but not with another" {
  var rng = random.new(1)
  spikes = List.filled_by(300, at => if at % 140 == 50 { 1.0 } else { 0.0 })
  (noise, echo) = (spikes.map(_ => rng.normal()), spikes.map(x => x + 0.01 * rng.normal()))
  regions = [spikes, noise, echo].map(readings => {
    runs_of([Summary.of(normalized(readings), Waves.new(300))], 1)[0].0
  })

  expect pearson(spikes, noise).abs() < F64(regions[0].ceiling(regions[1])) < 0.6
  expect pearson(spikes, echo) < F64(regions[0].ceiling(regions[2]))
}
