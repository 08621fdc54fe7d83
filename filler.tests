const gap = F64.nan()

// What's said after each reading of a series with a window of 4, and one filled reading at most.
fn outcomes(longest_gap: Size, readings: [F64]) -> List<(F64?, Size, Status)> {
  var filler = Filler.new(4, longest_gap), seen = List<(F64?, Size, Status)>()
  for reading in readings {
    value = filler.add(reading)
    seen.push((if value.is_finite() { value } else { none }, filler.count(), filler.status(1)))
  }

  seen
}

fn values(longest_gap: Size, readings: [F64]) -> List<F64?> {
  outcomes(longest_gap, readings).map(outcome => outcome.0)
}

// The counts and statuses from the first full window on.
fn standings(longest_gap: Size, readings: [F64]) -> List<(Size, Status)> {
  outcomes(longest_gap, readings)[3..].map(outcome => (outcome.1, outcome.2))
}

test "a gap is filled with the last real reading, as far as the longest gap" {
  lost = each(F64.nan(), F64.infinity(), -F64.infinity())
  readings = [lost, 1.0, lost, lost, lost, 2.0, lost]
  expect values(0, readings) == [none, 1.0, none, none, none, 2.0, none]
  expect values(2, readings) == [none, 1.0, 1.0, 1.0, none, 2.0, 2.0]
}

test "a series is incomplete until its window fills" {
  expect outcomes(1, [1.0, 2.0, 3.0, 4.0]).map(outcome => outcome.2)
    == [:incomplete, :incomplete, :incomplete, :varying]
}

test "a series is incomplete just while too many readings are filled" {
  expect standings(1, [1.0, gap, 2.0, gap, 3.0, 4.0, 5.0, 6.0])
    == [(2, :incomplete), (2, :incomplete), (1, :varying), (1, :varying), (0, :varying)]
}

test "a reading that stays missing counts until it has left the window" {
  expect standings(1, [1.0, gap, gap, 2.0, 3.0, 4.0, 5.0])
    == [(1, :incomplete), (1, :incomplete), (0, :incomplete), (0, :varying)]
}

test "a fill from outside the window isn't a movement, and nor is zero's sign" {
  expect standings(1, [3.0, gap, 0.0, -0.0, 0.0, 0.0, 1.0])
    == [(1, :varying), (1, :constant), (0, :constant), (0, :varying)]
}
