fn statuses(window: Window, readings: [F64]) -> List<Status> {
  var streak = Streak.new(window), seen = List<Status>()
  for reading in readings {
    streak.add(reading)
    seen.push(streak.status())
  }

  seen
}

test "a series is incomplete until its window fills" {
  expect statuses(3, [1.0, 2.0, 3.0]) == [:incomplete, :incomplete, :varying]
}

test "a series is constant just while its whole window is equal" {
  expect statuses(2, [5.0, 5.0, 6.0, 6.0]) == [:incomplete, :constant, :varying, :constant]
}

test "a missing reading counts until it has left the window" {
  gap = each(F64.nan(), F64.infinity(), -F64.infinity())
  seen = statuses(2, [1.0, 1.0, gap, 1.0, 1.0])
  expect seen == [:incomplete, :constant, :incomplete, :incomplete, :constant]
}

test "the smallest step is a movement, but zero's sign isn't" {
  expect statuses(2, [0.1, F64(0.1).nextafter(1.0)]).last() == :varying
  expect statuses(2, [0.0, -0.0]).last() == :constant
}
