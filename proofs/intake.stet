// The terms that intake.stet's proofs use.
part of intake

// Whether a streak is of a filler's readings, as they're filled.
spec fn has_filled(streak: Streak, one: Filler) -> Bool {
  streak.window == one.window
    and identical(streak.readings, filler.filled(one.readings, one.longest_gap))
}

// Whether a filler has all that a backlog had, and the backlog has one reading more.
spec fn is_caught_up(now: Backlog, before: Backlog, one: Filler, reading: F64) -> Bool {
  now.lateness == before.lateness
    and one.is_like(before.filler)
    and one.is_like(now.filler)
    and identical(one.readings, before.readings())
    and identical(now.readings(), before.readings() + [reading])
}

// Whether a filler is as it was, with one more reading, of which it made `value`.
spec fn has_taken(now: Filler, before: Filler, reading: F64, value: F64) -> Bool {
  now.is_like(before)
    and identical(now.readings, before.readings + [reading])
    and identical(
      filler.filled(now.readings, now.longest_gap),
      filler.filled(before.readings, now.longest_gap) + [value],
    )
}

spec fn verdict_on(one: Filler, most_filled: Int) -> Status {
  filler.status_of(one.readings, one.window, one.longest_gap, most_filled)
}

spec fn count_to_list(one: Filler, most_filled: Int) -> Int {
  if verdict_on(one, most_filled) == :incomplete { return 0 }
  filler.fill_count(one.readings, one.window, one.longest_gap)
}

// Whether the list is right for the first `done` fillers.
spec fn lists(listed: [Filled], fillers: [Filler], done: Int, most_filled: Int) -> Bool {
  done <= fillers.size
    and is_in_order(listed)
    and (every one in listed {
      one.series < done and one.count == count_to_list(fillers[one.series], most_filled) > 0
    })
    and every id in 0..done {
      if count_to_list(fillers[id], most_filled) > 0 { has_series(listed, id) }
    }
}
