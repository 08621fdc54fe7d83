import ./streak { Streak }

type Stretch = flat | moving | gap

fn History.take_tick(edit self, edit readings: [F64], runs: [Runs]) {
  if @needs_tidying() { @tidy(runs) }
  @exchange(edit readings)
}

// Feeds three series, and checks all that they have since their last gaps. Returns the most chunks
// that the pool held.
fn expect_readings(window: Size, ticks: Int, stretch_of: fn(Int, Int) -> Stretch) -> Int {
  var history = History.new(3, window), streaks = List.filled(3, Streak.new(window))
  var all = List.filled(3, List.filled(1, F64.nan()))
  for tick in 0..ticks {
    var readings = List.filled_by(3, id => match stretch_of(id, tick) {
      :flat => if all[id][tick].is_nan() { 7.0 } else { all[id][tick] }
      :moving => F64(3 * tick + id)
      :gap => F64.nan()
    })

    for id, reading in readings { all[id].push(reading) }
    history.take_tick(edit readings, streaks.map(one => Runs {
      present: one.present,
      equal: one.equal,
    }))

    for id, edit streak in streaks {
      if streak.present == window { expect readings[id] == all[id][tick + 1 - window] }
      streak.add(all[id][tick + 1])
    }

    for id, streak in streaks {
      expect history.latest(id, streak.present) == all[id].last_items(streak.present)
    }
  }

  history.chunks.place_count
}

type SmallWindow = Int where 2 <= it <= 70

test "a window holds its readings through flat stretches and gaps" (
  window: SmallWindow,
  stretches: List<([Stretch; 3], u8)>,
) {
  ticks = stretches.flat_map(((kinds, size)) => List.filled(size % 40, kinds))
  _ = expect_readings(window, ticks.size, (id, tick) => ticks[tick][id])
}

test "flat series and those with gaps take a few chunks each, however long they run" {
  chunks = expect_readings(each(60, 200), 900, (id, tick) => {
    if id == 0 { :flat } else if tick % 9 == id { :gap } else { :moving }
  })

  // Each has at most three, and there is the place for those that are nowhere.
  expect chunks <= 3 * 3 + 1
}

test "products are of whole windows, across two histories" {
  window = each(2, 8, 9, 60, 77)
  var ours = History.new(2, window), theirs = History.new(1, window), expected = 0.0
  for tick in 0..window + 5 {
    var a: List<F64> = [1.0, F64(tick)], b: List<F64> = [F64(tick % 7)]
    if tick >= 5 { expected += (2.0 * a[1] - 1.0) * (b[0] - 3.0) }
    present = min(tick, window)
    (flat, moving) = (Runs { present, equal: present }, Runs { present, equal: min(tick, 1) })
    ours.take_tick(edit a, [flat, moving])
    theirs.take_tick(edit b, [moving])
  }

  first = Placed { history: ours, id: 1, frame: Frame { scale: 2.0, origin: 1.0 } }
  second = Placed { history: theirs, id: 0, frame: Frame { scale: 1.0, origin: 3.0 } }
  expect products(first, second, count: window, leg: 0) == expected
}

test "a flat series shares its room until a revision changes a reading" {
  var history = History.new(1, 200, is_revisable: true), streak = Streak.new(200)
  for tick in 0..900 {
    var readings: List<F64> = [7.0]
    history.take_tick(edit readings, [Runs { present: streak.present, equal: streak.equal }])
    streak.add(7.0)
    history.revise(0, List.filled(min(tick, 100), 7.0))
  }

  expect history.chunks.place_count <= 3 + 1
  history.revise(0, [8.0] + List.filled(100, 7.0))
  expect history.latest(0, 200) == List.filled_by(200, at => if at == 99 { 8.0 } else { 7.0 })
}
