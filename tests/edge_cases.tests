// Worked cases at the edges of the rules. Ticks count from 0, and correlations are to six places.
import lockstep { Bond, Event, Filled, Report, Watcher, missing }

const nothing_to_report = Report { events: [], constant: [], incomplete: [] }

fn describe(bond: Bond) -> Text {
  pair = (bond.pair.first, bond.pair.second)
  "{pair} {bond.direction} at {bond.correlation.to_fixed(6)}, length {bond.ticks}"
}

fn bonds_of(watcher: Watcher) -> List<Text> { watcher.bonds().map(describe) }

fn describe_events(events: [Event]) -> List<Text> {
  events.map(event => match event {
    :started(bond) => "start {describe(bond)}"
    :stopped(bond) => "stop {describe(bond)}"
  })
}

fn pairs_of(events: [Event]) -> List<(Size, Size)> {
  events.map(event => (event.pair().first, event.pair().second))
}

fn first_events(threshold: F64) -> List<Text> {
  var watcher = Watcher.new(3, window: 4, threshold)
  for readings in [[1.0, 1.0, 4.0], [2.0, 3.0, 2.0], [3.0, 2.0, 3.0]] {
    expect watcher.tick(readings).events == []
  }

  describe_events(watcher.tick([4.0, 4.0, 1.0]).events)
}

test "a correlation that's exactly on a threshold under 1 counts" {
  expect first_events(0.8) == [
    "start (0, 1) together at 0.800000, length 1",
    "start (0, 2) opposed at -0.800000, length 1",
    "start (1, 2) opposed at -1.000000, length 1",
  ]

  expect first_events(0.800000002) == ["start (1, 2) opposed at -1.000000, length 1"]
}

test "a bond holds until its series have died away to nothing" {
  unused = List.filled(each(0, 98), missing)
  var watcher = Watcher.new(2 + unused.size, window: 2000, threshold: 1.0)
  var reading = 1.0, events = List<(Int, Text)>()
  for tick in 0..3200 {
    expect (reading == 0.0) == (tick >= 1075)
    report = watcher.tick([reading, -reading] + unused)
    for event in describe_events(report.events) { events.push((tick, event)) }
    expect report.constant == if tick >= 3074 { [0, 1] } else { [] }
    reading /= 2.0
  }

  expect events == [
    (1999, "start (0, 1) opposed at -1.000000, length 1"),
    (3074, "stop (0, 1) opposed at -1.000000, length 1075"),
  ]
}

test "late readings wake two constant series" {
  var watcher = Watcher.new(2, 5, 0.9, longest_gap: 1, most_filled: 1, lateness: 2)
  for _ in 0..=3 { _ = watcher.tick([5.0, 5.0]) }
  filled = [Filled { series: 0, count: 1 }, Filled { series: 1, count: 1 }]
  expect watcher.tick([missing, missing])
    == Report { ..nothing_to_report, constant: [0, 1], filled }

  watcher.give_late(series: 0, ticks_back: 1, reading: 9.0)
  watcher.give_late(series: 1, ticks_back: 1, reading: 1.0)
  report = watcher.tick([5.0, 5.0])
  expect describe_events(report.events) == ["start (0, 1) opposed at -1.000000, length 1"]
  expect report.constant == [] and report.incomplete == [] and report.filled == []
}

test "handing over many keeps the others' late readings" {
  var watcher = Watcher.new(4, 4, 0.9, longest_gap: 1, most_filled: 1, lateness: 2)
  for tick in 0..=3 { _ = watcher.tick([F64(tick); 4]) }
  _ = watcher.tick([4.0, missing, missing, 4.0])
  expect watcher.bonds().map(bond => bond.ticks) == [2; 6]
  expect bonds_of(watcher)[0] == "(0, 1) together at 0.943880, length 2"

  for series in [1, 2] { watcher.give_late(series, ticks_back: 1, reading: 4.0) }
  stops = watcher.hand_over_many([3, 2])
  expect stops.all(event => event is :stopped(_))
  expect pairs_of(stops) == [(0, 2), (0, 3), (1, 2), (1, 3), (2, 3)]
  expect watcher.give_late(series: 3, ticks_back: 1, reading: 4.0) fails :out_of_reach

  expect watcher.tick([5.0; 4]) == Report { ..nothing_to_report, incomplete: [2, 3] }
  expect bonds_of(watcher) == ["(0, 1) together at 1.000000, length 3"]
  for tick in 6..=7 { expect watcher.tick([F64(tick); 4]).events == [] }
  starts = watcher.tick([8.0; 4]).events
  expect starts.all(event => event is :started(_)) and pairs_of(starts) == pairs_of(stops)
}

test "an infinity is a lost reading" {
  var watcher = Watcher.new(2, 4, 0.9, longest_gap: 1, most_filled: 1, lateness: 1)
  for tick in 0..=3 { _ = watcher.tick([F64(tick); 2]) }
  expect watcher.tick([4.0, F64.infinity()])
    == Report { ..nothing_to_report, filled: [Filled { series: 1, count: 1 }] }
  expect bonds_of(watcher) == ["(0, 1) together at 0.943880, length 2"]

  expect watcher.give_late(series: 1, ticks_back: 1, reading: -F64.infinity()) fails :missing
  watcher.give_late(series: 1, ticks_back: 1, reading: 4.0)
  expect watcher.tick([5.0, 5.0]) == nothing_to_report
  expect bonds_of(watcher) == ["(0, 1) together at 1.000000, length 3"]
}
