// Four series get just the pairs that a full comparison finds, whatever calls are generated.
import lockstep
import /checks/plain { Limits }
import ./helpers/audit { Audit }

type ShortWindow = Int where 2 <= it <= 6

test "any floats at all get the full comparison's pairs" (
  window: ShortWindow,
  ticks: List<[F64; 4]>,
) {
  var audit = Audit.new(4, window, threshold: 0.75)
  for readings in ticks { audit.tick(readings) }
}

// With so few values, ties, flat stretches and gaps are common.
type Level = low | middle | high | gap

test "a few levels get the full comparison's pairs" (window: ShortWindow, ticks: List<[Level; 4]>) {
  var audit = Audit.new(4, window, threshold: 0.5)
  for levels in ticks { audit.tick(levels.map(level => level.reading())) }
}

fn Level.reading(self) -> F64 {
  if self == :gap { lockstep.missing } else { F64(Int(self)) }
}

// Any limits that a window allows.
fn limits_for(window: Int, draws: [u8; 3]) -> Limits {
  sizes = draws.map(draw => Int(draw) % (window - 1))
  Limits { longest_gap: sizes[0], most_filled: sizes[1], lateness: sizes[2] }
}

// Late readings are tried at every distance, up to one that's too far for any window.
data LateCall { id: Size where it < 4, ticks_back: Size where it <= 5, level: Level }

test "a few levels get the full comparison's pairs, with any limits and late readings" (
  window: ShortWindow,
  draws: [u8; 3],
  ticks: List<(List<LateCall>, [Level; 4])>,
) {
  var audit = Audit.new(4, window, threshold: 0.5, limits_for(window, draws))
  for (lates, levels) in ticks {
    for late in lates {
      audit.give_late(late.id, late.ticks_back, late.level.reading())
    }

    audit.tick(levels.map(level => level.reading()))
  }
}

type Position = Size where it < 4

// Many of the calls are ticks, so that windows often fill between the handovers.
type Call =
  | tick([Level; 4])
  | ticks([[Level; 4]; 3])
  | late(LateCall)
  | hand_over(Position)
  | hand_over_many(List<Position>)

test "a few levels get the full comparison's pairs, with handovers in any order with the rest" (
  window: ShortWindow,
  draws: [u8; 3],
  calls: List<Call>,
) {
  var audit = Audit.new(4, window, threshold: 0.5, limits_for(window, draws))
  for call in calls {
    match call {
      :tick(levels) => audit.tick(levels.map(level => level.reading()))
      :ticks(all) => for levels in all { audit.tick(levels.map(level => level.reading())) }
      :late(late) => audit.give_late(late.id, late.ticks_back, late.level.reading())
      :hand_over(id) => audit.hand_over(id)
      :hand_over_many(ids) => audit.hand_over_many(ids)
    }
  }
}
