// Inserts and removes many items of a long list at once, in place and on all cores.
//
// The list is cut into parts of one size. A loop over such parts tends to give each to the core
// that had it last, whose cache still holds it, which `parallel.parts` doesn't.
import parallel

// Changes to one part's items, in order. Each of `changes` either inserts an item before the one at
// its index in `places`, or removes that one. Indexes are from the start of the part. Together the
// changes add `growth` items.
pub data Part<Change: Plain> {
  size: Size,
  places: List<Size> = [],
  changes: List<Change> = [],
  growth: Int = 0,
}

// Items that a part's changes have pushed out of its room, with the index where they now belong.
data Spill<T: Plain> { start: Int = 0, items: List<T> = [] }

// Items that stay together, and move from one index to another.
data Run { from: Int, to: Int, count: Size }

// The parts have to cover the list, and each but the last has to have `part_size` items. `inserted`
// is none for a change that removes an item. `filler` is any item, and only stands in new room
// until that's written.
pub fn apply<T: Plain, Change: Plain>(
  edit items: List<T>,
  part_size: Size,
  parts: [Part<Change>],
  filler: T,
  inserted: pure fn(Change) -> T?,
) {
  var shifts: List<Int> = [0]
  for at, part in parts { shifts.push(shifts[at] + part.growth) }
  size = items.size + shifts[parts.size]
  items.grow_to(size, filler)

  var spills = List.filled(2 * parts.size, Spill<T> {})
  parallel.each_index(parts.size, at => {
    edit ends = spills.chunk(at, 2)
    rewrite(
      edit items.chunk_up_to(at, part_size),
      parts[at],
      shifts[at],
      edit ends,
      filler,
      inserted,
    )
    for edit spill in ends { spill.start += at * part_size }
  })

  items.truncate(size)
  items.parallel_chunks(part_size, (start, edit room) => {
    for spill in spills {
      whole = Run { from: 0, to: spill.start - start, count: spill.items.size }
      whole.copy_into(edit room, 0, spill.items)
    }
  })
}

// Makes a part's changes, and moves its items along by `shift`. Those that then fall before or
// after its room go in the two spills.
fn rewrite<T: Plain, Change: Plain>(
  edit room: [T],
  part: Part<Change>,
  shift: Int,
  edit spills: [Spill<T>],
  filler: T,
  inserted: pure fn(Change) -> T?,
) {
  runs = runs_between_changes(part, shift, inserted)
  end = shift + part.size + part.growth
  for side, (low, high) in [(shift, min(end, 0)), (max(shift, room.size), end)] {
    if low >= high { continue }
    var spilled = List.filled(high - low, filler)
    for run in runs { run.copy_into(edit spilled, low, room) }
    insert_into(edit spilled, low, runs, part.changes, inserted)
    spills[side] = Spill { start: low, items: spilled }
  }

  // In this order, no run lands on one that has yet to move.
  for run in runs {
    if run.to < run.from { run.move_within(edit room) }
  }

  for run in reverse runs {
    if run.to > run.from { run.move_within(edit room) }
  }

  insert_into(edit room, 0, runs, part.changes, inserted)
}

// Returns the run before each change, and the one after the last.
fn runs_between_changes<T: Plain, Change: Plain>(
  part: Part<Change>,
  shift: Int,
  inserted: pure fn(Change) -> T?,
) -> List<Run> {
  var runs = List<Run>(), from = 0, to = shift
  runs.reserve(part.changes.size + 1)
  for at, change in part.changes {
    place = part.places[at]
    runs.push(Run { from, to, count: place - from })
    added = Int(inserted(change) is not none)
    (from, to) = (place + 1 - added, to + place - from + added)
  }

  runs.push(Run { from, to, count: part.size - from })
  runs
}

// Writes the inserted items that belong in `target`, whose first index is `start`.
fn insert_into<T: Plain, Change: Plain>(
  edit target: [T],
  start: Int,
  runs: [Run],
  changes: [Change],
  inserted: pure fn(Change) -> T?,
) {
  for at, change in changes {
    edit slot = target.get(runs[at].to + runs[at].count - start) else continue
    if inserted(change) is some(item) { slot = item }
  }
}

// The piece of a run that goes to `low..high`.
fn Run.piece(self, low: Int, high: Int) -> Run {
  to = max(@to, low)
  Run { from: @from + to - @to, to, count: max(min(@to + @count, high) - to, 0) }
}

fn Run.move_within<T: Plain>(self, edit room: [T]) {
  Run { from, to, count } = @piece(0, room.size)
  if count > 0 { room.copy_items(from, to, count) }
}

// Copies the piece of a run that belongs in `target`, whose first index is `start`.
fn Run.copy_into<T: Plain>(self, edit target: [T], start: Int, source: [T]) {
  Run { from, to, count } = @piece(start, start + target.size)
  if count > 0 {
    target[to - start..to - start + count].copy_from(source[from..from + count])
  }
}
