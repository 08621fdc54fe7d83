// Inserts and removes many items of a long list at once, in place and on all cores.
import parallel

// Changes to the items `from..to`, in order. Each of `changes` either inserts an item before the
// one at its index in `places`, or removes that one. Together they add `growth` items.
pub data Part<Change: Plain> {
  from: Size,
  to: Size,
  places: List<Size> = [],
  changes: List<Change> = [],
  growth: Int = 0,
}

// Copies of the items at a part's two ends that lie where other parts will write.
data Overhang<T: Plain> { front: List<T>, back: List<T> }

// Items that stay together, and move from one index to another.
data Run { from: Int, to: Int, count: Size }

// The parts have to cover the list, in order. `inserted` is none for a change that removes an item.
// `filler` is any item, and only stands in the list's new room until that's written.
pub fn apply<T: Plain, Change: Plain>(
  edit items: List<T>,
  parts: [Part<Change>],
  filler: T,
  inserted: pure fn(Change) -> T?,
) {
  var bounds: List<Int> = [0]
  for at, part in parts { bounds.push(bounds[at] + part.to - part.from + part.growth) }
  overhangs = parallel.filled_by(parts.size, at => {
    (from, to) = (parts[at].from, parts[at].to)
    Overhang {
      front: copy items[from..bounds[at].clamp(from, to)],
      back: copy items[bounds[at + 1].clamp(from, to)..to],
    }
  })

  size = bounds[parts.size]
  items.grow_to(size, filler)
  parallel.parts(edit items, bounds, (at, edit region) => {
    rewrite(edit region, bounds[at], parts[at], overhangs[at], inserted)
  })

  items.truncate(size)
}

// Writes a part's items as they should now be. `region` is their place, which begins at the list's
// index `start`.
fn rewrite<T: Plain, Change: Plain>(
  edit region: [T],
  start: Int,
  part: Part<Change>,
  overhang: Overhang<T>,
  inserted: pure fn(Change) -> T?,
) {
  runs = runs_between_changes(part, start, inserted)
  (front, back) = (part.from - start, part.to - start - overhang.back.size)
  middle = front + overhang.front.size

  // In this order, no run lands on one that has yet to move.
  for run in runs {
    if run.to < run.from { run.within(middle, back).move(edit region) }
  }

  for run in reverse runs {
    if run.to > run.from { run.within(middle, back).move(edit region) }
  }

  for run in runs {
    if run.from < middle { run.restore(edit region, front, overhang.front) }
    if run.from + run.count > back { run.restore(edit region, back, overhang.back) }
  }

  for at, change in part.changes {
    if inserted(change) is some(item) { region[runs[at].to + runs[at].count] = item }
  }
}

// Returns the run before each change, and the one after the last, with indexes from `start`.
fn runs_between_changes<T: Plain, Change: Plain>(
  part: Part<Change>,
  start: Int,
  inserted: pure fn(Change) -> T?,
) -> List<Run> {
  var runs = List<Run>(), from = part.from, to = 0
  runs.reserve(part.changes.size + 1)
  for at, change in part.changes {
    place = part.places[at]
    runs.push(Run { from: from - start, to, count: place - from })
    added = Int(inserted(change) is not none)
    (from, to) = (place + 1 - added, to + place - from + added)
  }

  runs.push(Run { from: from - start, to, count: part.to - from })
  runs
}

// The piece of a run that comes from `low..high`.
fn Run.within(self, low: Int, high: Int) -> Run {
  from = max(@from, low)
  Run { from, to: @to + from - @from, count: max(min(@from + @count, high) - from, 0) }
}

fn Run.move<T: Plain>(self, edit region: [T]) {
  if @count > 0 { region.copy_items(@from, @to, @count) }
}

// Writes the piece of a run that's in `saved`, which is a copy of the items from index `low` on.
fn Run.restore<T: Plain>(self, edit region: [T], low: Int, saved: [T]) {
  Run { from, to, count } = @within(low, low + saved.size)
  if count > 0 {
    region[to..to + count].copy_from(saved[from - low..from - low + count])
  }
}
