// The terms and lemmas that splice.stet's proofs use.
part of splice

// Items after the last change stay as they are.
pub proof fn spliced_join<T: Plain, C: Change of T>(
  items: [T],
  more: [T],
  places: [Size],
  changes: [C],
) {
  require fits(items.size, places, changes)

  claim identical(spliced(items + more, places, changes), spliced(items, places, changes) + more)
}

pub proof fn spliced_size<T: Plain, C: Change of T>(items: [T], places: [Size], changes: [C]) {
  require fits(items.size, places, changes)
  decreases changes.size

  claim spliced(items, places, changes).size == items.size + growth_of(changes)

  last = changes.size - 1
  if last >= 0 {
    spliced_size(items[..places[last]], places[..last], changes[..last])
  }
}

// One more change, which either inserts an item at the end, or removes the one in `removed`.
pub proof fn spliced_push<T: Plain, C: Change of T>(
  items: [T],
  removed: [T],
  places: [Size],
  changes: [C],
  change: C,
) {
  require items.size <= 1 << 48 and fits(items.size, places, changes)
  require removed.size == Int(change.inserted() is none)

  spec more_places = places + [Size(items.size)]
  spec more_changes = changes + [change]

  claim fits(items.size + removed.size, more_places, more_changes)
  claim growth_of(more_changes) == growth_of(changes) + 1 - 2 * removed.size
  claim identical(
    spliced(items + removed, more_places, more_changes),
    spliced(items, places, changes) + added_by(change),
  )
}

proof fn has_piece<T: Plain, C: Change of T>(
  items: [T],
  part_size: Size,
  parts: [Part<C>],
  at: Int,
  count: Int,
) {
  require 0 <= at < count
  decreases count

  spec whole = joined(items, part_size, parts, count)
  spec low = joined(items, part_size, parts, at).size
  spec high = joined(items, part_size, parts, at + 1).size

  claim low <= high <= whole.size
    and identical(whole[low..high], piece(items, part_size, parts, at))

  if at + 1 < count { has_piece(items, part_size, parts, at, count - 1) }
}

pub spec fn added_by<T: Plain, C: Change of T>(change: C) -> [T] {
  if change.inserted() is some(item) { [item] } else { [] }
}

// Whether `target`, whose first index is `start`, has the items of `new[low..high]` that belong in
// it.
spec fn shows<T: Exact>(target: [T], start: Int, new: [T], low: Int, high: Int) -> Bool {
  0 <= low and high <= new.size and every i in 0..target.size {
    if low <= start + i < high { identical(target[i], new[start + i]) }
  }
}

spec fn shows_run<T: Exact>(target: [T], start: Int, new: [T], run: Run) -> Bool {
  shows(target, start, new, run.to, run.to + run.count)
}

// Whether `source` has a run's items, at the place that they move from.
spec fn is_in<T: Exact>(run: Run, source: [T], new: [T]) -> Bool {
  run.from + run.count <= source.size
    and run.to + run.count <= new.size
    and every i in run.to..run.to + run.count { identical(new[i], source[i - run.to + run.from]) }
}

// Whether the runs are in `source`, and in order both there and in `new`.
spec fn are_runs<T: Exact>(runs: [Run], source: [T], new: [T]) -> Bool {
  (every run in runs { is_in(run, source, new) }) and every k in 0..runs.size {
    every j in 0..k {
      runs[j].from + runs[j].count <= runs[k].from and runs[j].to + runs[j].count <= runs[k].to
    }
  }
}

// Whether all that's in `new` between the runs is what the changes insert.
spec fn fill_gaps<T: Plain, C: Change of T>(runs: [Run], changes: [C], new: [T]) -> Bool {
  runs.size == changes.size + 1
    and runs[0].to == 0
    and runs[changes.size].to + runs[changes.size].count == new.size
    and every k, change in changes { fills_gap(runs[k], change, runs[k + 1].to, new) }
}

spec fn fills_gap<T: Plain, C: Change of T>(run: Run, change: C, next: Int, new: [T]) -> Bool {
  end = run.to + run.count
  next <= new.size and match change.inserted() {
    some(item) => next == end + 1 and identical(new[end], item)
    none => next == end
  }
}

// Whether `after` is `before`, with the piece of a run that belongs in it.
spec fn is_copied<T: Exact>(run: Run, source: [T], before: [T], after: [T], start: Int) -> Bool {
  run.from + run.count <= source.size and after.size == before.size and every i in 0..after.size {
    if run.to <= start + i < run.to + run.count {
      identical(after[i], source[start + i - run.to + run.from])
    } else {
      identical(after[i], before[i])
    }
  }
}

spec fn is_from<T: Plain>(spill: Spill<T>, goal: [T]) -> Bool {
  spill.start + spill.items.size <= goal.size
    and every i, item in spill.items { identical(item, goal[spill.start + i]) }
}

spec fn has_index<T: Plain>(spill: Spill<T>, index: Int) -> Bool {
  spill.start <= index < spill.start + spill.items.size
}
