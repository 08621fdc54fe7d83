// Inserts and removes many items of a long list at once, in place and on all cores.
//
// The list is cut into parts of one size. A loop over such parts tends to give each to the core
// that had it last, whose cache still holds it, which `parallel.parts` doesn't.
part proofs/splice

import parallel

// An insertion or a removal.
pub trait Change: Plain {
  type Item: Plain

  // It's none for a change that removes an item.
  pure inserted(self) -> Self.Item?
}

// Changes to one part's items, in order. Each of `changes` either inserts an item before the one at
// its index in `places`, or removes that one. Indexes are from the start of the part. Together the
// changes add `growth` items.
pub data Part<C: Plain> {
  size: Size,
  places: List<Size> = [],
  changes: List<C> = [],
  growth: Int = 0,
}

// Items that a part's changes have pushed out of its room, with the index where they now belong.
data Spill<T: Plain> { start: Size = 0, items: List<T> = [] }

// Items that stay together, and move from an index of the old part to one of the new.
data Run { from: Size, to: Size, count: Size }

// `placeholder` is any item, and only stands in new room until that's written.
pub fn apply<T: Plain, C: Change of T>(
  edit items: List<T>,
  part_size: Size,
  parts: [Part<C>],
  placeholder: T,
) {
  proved require covers(items, part_size, parts)

  spec before = old items
  spec goal = joined(before, part_size, parts, parts.size)

  claim identical(items, goal)

  var starts: List<Size> = [0]
  for at, part in parts {
    invariant starts.size == at + 1
    invariant every k in 0..at + 1 { starts[k] == joined(before, part_size, parts, k).size }

    proof has_piece(before, part_size, parts, at, parts.size)
    proof spliced_size(items_of(before, part_size, at), part.places, part.changes)
    starts.push(starts[at] + part.size + part.growth)
  }

  size = starts[parts.size]
  items.grow_to(size, placeholder)
  spec grown = items

  prove every k in 0..parts.size {
    starts[k] <= starts[k + 1] <= size
      and identical(goal[starts[k]..starts[k + 1]], piece(before, part_size, parts, k))
  } by {
    has_piece(before, part_size, parts, k, parts.size)
  }

  prove every k, part in parts { starts[k + 1] == starts[k] + part.size + part.growth } by {
    spliced_size(items_of(before, part_size, k), part.places, part.changes)
  }

  var early = List.filled(parts.size, Spill<T> {}), late = copy early
  parallel.each_index(parts.size, at => {
    invariant every i in min(at * part_size, items.size)..items.size {
      identical(items[i], grown[i])
    }

    invariant every k in 0..at { is_from(early[k], goal) and is_from(late[k], goal) }
    invariant every i in 0..starts[at] {
      (i < at * part_size and identical(items[i], goal[i]))
        or any k in 0..at { has_index(early[k], i) or has_index(late[k], i) }
    }

    edit room = items.chunk_up_to(at, part_size)
    (early[at], late[at]) = rewrite(edit room, at * part_size, parts[at], starts[at], placeholder)
  })

  items.truncate(size)
  spec rewritten = items
  wanted: ProofOnly<List<T>> = proof_only(goal)
  items.parallel_chunks(part_size, (start, edit room) => {
    invariant every i in 0..min(start, size) { identical(items[i], goal[i]) }
    invariant every i in min(start, size)..size { identical(items[i], rewritten[i]) }

    take_in(edit room, start, early, wanted)
    take_in(edit room, start, late, wanted)
  })
}

// Makes the changes of a part whose room begins at `start` in the list, and moves its items to
// begin at `to`. Returns those that then fall before its room, and those that fall after it.
fn rewrite<T: Plain, C: Change of T>(
  edit room: [T],
  start: Size,
  part: Part<C>,
  to: Size,
  placeholder: T,
) -> (Spill<T>, Spill<T>) {
  proved require part.size <= room.size and is_proper(part)
  proved require to + part.size + part.growth <= 1 << 56

  spec new = spliced((old room)[..part.size], part.places, part.changes)
  spec kept_from = min(max(start - to, 0), new.size)
  spec kept_to = min(max(start - to + room.size, 0), new.size)

  claim shows(room, start - to, new, 0, new.size)
  claim result.0.start == to and identical(result.0.items, new[..kept_from])
  claim result.1.start == to + kept_to and identical(result.1.items, new[kept_to..])

  proof spliced_size(room[..part.size], part.places, part.changes)
  runs = runs_between_changes(part, proof_only(room[..part.size]))
  (first, size) = (start - to, part.size + part.growth)
  (low, high) = (first.clamp(0, size), (first + room.size).clamp(0, size))
  early = gather(room, runs, part.changes, 0, low, placeholder, proof_only(new))
  late = gather(room, runs, part.changes, high, size, placeholder, proof_only(new))
  move_runs(edit room, first, runs, proof_only(new))
  insert_into(edit room, first, runs, part.changes, proof_only(new))
  (Spill { start: to, items: early }, Spill { start: to + high, items: late })
}

// From here on, `items` and `new` are only for proofs. They're the part before and after.

// Returns the run before each change, and the one after the last.
fn runs_between_changes<T: Plain, C: Change of T>(
  part: Part<C>,
  items: ProofOnly<List<T>>,
) -> List<Run> {
  proved require is_proper(part) and part.size == items.size <= 1 << 48

  spec new = spliced(items, part.places, part.changes)

  claim are_runs(result, items, new) and fill_gaps(result, part.changes, new)

  var runs = List<Run>(), from: Size = 0, to: Size = 0
  runs.reserve(part.changes.size + 1)
  spec var done: [T] = []
  for at, change in part.changes {
    invariant runs.size == at and to == done.size and from <= part.size
    invariant fits(from, part.places[..at], part.changes[..at])
    invariant identical(done, spliced(items[..from], part.places[..at], part.changes[..at]))
    invariant are_runs(runs, items[..from], done)
    invariant if at == 0 { to == 0 } else { runs[0].to == 0 }
    invariant every k in 0..at {
      fills_gap(runs[k], part.changes[k], if k + 1 < at { runs[k + 1].to } else { to }, done)
    }

    place = part.places[at]
    spec done = done + items[from..place] + added_by(change)
    runs.push(Run { from, to, count: place - from })
    added = Int(change.inserted() is not none)
    (from, to) = (place + 1 - added, to + place - from + added)
  }

  proof spliced_join(items[..from], items[from..], part.places, part.changes)
  runs.push(Run { from, to, count: part.size - from })
  runs
}

// Returns items `low..high` of the new part, and leaves the old one as it is.
fn gather<T: Plain, C: Change of T>(
  source: [T],
  runs: [Run],
  changes: [C],
  low: Size,
  high: Size,
  placeholder: T,
  new: ProofOnly<List<T>>,
) -> List<T> {
  proved require low <= high <= new.size
  proved require are_runs(runs, source, new) and fill_gaps(runs, changes, new)

  claim identical(result, new[low..high])

  if low == high { return [] }
  var items = List.filled(high - low, placeholder)
  for run in runs { run.copy_into(edit items, low, source) }

  insert_into(edit items, low, runs, changes, new)
  items
}

// Moves the runs within the old part's room, whose first index in the new part is `start`.
fn move_runs<T: Plain>(edit room: [T], start: Offset, runs: [Run], new: ProofOnly<List<T>>) {
  proved require are_runs(runs, room, new)

  claim every run in runs { shows_run(room, start, new, run) }

  // In this order, no run lands on one that has yet to move.
  for at, run in runs {
    invariant every k, one in runs {
      if k < at and one.to - start < one.from {
        shows_run(room, start, new, one)
      } else {
        is_in(one, room, new)
      }
    }

    if run.to - start < run.from { run.move_within(edit room, start) }
  }

  for at, run in reverse runs {
    invariant every k, one in runs {
      if k >= at or one.to - start < one.from {
        shows_run(room, start, new, one)
      } else {
        is_in(one, room, new)
      }
    }

    if run.to - start > run.from { run.move_within(edit room, start) }
  }
}

// Writes the inserted items that belong in `target`, whose first index is `start`.
fn insert_into<T: Plain, C: Change of T>(
  edit target: [T],
  start: Offset,
  runs: [Run],
  changes: [C],
  new: ProofOnly<List<T>>,
) {
  proved require fill_gaps(runs, changes, new)
  proved require every run in runs { shows_run(target, start, new, run) }

  claim shows(target, start, new, 0, new.size)

  for at, change in changes {
    invariant every run in runs { shows_run(target, start, new, run) }
    invariant shows(target, start, new, 0, runs[at].to)

    edit slot = target.get(runs[at].to + runs[at].count - start) else continue
    if change.inserted() is some(item) { slot = item }
  }
}

// Writes the spilled items that belong in `room`, whose first index is `start`.
fn take_in<T: Plain>(edit room: [T], start: Size, spills: [Spill<T>], goal: ProofOnly<List<T>>) {
  proved require start + room.size <= goal.size and every spill in spills { is_from(spill, goal) }

  claim every i in 0..room.size {
    identical(room[i], goal[start + i])
      or (identical(room[i], (old room)[i])
        and every spill in spills { not has_index(spill, start + i) })
  }

  for spill in spills {
    Run { from: 0, to: spill.start, count: spill.items.size }.copy_into(
      edit room,
      start,
      spill.items,
    )
  }
}

// The index in a part of the first item of some room, which may begin before the part does.
type Offset = Int where -(1 << 56) <= it <= 1 << 56

// The piece of a run that goes to `size` items whose first index is `start`, as two indexes and a
// count. The second index is from `start`. They mean nothing unless the count is above 0.
fn Run.piece(self, start: Offset, size: Size) -> (Int, Int, Int) {
  to = max(@to, start)
  (@from + to - @to, to - start, min(@to + @count, start + size) - to)
}

fn Run.move_within<T: Plain>(self, edit room: [T], start: Offset) {
  proved require @from + @count <= room.size

  claim is_copied(self, old room, old room, room, start)

  (from, to, count) = @piece(start, room.size)
  if count > 0 { room.copy_items(from, to, count) }
}

// Copies the piece of a run that belongs in `target`, whose first index is `start`.
fn Run.copy_into<T: Plain>(self, edit target: [T], start: Offset, source: [T]) {
  proved require @from + @count <= source.size

  claim is_copied(self, source, old target, target, start)

  (from, to, count) = @piece(start, target.size)
  if count > 0 { target[to..to + count].copy_from(source[from..from + count]) }
}

// The claims above are written in these terms.

// What some items become with some changes, which have to fit them.
pub spec fn spliced<T: Plain, C: Change of T>(items: [T], places: [Size], changes: [C]) -> [T] {
  decreases changes.size

  last = changes.size - 1
  if last < 0 or places.size != changes.size or places[last] > items.size { return items }
  earlier = spliced(items[..places[last]], places[..last], changes[..last])
  match changes[last].inserted() {
    some(item) => earlier + [item] + items[places[last]..]
    none => earlier + items[min(places[last] + 1, items.size)..]
  }
}

// Whether changes are in order of place, among `size` items, and remove no item twice.
pub spec fn fits<C: Change>(size: Int, places: [Size], changes: [C]) -> Bool {
  places.size == changes.size and every k in 0..places.size {
    end = places[k] + Int(changes[k].inserted() is none)
    end <= size and (k + 1 == places.size or end <= places[k + 1])
  }
}

pub spec fn is_proper<C: Change>(part: Part<C>) -> Bool {
  fits(part.size, part.places, part.changes) and part.growth == growth_of(part.changes)
}

pub spec fn growth_of<C: Change>(changes: [C]) -> Int {
  changes.sum(change => if change.inserted() is none { -1 } else { 1 })
}

// The items of the part at an index.
pub spec fn items_of<T: Exact>(items: [T], part_size: Size, at: Int) -> [T] {
  start = min(max(at, 0) * part_size, items.size)
  items[start..min(start + part_size, items.size)]
}

// Whether the parts cover the list, and the changes of each fit its own items.
pub spec fn covers<T: Plain, C: Change of T>(
  items: [T],
  part_size: Size,
  parts: [Part<C>],
) -> Bool {
  part_size > 0
    and (parts.size - 1) * part_size <= items.size <= parts.size * part_size
    and (every at, part in parts {
      is_proper(part) and part.size == items_of(items, part_size, at).size
    })
    and joined(items, part_size, parts, parts.size).size <= 1 << 56
}

// What the part at an index becomes.
pub spec fn piece<T: Plain, C: Change of T>(
  items: [T],
  part_size: Size,
  parts: [Part<C>],
  at: Int,
) -> [T] {
  part = parts.get(at) else return []
  spliced(items_of(items, part_size, at), part.places, part.changes)
}

// What the first `count` parts become.
pub spec fn joined<T: Plain, C: Change of T>(
  items: [T],
  part_size: Size,
  parts: [Part<C>],
  count: Int,
) -> [T] {
  if count <= 0 { return [] }
  joined(items, part_size, parts, count - 1) + piece(items, part_size, parts, count - 1)
}
