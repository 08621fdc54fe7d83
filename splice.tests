type Action = keep | remove | insert
type PartSize = Int where 1 <= it <= 20

data Edit { item: Int? }

Edit is Change {
  Item = Int

  fn inserted(self) -> Int? { @item }
}

// Acts on the list 0, 1, 2 and so on, and inserts negative numbers. One that falls between two
// parts goes to the earlier or the later, by turns.
fn expect_splice(actions: [Action], part_size: PartSize) {
  count = actions.count(action => action != :insert)
  var items = List.filled_by(count, at => at), expected = List<Int>(), next = 0
  var parts = List.filled_by(max(count.ceil_div(part_size), 1), at => {
    Part<Edit> { size: min(part_size, count - at * part_size) }
  })

  for at, action in actions {
    leans_back = action == :insert and next > 0 and (next == count or next / part_size % 2 == 0)
    index = (next - Int(leans_back)) / part_size
    edit part = parts[index]
    if action != :keep {
      part.places.push(next - index * part_size)
      part.changes.push(Edit { item: if action == :insert { -1 - at } else { none } })
      part.growth += if action == :insert { 1 } else { -1 }
    }

    if action != :remove {
      expected.push(if action == :insert { -1 - at } else { next })
    }

    next += Int(action != :insert)
  }

  apply(edit items, part_size, parts, placeholder: 999)
  expect items == expected
}

test "a splice gives the list that's built from scratch" (actions: List<Action>, size: PartSize) {
  expect_splice(actions, size)
}

test "runs of any length can move past whole parts" (repeats: List<(Action, u8)>, size: PartSize) {
  expect_splice(repeats.flat_map(((action, count)) => List.filled(count % 16, action)), size)
}

test "every short splice is right" {
  size = each(1, 2, 3, 7)
  for code in 0..729 {
    expect_splice(List.filled_by(6, at => Action.all[code / 3.pow(at) % 3]), size)
  }
}
