type Action = keep | remove | insert | end_part

// Acts on the list 0, 1, 2 and so on, and inserts negative numbers.
fn expect_splice(actions: [Action]) {
  var items = List<Int>()
  var expected = List<Int>()
  var parts: List<Part<Int?>> = [Part { from: 0, to: 0 }]
  for at, action in actions {
    edit part = parts[parts.size - 1]
    match action {
      :keep => expected.push(items.size)
      :remove => note(edit part, none)
      :insert => {
        note(edit part, -1 - at)
        expected.push(-1 - at)
      }
      :end_part => {}
    }

    if action is :keep | :remove { items.push(items.size) }
    part.to = items.size
    if action is :end_part { parts.push(Part { from: items.size, to: items.size }) }
  }

  apply(edit items, parts, filler: 999, change => change)
  expect items == expected
}

fn note(edit part: Part<Int?>, change: Int?) {
  part.places.push(part.to)
  part.changes.push(change)
  part.growth += if change is none { -1 } else { 1 }
}

test "a splice gives the list that's built from scratch" (actions: List<Action>) {
  expect_splice(actions)
}

test "runs of any length can move past whole parts" (repeats: List<(Action, u8)>) {
  expect_splice(repeats.flat_map(((action, count)) => List.filled(count % 16, action)))
}

test "every short splice is right" {
  for code in 0..4096 {
    expect_splice(List.filled_by(6, at => Action.all[(code >> (2 * at)) & 3]))
  }
}
