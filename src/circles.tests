import ./board_helpers { ItemNumber, board_of, generated_board, joined_up }

// Each circle's people, with a "!" after a deadlock's.
fn circles_in(waits: Str) -> List<Text> {
  board = board_of(waits)
  find(board, arrows(board)).map(it => it.names.join("") + (if it.is_deadlock { "!" } else { "" }))
}

test "two chains to the same item aren't a circle" {
  expect circles_in(each("", "b1>a1 c1>a1 d1>b1 d1>c1")).is_empty()
}

test "people who wait for each other are a circle, and a deadlock only if their items do too" {
  expect circles_in("a1>b1 b2>a2") == ["ab"]
  expect circles_in("a1>b1 b1>c1 c1>a1 d1>a1") == ["abc!"]
}

test "a wait between one person's items is in no circle of people, but can be in a deadlock" {
  expect circles_in("a1>a2 b1>a1").is_empty()
  expect arrows(board_of("a1>a2 a2>b1 b2>a3")).map(it => it.mark) == [:ordinary, :circle, :circle]
  expect circles_in("a1>a2 a2>a1") == ["a!"]
  expect circles_in("a1>a2 a2>b1 b1>a3 a3>a1") == ["ab!"]
}

test "deadlocks come first, then the smallest circles, and none is listed twice" {
  expect circles_in("a1>b1 b2>c1 c2>a2 d1>e1 e2>d2 d3>e3 f1>g1 g1>f1") == ["fg!", "de", "abc"]
}

test "the marks match the slow model, and the list has just the marked waits" (
  waits: List<(ItemNumber, ItemNumber)>,
) {
  board = generated_board(waits)
  items = joined_up(board.links.map(link => (link.waiting_id, link.needed_id)))
  people = joined_up(items.map(((from, to)) => (Text(from[..1]), Text(to[..1]))))
  marked = arrows(board)
  listed = find(board, marked)
  expect marked.size == board.links.size
  for i, circle in listed {
    expect circle.arrows.any(arrow => not listed[..i].any(earlier => earlier.arrows.has(arrow)))
  }

  for arrow in marked {
    (from, to) = (arrow.waiting_id, arrow.needed_id)
    expect (arrow.mark is :deadlock) == items.has((to, from))
    is_in_circle = from[..1] != to[..1] and people.has((Text(to[..1]), Text(from[..1])))
    expect (arrow.mark is not :ordinary) == (is_in_circle or items.has((to, from)))
    expect (arrow.mark is not :ordinary) == listed.any(it => it.arrows.has(arrow))
    expect (arrow.mark is :deadlock) == listed.any(it => it.is_deadlock and it.arrows.has(arrow))
  }
}
