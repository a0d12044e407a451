import ./board_helpers { ItemNumber, board_of, generated_board, joined_up }

fn held_up(board: Board, id: Str) -> List<Text> {
  var ids = List<Text>()
  for person_id in board.held_up_by(board.card(id)) { ids.push(person_id) }

  ids
}

test "an item holds up whoever is down a chain from it, but not those whom it waits for" {
  expect held_up(board_of("d1>c1 c1>b1 b1>a1"), "b1") == ["c", "d"]
  expect held_up(board_of("a1"), "a1").is_empty()
}

test "a colleague is counted once, along two chains or with two items" {
  expect held_up(board_of("b1>a1 c1>a1 d1>b1 d1>c1"), "a1") == ["b", "c", "d"]
  expect held_up(board_of("b1>a1 b2>a1"), "a1") == ["b"]
}

test "nobody holds up themselves, though a chain goes on through their own item" {
  expect held_up(board_of("a1>b1 b1>a1"), "a1") == ["b"]
  expect held_up(board_of("b1>a1 a2>b1 c1>a2"), "a1") == ["b", "c"]
}

test "a chain doesn't jump between one person's items" {
  expect held_up(board_of("b1>a1 c1>b2"), "a1") == ["b"]
}

test "who is held up matches the slow model" (waits: List<(ItemNumber, ItemNumber)>) {
  board = generated_board(waits)
  chains = joined_up(board.links.map(link => (link.waiting_id, link.needed_id)))
  for id, card in board.cards {
    everyone: List<Text> = ["a", "b", "c", "d"]
    expected = everyone.filter(person => {
      person != card.owner_id and chains.any(((from, to)) => from.starts_with(person) and to == id)
    })

    expect held_up(board, id).sorted() == expected
  }
}
