// Makes a board from waits such as "b1>a1", which says that b's item b1 waits for a's item a1.
pub fn board_of(waits: Str) -> Board {
  var ids = Set<Text>(), links = List<Link>()
  for wait in waits.words() {
    (waiting_id, needed) = wait.cut('>')
    ids.add(waiting_id)
    needed_id = needed else continue
    ids.add(needed_id)
    links.push(Link { waiting_id, needed_id, since: Moment.epoch() })
  }

  var cards = List<Card>()
  for id in ids {
    cards.push(Card { id, title: id, owner_id: id[..1], owner: id[..1], age: 0, is_stale: false })
  }

  Board(cards, links)
}

// Four people have two items each, which is few enough for circles to be common.
pub type ItemNumber = Int where 0 <= it < 8

pub fn id_of(number: Int) -> Text { "{["a", "b", "c", "d"][number % 4]}{number}" }

// The store has each wait once, and none from an item to itself.
pub fn generated_board(waits: [(ItemNumber, ItemNumber)]) -> Board {
  var text = ""
  for (waiting, needed) in Set.of(waits) {
    if waiting != needed { text.add("{id_of(waiting)}>{id_of(needed)} ") }
  }

  board_of(text)
}

// A slow model, which joins pairs end to end until no new pair turns up.
pub fn joined_up(pairs: [(Text, Text)]) -> List<(Text, Text)> {
  var all: List<(Text, Text)> = pairs, done = 0
  while done < all.size {
    (first, middle) = copy all[done]
    for (from, last) in pairs {
      if from == middle and not all.has((first, last)) { all.push((first, last)) }
    }

    done += 1
  }

  all
}

fn held_up(board: Board, id: Str) -> List<Text> {
  var ids = List<Text>()
  for person_id in board.held_up_by(board.card(id)) { ids.push(person_id) }

  ids
}

test "an item holds up whoever is down a chain from it, but not those whom it waits for" {
  expect held_up(board_of("d1>c1 c1>b1 b1>a1"), "b1") == ["c", "d"]
  expect held_up(board_of("a1"), "a1").is_empty()
}

test "a colleague is counted once, along two chains or with two items" {
  expect held_up(board_of("b1>a1 c1>a1 d1>b1 d1>c1"), "a1") == ["b", "c", "d"]
  expect held_up(board_of("b1>a1 b2>a1"), "a1") == ["b"]
}

test "nobody holds up themselves, though a chain goes on through their own item" {
  expect held_up(board_of("a1>b1 b1>a1"), "a1") == ["b"]
  expect held_up(board_of("b1>a1 a2>b1 c1>a2"), "a1") == ["b", "c"]
}

test "a chain doesn't jump between one person's items" {
  expect held_up(board_of("b1>a1 c1>b2"), "a1") == ["b"]
}

test "who is held up matches the slow model" (waits: List<(ItemNumber, ItemNumber)>) {
  board = generated_board(waits)
  chains = joined_up(board.links.map(link => (link.waiting_id, link.needed_id)))
  for id, card in board.cards {
    everyone: List<Text> = ["a", "b", "c", "d"]
    expected = everyone.filter(person => {
      person != card.owner_id and chains.any(((from, to)) => from.starts_with(person) and to == id)
    })

    expect held_up(board, id).sorted() == expected
  }
}
