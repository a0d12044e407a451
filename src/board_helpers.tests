// Boards for the tests that need no server, and the slow model of a chain.
import ./board { Board, Card, Link }

// Makes a board from waits such as "b1>a1", which says that b's item b1 waits for a's item a1.
pub fn board_of(waits: Str) -> Board {
  var ids = Set<Text>(), links = List<Link>()
  for wait in waits.words() {
    (waiting_id, needed) = wait.cut('>')
    ids.add(waiting_id)
    needed_id = needed else continue
    ids.add(needed_id)
    links.push(Link { waiting_id, needed_id, since: Moment.epoch() })
  }

  var cards = List<Card>()
  for id in ids {
    cards.push(Card { id, title: id, owner_id: id[..1], owner: id[..1], age: 0, is_stale: false })
  }

  Board(cards, links)
}

// Four people have two items each, which is few enough for circles to be common.
pub type ItemNumber = Int where 0 <= it < 8

fn id_of(number: Int) -> Text { "{["a", "b", "c", "d"][number % 4]}{number}" }

// The store has each wait once, and none from an item to itself.
pub fn generated_board(waits: [(ItemNumber, ItemNumber)]) -> Board {
  var text = ""
  for (waiting, needed) in Set.of(waits) {
    if waiting != needed { text.add("{id_of(waiting)}>{id_of(needed)} ") }
  }

  board_of(text)
}

// A slow model, which joins pairs end to end until no new pair turns up.
pub fn joined_up(pairs: [(Text, Text)]) -> List<(Text, Text)> {
  var all: List<(Text, Text)> = pairs, done = 0
  while done < all.size {
    (first, middle) = copy all[done]
    for (from, last) in pairs {
      if from == middle and not all.has((first, last)) { all.push((first, last)) }
    }

    done += 1
  }

  all
}
