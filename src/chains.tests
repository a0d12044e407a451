import ./board_helpers { ItemNumber, board_of, generated_board }

fn ids_in(chain: Chain) -> List<Text> {
  [copy chain.first.id] + chain.between.map(card => copy card.id) + [copy chain.last.id]
}

test "a colleague is shown by their shortest chain" {
  board = board_of("b1>a1 c1>b1 d1>c1 d1>b1 e1>d1")
  chains = waiters_on(board, [board.card("a1")]).flat_map(waiter => copy waiter.chains)
  expect chains.map(chain => ids_in(chain).join(">"))
    == ["b1>a1", "c1>b1>a1", "d1>b1>a1", "e1>d1>b1>a1"]
}

test "those with the shortest chains come first, whichever item they wait for" {
  board = board_of("b1>a1 c1>b1 d1>a2 c2>a2")
  waiters = waiters_on(board, [board.card("a1"), board.card("a2")])
  expect waiters.map(waiter => waiter.chains.map(chain => ids_in(chain).join(">")).join(" "))
    == ["b1>a1", "d1>a2", "c2>a2 c1>b1>a1"]
}

test "a chain dates from its newest wait, wherever that is in it" {
  (plain, later) = (board_of("b1>a1 c1>b1 d1>c1"), Moment.epoch() + 1h)
  var links = copy plain.links
  links[each(0..3)].since = later
  board = Board(plain.cards.values(), links)
  expect waiters_on(board, [board.card("a1")])[2].chains[0].since == later
}

test "each colleague who is counted has one chain, of real waits" (
  waits: List<(ItemNumber, ItemNumber)>,
) {
  board = generated_board(waits)
  for _, card in board.cards {
    waiters = waiters_on(board, [card])
    expect Set.of(waiters.map(waiter => copy waiter.id)) == board.held_up_by(card)
    for waiter in waiters {
      expect waiter.chains.size == 1
      ids = ids_in(waiter.chains[0])
      expect ids[0].starts_with(waiter.id) and ids.last() == card.id
      for i in 1..ids.size {
        expect board.needs(ids[i - 1]).any(needed => needed.id == ids[i])
      }
    }
  }
}
