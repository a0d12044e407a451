// Who is waiting on someone, and by way of what.
import ./board { Board, Card }

// Each item in a chain waits for the next. The first is the colleague's, and the last is the one
// that holds them up. `since` is when the newest of those waits was added.
pub data Chain { first: Card, between: List<Card>, last: Card, since: Moment }

// A colleague, with their shortest chain to each item that holds them up.
pub data Waiter { key id: Text, name: Text, chains: List<Chain> = [] }

// Everyone whom any of these items holds up, those with the shortest chains first.
pub fn waiters_on(board: Board, cards: [Card]) -> List<Waiter> {
  var waiters = Map<Text, Waiter>()
  for chain in cards.flat_map(card => chains_to(board, card)).sorted_by(it => it.between.size) {
    id = chain.first.owner_id
    waiters.get_or_insert(id, Waiter { id, name: chain.first.owner }).chains.push(chain)
  }

  waiters.values()
}

// One chain for each colleague whom `last` holds up.
fn chains_to(board: Board, last: Card) -> List<Chain> {
  next_ids = board.graph.behind(last.id)
  var chains = List<Chain>(), unexplained = board.held_up_by(last)
  for id, _ in next_ids {
    first = board.card(id)
    if not unexplained.has(first.owner_id) { continue }
    unexplained.swap_remove(first.owner_id)
    chains.push(follow(board, next_ids, first, last))
  }

  chains
}

fn follow(board: Board, next_ids: Map<Text, Text>, first: Card, last: Card) -> Chain {
  var chain = Chain { first, between: [], last, since: Moment.epoch() }, id = copy first.id
  loop {
    next_id = next_ids.get(id) else panic("each item that's found leads to another")
    chain.since = max(chain.since, board.waiting_since(id, next_id))
    if next_id == last.id { return chain }
    chain.between.push(board.card(next_id))
    id = next_id
  }
}
