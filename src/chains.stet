// Who is waiting on someone, and by way of what.
import ./board { Board, Card }

// Each item in a chain waits for the next. The first is the colleague's, and the last is the one
// that holds them up. `since` is when the newest of those waits was added.
pub data Chain { first: Card, between: List<Card>, last: Card, since: Moment }

// A colleague, with their shortest chain to each item that holds them up.
pub data Waiter { key id: Text, name: Text, chains: List<Chain> = [] }

// ## What's claimed of them

// Whether `waiters` has just the colleagues whom these items hold up, each once.
pub spec fn are_held_up(waiters: [Waiter], board: Board, cards: [Card]) -> Bool {
  waiters.all_distinct(waiter => waiter.id) and every person_id: Text {
    waiters.any(waiter => waiter.id == person_id)
      == cards.any(card => board.holds_up(card, person_id))
  }
}

// Whether they have a chain to each of these items that holds them up, and to nothing else.
pub spec fn Waiter.is_explained(self, board: Board, cards: [Card]) -> Bool {
  are_right = every chain in @chains {
    chain.first.owner_id == @id and cards.has(chain.last) and chain.is_right(board)
  }

  are_right and @chains.first()?.first.owner == @name and every card in cards {
    if board.holds_up(card, @id) { @chains.any(chain => chain.last == card) }
  }
}

// Whether it's a real chain from a colleague, none of whose items has a shorter one.
spec fn Chain.is_right(self, board: Board) -> Bool {
  is_shortest = every id, card in board.cards {
    if card.owner_id == @first.owner_id { not board.graph.is_within(id, @last.id, @between.size) }
  }

  is_path(board, [@first] + @between + [@last])
    and board.holds_up(@last, @first.owner_id)
    and is_shortest
}

// Whether each of these is on the board, and waits for the next.
spec fn is_path(board: Board, cards: [Card]) -> Bool {
  cards.all(card => board.shows(card))
    and every i in 1..cards.size { board.graph.waits_for(cards[i - 1].id, cards[i].id) }
}

spec fn has_everyone(chains: [Chain], board: Board, last: Card) -> Bool {
  every person_id: Text {
    if board.holds_up(last, person_id) {
      chains.any(chain => chain.first.owner_id == person_id and chain.last == last)
    }
  }
}

// ## Finding them

// Everyone whom any of these items holds up, those with the shortest chains first.
pub fn waiters_on(board: Board, cards: [Card]) -> List<Waiter> {
  proved require every card in cards { board.shows(card) }
  claim are_held_up(result, board, cards)
  claim every waiter in result { waiter.is_explained(board, cards) }

  found = cards.flat_map(card => chains_to(board, card))
  prove every chain in found { cards.has(chain.last) and chain.is_right(board) }
  prove every card in cards { has_everyone(found, board, card) }
  chains = found.sorted_by(it => it.between.size)
  prove every chain in chains { cards.has(chain.last) and chain.is_right(board) }
  prove every card in cards { has_everyone(chains, board, card) }
  prove every person_id: Text {
    chains.any(chain => chain.first.owner_id == person_id)
      == cards.any(card => board.holds_up(card, person_id))
  }

  by_colleague(chains)
}

fn by_colleague(chains: [Chain]) -> List<Waiter> {
  claim result.all_distinct(waiter => waiter.id)
  claim every waiter in result { waiter.has_own_of(chains) }
  claim every chain in chains {
    result.any(waiter => waiter.id == chain.first.owner_id and waiter.chains.has(chain))
  }

  var waiters = Map<Text, Waiter>()
  for done, chain in chains {
    invariant every id, waiter in waiters { waiter.id == id and waiter.has_own_of(chains) }
    invariant every i in 0..done {
      waiters.get(chains[i].first.owner_id) is some(waiter) and waiter.chains.has(chains[i])
    }

    id = chain.first.owner_id
    waiters.get_or_insert(id, Waiter { id, name: chain.first.owner }).chains.push(chain)
  }

  waiters.values()
}

spec fn Waiter.has_own_of(self, chains: [Chain]) -> Bool {
  @chains.first()?.first.owner == @name
    and chains.any(chain => chain.first.owner_id == @id)
    and every chain in @chains { chain.first.owner_id == @id and chains.has(chain) }
}

// One chain for each colleague whom `last` holds up.
fn chains_to(board: Board, last: Card) -> List<Chain> {
  proved require board.shows(last)
  claim every chain in result { chain.last == last and chain.is_right(board) }
  claim has_everyone(result, board, last)

  next_ids = board.graph.behind(last.id)
  var chains = List<Chain>(), unexplained = board.held_up_by(last)
  ids = next_ids.keys()
  prove every id: Text { ids.has(id) == board.graph.is_behind(id, last.id) }
  for done, id in ids {
    invariant every chain in chains { chain.last == last and chain.is_right(board) }
    invariant every person_id: Text {
      board.holds_up(last, person_id)
        == (unexplained.has(person_id) or chains.any(chain => chain.first.owner_id == person_id))
    }

    invariant every i in 0..done {
      board.cards.get(ids[i]) is some(card) and not unexplained.has(card.owner_id)
    }

    first = board.card(id)
    if not unexplained.has(first.owner_id) { continue }

    // The nearest come first, so none of this colleague's other items is nearer.
    prove every other_id, other in board.cards {
      if other.owner_id == first.owner_id and next_ids.has(other_id) {
        board.graph.is_as_near(id, other_id, last.id)
      }
    }

    unexplained.swap_remove(first.owner_id)
    chains.push(follow(board, next_ids, first, last))
  }

  prove every person_id: Text {
    if board.holds_up(last, person_id) { not unexplained.has(person_id) }
  }

  chains
}

fn follow(board: Board, next_ids: Map<Text, Text>, first: Card, last: Card) -> Chain {
  proved require board.shows(first) and board.shows(last)
  proved require every id, next_id in next_ids { board.graph.is_best_step(id, next_id, last.id) }
  claim result.first == first and result.last == last
  claim is_path(board, [first] + result.between + [last])
  claim not board.graph.is_within(first.id, last.id, result.between.size)

  var chain = Chain { first, between: [], last, since: Moment.epoch() }, id = copy first.id
  loop {
    invariant chain.first == first and chain.last == last
    invariant is_path(board, [first] + chain.between)
      and ([first] + chain.between)[chain.between.size].id == id
    invariant every steps: Int {
      if steps > 0 and board.graph.is_within(first.id, last.id, steps) {
        board.graph.is_within(id, last.id, steps - chain.between.size)
      }
    }

    next_id = next_ids.get(id) else panic("each item that's found leads to another")
    chain.since = max(chain.since, board.waiting_since(id, next_id))
    if next_id == last.id { return chain }
    chain.between.push(board.card(next_id))
    id = next_id
  }
}
