// The offers that a member has to answer, and the answers to theirs, as Today shows them.
import server/backend { User }
import ./access
import ./account
import ./board { Board }
import ./listing { OpenItem }
import ./state { State }

// An item that's on offer to the member. `held_up` has the names of those whom it holds up.
pub data Incoming { item: OpenItem, held_up: List<Text> }

// `colleague` is who answered. It has no `owner` if the item was the member's own.
pub data Answered {
  key id: Text,
  title: Text,
  owner: Text?,
  colleague: Text,
  is_accepted: Bool,
  at: Moment,
}

// Whether these are just the items that are on offer to this person.
pub spec fn are_offers_to(offers: [Incoming], board: Board, person_id: Str) -> Bool {
  are_theirs = every offer in offers {
    offer.item.is_right(board) and offer.item.card.offer?.to_id == person_id
  }

  are_theirs and every _, card in board.cards {
    if card.offer?.to_id == person_id { offers.any(offer => offer.item.card == card) }
  }
}

pub fn offers(db: State, user: User, board: Board) -> List<Incoming> {
  claim are_offers_to(result, board, user.id)

  board.cards.values().filter(card => card.offer?.to_id == user.id).map(card => {
    Incoming { item: OpenItem(board, card), held_up: names_of(db, board.held_up_by(card)) }
  })
}

fn names_of(db: State, ids: Set<Text>) -> List<Text> {
  var names = List<Text>()
  for id in ids { names.push(account.name_of(db, id)) }

  names
}

pub fn answers(db: State, user: User) -> List<Answered> {
  access.own_answers(db, user).map(((key, answer)) => Answered {
    id: key.1,
    title: answer.title,
    owner: if answer.owner_id == user.id { none } else { account.name_of(db, answer.owner_id) },
    colleague: account.name_of(db, answer.to_id),
    is_accepted: answer.is_accepted,
    at: answer.at,
  })
}
