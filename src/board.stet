// The team's open items and the waits between them, at one moment. Every screen is worked out from
// a Board, so they can't disagree.
import time { Date }
import ./graph { Graph }
import ./state { Title }

// An offer that stands, with the names of its colleague and its maker.
pub data Offered { to_id: Text, to: Text, by_id: Text, by: Text, may_withdraw: Bool }

// An open item. `owner` is its owner's name, and `age` is in days. It only has `away_through` while
// its owner is away.
pub data Card {
  key id: Text,
  title: Title,
  owner_id: Text,
  owner: Text,
  age: Int,
  is_stale: Bool,
  away_through: Date? = none,
  offer: Offered? = none,
}

pub data Link { waiting_id: Text, needed_id: Text, since: Moment }

pub type Board {
  pub readonly cards: Map<Text, Card>,
  pub readonly links: List<Link>,
  pub readonly graph: Graph,
}
  claim every id, card in @cards { card.id == id }
  claim every waiter: Text {
    every needed: Text {
      @graph.waits_for(waiter, needed)
        == @links.any(link => link.waiting_id == waiter and link.needed_id == needed)
    }
  }

pub fn Board.new(cards: [Card], take links: List<Link>) -> Board {
  claim result.links == old links
  claim every card in cards { result.cards.has(card.id) }
  claim every _, card in result.cards { cards.has(card) }

  waits = Graph(links.map(link => (copy link.waiting_id, copy link.needed_id)))
  Board { cards: Map.of(cards, card => (card.id, card)), links, graph: waits }
}

pub spec fn Board.shows(self, card: Card) -> Bool { @cards.get(card.id) == card }

// Whether both items of each wait have a card.
pub spec fn Board.is_whole(self) -> Bool {
  every link in @links { @cards.has(link.waiting_id) and @cards.has(link.needed_id) }
}

pub fn Board.card(self, id: Str) -> read Card {
  @cards.get(id) else panic("the store's rules keep both items of a wait on the board")
}

// What this item is directly waiting for.
pub fn Board.needs(self, id: Str) -> List<Card> {
  @links.filter(link => link.waiting_id == id).map(link => @card(link.needed_id))
}

pub fn Board.waiting_since(self, waiting_id: Str, needed_id: Str) -> Moment {
  link = @links.first_where(it => it.waiting_id == waiting_id and it.needed_id == needed_id)
  link?.since else panic("the graph has only the waits in `links`")
}

// Whether this person is a colleague of the card's owner, and has an item that waits for the card,
// directly or down a chain.
pub spec fn Board.holds_up(self, card: Card, person_id: Str) -> Bool {
  person_id != card.owner_id and any id: Text {
    @graph.is_behind(id, card.id) and @cards.get(id)?.owner_id == person_id
  }
}

// The ids of the colleagues whom an item holds up, the nearest first. It's a Set, so someone who is
// held up along two chains is in it once.
pub fn Board.held_up_by(self, card: Card) -> Set<Text> {
  claim not result.has(card.owner_id)
  claim every person_id: Text { result.has(person_id) == @holds_up(card, person_id) }

  owners = @graph.behind(card.id).keys().map(id => copy @card(id).owner_id)
  prove every id: Text {
    if @graph.is_behind(id, card.id) {
      @cards.get(id) is some(waiting) and owners.has(waiting.owner_id)
    }
  }

  colleagues = owners.filter(owner_id => owner_id != card.owner_id)
  prove every person_id: Text { colleagues.has(person_id) == @holds_up(card, person_id) }
  Set.of(colleagues)
}
