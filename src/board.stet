// The team's open items and the waits between them, at one moment. Every screen is worked out from
// a Board, so they can't disagree.
import ./state { Title }

// An open item. `owner` is its owner's name, and `age` is in days.
pub data Card { key id: Text, title: Title, owner_id: Text, owner: Text, age: Int }

pub data Link { waiting_id: Text, needed_id: Text, since: Moment }

pub type Board { pub readonly cards: Map<Text, Card>, pub readonly links: List<Link> }

pub fn Board.new(cards: [Card], take links: List<Link>) -> Board {
  Board { cards: Map.of(cards, card => (card.id, card)), links }
}

pub fn Board.card(self, id: Str) -> Card {
  @cards.get(id) else panic("the store's rules keep both items of a wait open")
}

// What this item is directly waiting for.
pub fn Board.needs(self, id: Str) -> List<Card> {
  @links.filter(link => link.waiting_id == id).map(link => @card(link.needed_id))
}
