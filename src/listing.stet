// Items as the screens list them.
import time { Date }
import server/backend { User }
import ./access
import ./board { Board, Card }
import ./calendar
import ./circles
import ./state { Outcome, State }

// `held_up` is how many colleagues it holds up.
pub data OpenItem { card: Card, needs: List<Card>, held_up: Size, is_deadlocked: Bool }

pub data EndedItem {
  key id: Text,
  title: Text,
  outcome: Outcome,
  is_by_disabling: Bool,
  date: Date,
}

// Whether it's on the board, and all that it says agrees with the board's waits.
pub spec fn OpenItem.is_right(self, board: Board) -> Bool {
  has_its_needs = every id: Text {
    @needs.any(needed => needed.id == id) == board.graph.waits_for(@card.id, id)
  }

  board.shows(@card)
    and has_its_needs
    and @needs.all(needed => board.shows(needed))
    and @held_up == board.held_up_by(@card).size
    and @is_deadlocked == board.graph.is_behind(@card.id, @card.id)
}

pub fn OpenItem.new(board: Board, card: Card) -> OpenItem {
  claim result.card == card
  claim if board.shows(card) { result.is_right(board) }

  OpenItem {
    card,
    needs: board.needs(card.id),
    held_up: board.held_up_by(card).size,
    is_deadlocked: circles.is_deadlocked(board, card.id),
  }
}

// Whether `items` has just this person's cards, each once. Those that hold up the most colleagues
// come first, and then the oldest.
pub spec fn is_list_of(items: [OpenItem], board: Board, owner_id: Str) -> Bool {
  are_own = every item in items { item.card.owner_id == owner_id and item.is_right(board) }
  has_all = every _, card in board.cards {
    if card.owner_id == owner_id { items.any(item => item.card == card) }
  }

  is_in_order = every i in 1..items.size { may_precede(items[i - 1], items[i]) }
  are_own and has_all and items.all_distinct(item => item.card.id) and is_in_order
}

spec fn may_precede(upper: OpenItem, lower: OpenItem) -> Bool {
  upper.held_up > lower.held_up
    or (upper.held_up == lower.held_up and upper.card.age >= lower.card.age)
}

pub fn open_items(board: Board, owner_id: Str) -> List<OpenItem> {
  claim is_list_of(result, board, owner_id)

  own = board.cards.values().filter(card => card.owner_id == owner_id)
  own.map(card => OpenItem(board, card)).sorted_by(item => (-Int(item.held_up), -item.card.age))
}

// What someone has finished or dropped since the start of their previous working day, the latest
// first. After a move west, what they ended "tomorrow" counts as today.
pub fn recently_ended(db: State, user: User, owner_id: Str, today: Date) -> List<EndedItem> {
  recent = access.items_ended_since(db, user, calendar.previous_working_day(today))
  recent
    .sorted_by(((_, item)) => item.ending?.at else Moment.epoch())
    .reversed()
    .filter_map(((id, item)) => {
      if item.owner_id != owner_id { return none }
      ending = try item.ending
      some(EndedItem {
        id,
        title: item.title,
        outcome: ending.outcome,
        is_by_disabling: ending.is_by_disabling,
        date: min(ending.date, today),
      })
    })
}
