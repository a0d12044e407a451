// Items as the screens list them.
import time { Date }
import server/backend { User }
import ./access
import ./board { Board, Card }
import ./calendar
import ./circles
import ./state { Outcome, State }

// `held_up` is how many colleagues it holds up.
pub data OpenItem { card: Card, needs: List<Card>, held_up: Size, is_deadlocked: Bool }
pub data EndedItem { key id: Text, title: Text, outcome: Outcome, date: Date }

pub fn OpenItem.new(board: Board, card: Card) -> OpenItem {
  claim result.card == card and result.held_up == board.held_up_by(card).size

  OpenItem {
    card,
    needs: board.needs(card.id),
    held_up: board.held_up_by(card).size,
    is_deadlocked: circles.is_deadlocked(board, card.id),
  }
}

// Someone's list. Those that hold up the most colleagues come first, and then the oldest.
pub fn open_items(board: Board, owner_id: Str) -> List<OpenItem> {
  claim every i in 1..result.size { result[i - 1].held_up >= result[i].held_up }
  claim every item in result {
    board.shows(item.card)
      and item.card.owner_id == owner_id
      and item.held_up == board.held_up_by(item.card).size
  }

  claim every card in board.cards.values() {
    if card.owner_id == owner_id { result.any(item => item.card == card) }
  }

  own = board.cards.values().filter(card => card.owner_id == owner_id)
  own.map(card => OpenItem(board, card)).sorted_by(item => (-Int(item.held_up), -item.card.age))
}

// What someone has finished or dropped since the start of their previous working day, the latest
// first.
pub fn recently_ended(db: State, user: User, owner_id: Str, today: Date) -> List<EndedItem> {
  recent = access.items_ended_since(db, user, calendar.previous_working_day(today))
  recent
    .sorted_by(((_, item)) => item.ending?.at else Moment.epoch())
    .reversed()
    .filter_map(((id, item)) => {
      if item.owner_id != owner_id { return none }
      ending = try item.ending
      some(EndedItem { id, title: item.title, outcome: ending.outcome, date: ending.date })
    })
}
