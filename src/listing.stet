// Items as the screens list them.
import time { Date }
import server/backend { User }
import ./access
import ./board { Board, Card }
import ./calendar
import ./state { Outcome, State }

pub data OpenItem { card: Card, needs: List<Card> }
pub data EndedItem { key id: Text, title: Text, outcome: Outcome, date: Date }

pub fn open_items(board: Board, owner_id: Str) -> List<OpenItem> {
  own = board.cards.values().filter(card => card.owner_id == owner_id)
  own.map(card => OpenItem { card, needs: board.needs(card.id) })
}

// What someone has finished or dropped since the start of their previous working day, the latest
// day first.
pub fn recently_ended(db: State, user: User, owner_id: Str, today: Date) -> List<EndedItem> {
  recent = access.items_ended_since(db, user, calendar.previous_working_day(today))
  recent.reversed().filter_map(((id, item)) => {
    if item.owner_id != owner_id { return none }
    ending = try item.ending
    some(EndedItem { id, title: item.title, outcome: ending.outcome, date: ending.date })
  })
}
