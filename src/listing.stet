// Items as the screens list them.
import time { Date }
import server/backend { User }
import ./access
import ./calendar
import ./state { Outcome, State, Title }

pub data OpenItem { key id: Text, title: Title, age: Int }
pub data EndedItem { key id: Text, title: Text, outcome: Outcome, date: Date }

// What someone has finished or dropped since the start of their previous working day, the latest
// day first.
pub fn recently_ended(db: State, user: User, owner_id: Str, today: Date) -> List<EndedItem> {
  recent = access.items_ended_since(db, user, calendar.previous_working_day(today))
  recent.reversed().filter_map(((id, item)) => {
    if item.owner_id != owner_id { return none }
    ending = try item.ending
    some(EndedItem { id, title: item.title, outcome: ending.outcome, date: ending.date })
  })
}
