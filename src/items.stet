// What a member does with their own items.
import calls { Edit }
import server/backend { Now, Tx, User }
import ./access
import ./state { Ending, Item, State }
import ./waits

pub type Title = state.Title
pub type Outcome = state.Outcome

// Returns the new item's id.
export mutation plan(user: User, edit db: State, edit tx: Tx, title: Title) -> Text {
  id = tx.new_id()
  db.items.insert(id, Item { owner_id: user.id, title, planned_on: db.today_for(user.id, tx.now) })
  id
}

export mutation reword(user: User, edit db: State, id: Text, title: Edit<Title>) -> Title {
  var item = access.own_open_item(db, user, id)
  item.title = title.over(item.title)
  db.items.put(id, item)
  item.title
}

// Finishes or drops an item.
export mutation end(user: User, edit db: State, now: Now, id: Text, outcome: Outcome) {
  var item = access.own_open_item(db, user, id)
  item.ending = Ending { outcome, date: db.today_for(user.id, now), at: now }
  db.items.put(id, item)
  waits.clear(edit db, id)
}

export mutation reopen(user: User, edit db: State, id: Text) {
  var item = access.own_item(db, user, id)
  item.ending = none
  db.items.put(id, item)
}
