// What a member does with their own items.
import server/backend { Tx, User }
import ./state { Item, State }

pub type Title = state.Title

// Returns the new item's id.
export mutation plan(user: User, edit db: State, edit tx: Tx, title: Title) -> Text {
  id = tx.new_id()
  db.items.insert(id, Item { owner_id: user.id, title, planned_on: db.today_for(user.id, tx.now) })
  id
}
