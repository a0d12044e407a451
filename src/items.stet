// What a member does with their own items.
import calls { Edit }
import server/backend { Now, Tx, User }
import ./access
import ./state { Ending, Item, ItemTable, State }
import ./waits

pub type Title = state.Title
pub type Outcome = state.Outcome

// Returns the new item's id.
export mutation plan(user: User, edit db: State, edit tx: Tx, title: Title) -> Text {
  access.check_on_team(db, user)
  id = tx.new_id()
  db.items.insert(id, Item { owner_id: user.id, title, planned_on: db.today_for(user.id, tx.now) })
  id
}

export mutation reword(user: User, edit db: State, id: Text, title: Edit<Title>) -> Title {
  var item = access.own_open_item(db, user, id)
  item.title = title.over(item.title)
  db.items.put(id, item)
  item.title
}

// Finishes or drops an item.
export mutation end(user: User, edit db: State, now: Now, id: Text, outcome: Outcome) {
  var item = access.own_open_item(db, user, id)
  item.ending = Ending { outcome, date: db.today_for(user.id, now), at: now }
  db.items.put(id, item)
  waits.clear(edit db, [id])
}

export mutation reopen(user: User, edit db: State, id: Text) {
  access.check_on_team(db, user)
  var item = access.own_item(db, user, id)
  item.ending = none
  db.items.put(id, item)
}

// Nobody else may finish the items of someone who has left, so colleagues would wait forever.
pub fn drop_all_of(edit db: State, leaver_id: Str, now: Moment) {
  ids = db.items.all_with_key(it => it.open_for, leaver_id).keys()
  ending = Ending { outcome: :dropped, date: db.today_for(leaver_id, now), at: now }
  end_all(edit db.items, ids, ending)
  waits.clear(edit db, ids)
}

fn end_all(edit items: ItemTable, ids: [Text], ending: Ending) {
  claim are_ended(items, old items, ids, ending)

  for done, id in ids {
    invariant are_ended(items, old items, ids[..done], ending)

    _ = items.update(id, item => { item.ending = ending })
  }
}

// Whether these items have been given the ending, and nothing else has changed.
spec fn are_ended(after: ItemTable, before: ItemTable, ids: [Text], ending: Ending) -> Bool {
  every id: Text {
    if ids.has(id) and before.row(id) is some(item) {
      identical(after.row(id), some(Item { ..item, ending }))
    } else {
      identical(after.row(id), before.row(id))
    }
  }
}
