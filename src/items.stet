// What a member does with their own items.
import calls { Edit }
import server/backend { Now, Tx, User }
import ./access
import ./news
import ./state { Ending, Item, ItemTable, State, WaitKey, max_open_items }
import ./waits

pub type Title = state.Title
pub type Outcome = state.Outcome

pub fn check_has_room(db: State, owner_id: Str) {
  if db.count_open_items(owner_id) >= max_open_items {
    fail calls.invalid(
      "You can have at most {max_open_items} open items. Finish or drop some first."
    )
  }
}

// Returns the new item's id.
export mutation plan(user: User, edit db: State, edit tx: Tx, title: Title) -> Text {
  claim succeeds == ((old db).has_teammate(user.id) and (old db).open_total(user.id) < 100)
  claim if succeeds {
    (old db.items).row(result) is none
      and db.items.differs_only_at(old db.items, result)
      and db.items.row(result)
        == Item { owner_id: user.id, title, planned_on: db.today_for(user.id, tx.now) }
  }

  access.check_on_team(db, user)
  check_has_room(db, user.id)
  id = tx.new_id()
  db.items.insert(id, Item { owner_id: user.id, title, planned_on: db.today_for(user.id, tx.now) })
  id
}

export mutation reword(user: User, edit db: State, id: Text, title: Edit<Title>) -> Title {
  claim db.items.differs_only_at(old db.items, id)
  claim if succeeds {
    (old db.items).row(id) is some(was) and db.items.row(id) == Item { ..was, title: result }
  }

  // It saves what was typed.
  claim if succeeds {
    (old db.items).row(id) is some(was) and result == title.over(was.title)
  }

  claim every key: WaitKey { db.waits.row(key)?.since == (old db.waits).row(key)?.since }

  var item = access.own_open_item(db, user, id)
  news.keep_wording(edit db.waits, id, item.title)
  item.title = title.over(item.title)
  db.items.put(id, item)
  item.title
}

// Finishes or drops an item.
export mutation end(user: User, edit db: State, now: Now, id: Text, outcome: Outcome) {
  claim succeeds == ((old db).is_owner(user.id, id) and (old db).has_open_item(id))
  claim db.items.differs_only_at(old db.items, id)
  claim if succeeds {
    (old db.items).row(id) is some(was)
      and db.items.row(id)
        == Item { ..was, ending: Ending { outcome, date: db.today_for(user.id, now), at: now } }
  }

  // It clears every wait that the item is in, and no other.
  claim if succeeds {
    every key: WaitKey {
      db.waits.row(key) == if key.0 == id or key.1 == id { none } else { (old db.waits).row(key) }
    }
  }

  // Just those that were waiting for it get a notice.
  claim if succeeds {
    every key: WaitKey {
      (db.notices.row(key) is not none)
        == ((old db.notices).row(key) is not none
          or (key.1 == id and (old db.waits).row(key) is not none))
    }
  }

  var item = access.own_open_item(db, user, id)
  item.ending = Ending { outcome, date: db.today_for(user.id, now), at: now }
  db.items.put(id, item)
  waits.clear(edit db, [id])
  db.offers.remove(id)
}

export mutation reopen(user: User, edit db: State, id: Text) {
  spec has_room = (old db).has_open_item(id) or (old db).open_total(user.id) < 100
  claim succeeds == ((old db).is_owner(user.id, id) and (old db).has_teammate(user.id) and has_room)
  claim db.items.differs_only_at(old db.items, id) and identical(db.waits, old db.waits)
  claim if succeeds {
    (old db.items).row(id) is some(was) and db.items.row(id) == Item { ..was, ending: none }
  }

  access.check_on_team(db, user)
  var item = access.own_item(db, user, id)
  if item.ending is not none { check_has_room(db, user.id) }
  item.ending = none
  db.items.put(id, item)
}

// Nobody else may finish the items of someone who has left, so colleagues would wait forever.
pub fn drop_all_of(edit db: State, leaver_id: Str, now: Moment) {
  claim every id: Text { not (db.is_owner(leaver_id, id) and db.has_open_item(id)) }
  claim every key: WaitKey {
    if not ((old db).is_owner(leaver_id, key.0) or (old db).is_owner(leaver_id, key.1)) {
      db.waits.row(key) == (old db.waits).row(key)
    }
  }

  claim every id: Text {
    if db.has_open_item(id) { identical(db.items.row(id), (old db.items).row(id)) }
  }

  claim every key: WaitKey {
    identical(db.notices.row(key), (old db.notices).row(key))
      or ((old db.waits).row(key) is not none
        and (old db).has_open_item(key.1)
        and not db.has_open_item(key.1))
  }

  // No wait is left on an item that this ends.
  claim every key: WaitKey {
    if db.waits.row(key) is not none {
      identical(db.items.row(key.0), (old db.items).row(key.0))
        and identical(db.items.row(key.1), (old db.items).row(key.1))
    }
  }

  ids = db.items.all_with_key(it => it.open_for, leaver_id).keys()
  prove every id in ids { db.is_owner(leaver_id, id) }
  ending = Ending {
    outcome: :dropped,
    date: db.today_for(leaver_id, now),
    at: now,
    is_by_disabling: true,
  }

  set_endings(edit db.items, ids, ending)
  waits.clear(edit db, ids)
}

fn set_endings(edit items: ItemTable, ids: [Text], ending: Ending) {
  claim are_ended(items, old items, ids, ending)

  for done, id in ids {
    invariant are_ended(items, old items, ids[..done], ending)

    _ = items.update(id, item => { item.ending = ending })
  }
}

// Whether these items have been given the ending, and nothing else has changed.
spec fn are_ended(after: ItemTable, before: ItemTable, ids: [Text], ending: Ending) -> Bool {
  every id: Text {
    if ids.has(id) and before.row(id) is some(item) {
      identical(after.row(id), some(Item { ..item, ending }))
    } else {
      identical(after.row(id), before.row(id))
    }
  }
}
