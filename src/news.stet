// What a waiter is told about an item that they need. Each kind of news is saved as it happens,
// and sent to Today until one of the exports in waits.stet dismisses it:
// - An EndingNews comes from a Notice.
// - A RewordingNews comes from the wording that a Wait knows.
// - A HandoverNews comes from a HandoverNotice.
import server/backend { User }
import ./access
import ./account
import ./listing { OpenItem }
import ./state {
  HandoverNotice, HandoverNoticeKey, HandoverNoticeTable, ItemTable, Notice, NoticeTable, State,
  Title, Wait, WaitKey, WaitTable,
}

// ## Endings

pub type Ending = state.Ending

// Says what has become of an item that the member's `item_id` was waiting for. It has no ending if
// it has since been reopened. `was` is the wording that they knew, if that isn't `title`.
pub data EndingNews {
  item_id: Text,
  key needed_id: Text,
  title: Text,
  was: Title?,
  owner: Text,
  is_own: Bool,
  has_changed_hands: Bool,
  ending: Ending?,
}

// Leaves a notice for each of these waits, whose needed items have just ended.
pub fn tell_of_endings(
  edit notices: NoticeTable,
  waits: WaitTable,
  items: ItemTable,
  keys: [WaitKey],
) {
  claim every key: WaitKey {
    notices.row(key)
      == if keys.has(key) { some(notice_for(waits, items, key)) } else { (old notices).row(key) }
  }

  for told in keys { notices.put(told, notice_for(waits, items, told)) }
}

fn notice_for(waits: WaitTable, items: ItemTable, key: WaitKey) -> Notice {
  Notice { known_as: waits.get(key)?.known_as else items.get(key.1)?.title }
}

// Whether each notice on the item is there, with what has become of the item that it needed.
pub spec fn has_endings_of(all_news: [EndingNews], db: State, item_id: Str) -> Bool {
  every needed_id: Text {
    if db.notices.row((item_id, needed_id)) is not none
        and db.items.row(needed_id) is some(needed) {
      all_news.any(
        news => news.item_id == item_id
          and news.needed_id == needed_id
          and news.ending == needed.ending
      )
    }
  }
}

// Whether it comes from a notice, and names the right item, with what has become of it.
pub spec fn EndingNews.is_true(self, db: State) -> Bool {
  db.notices.row((@item_id, @needed_id)) is some(notice)
    and db.items.row(@needed_id) is some(needed)
    and @title == needed.title
    and @was == (if notice.known_as == needed.title { none } else { notice.known_as })
    and @ending == needed.ending
}

pub fn endings(db: State, user: User, items: [OpenItem]) -> List<EndingNews> {
  claim succeeds == every item in items { db.is_owner(user.id, item.card.id) }
  claim if succeeds {
    every item in items { has_endings_of(result, db, item.card.id) }
  }

  claim if succeeds { result.all(news => news.is_true(db)) }

  items.flat_map(item => endings_for(db, user, item.card.id))
}

fn endings_for(db: State, user: User, item_id: Str) -> List<EndingNews> {
  claim succeeds == db.is_owner(user.id, item_id)
  claim if succeeds { has_endings_of(result, db, item_id) }
  claim if succeeds { result.all(news => news.is_true(db)) }

  access.noticed_items(db, user, item_id).map(((needed_id, needed)) => EndingNews {
    item_id,
    needed_id,
    title: needed.title,
    was: unless_same(db.notices.get((item_id, needed_id))?.known_as, needed.title),
    owner: account.name_of(db, needed.owner_id),
    is_own: needed.owner_id == user.id,
    has_changed_hands: db.handovers.has((needed_id, 0)),
    ending: needed.ending,
  })
}

fn unless_same(known: Title?, present: Title) -> Title? {
  if known == present { none } else { known }
}

// ## Rewordings

// Says how an item that the member's `item_id` is waiting for used to be worded.
pub data RewordingNews { item_id: Text, key needed_id: Text, was: Title }

// Saves an item's wording in each wait on it that has none, before that's reworded.
pub fn keep_wording(edit waits: WaitTable, needed_id: Str, title: Title) {
  claim every key: WaitKey {
    waits.row(key)
      == if key.1 == needed_id {
        with_wording((old waits).row(key), title)
      } else {
        (old waits).row(key)
      }
  }

  keys = waits.all().keys().filter(key => key.1 == needed_id)
  for done, kept in keys {
    invariant every key: WaitKey {
      waits.row(key)
        == if keys[..done].has(key) {
          with_wording((old waits).row(key), title)
        } else {
          (old waits).row(key)
        }
    }

    _ = waits.update(kept, wait => {
      if wait.known_as is none { wait.known_as = title }
    })
  }
}

spec fn with_wording(saved: Wait?, title: Title) -> Wait? {
  wait = try saved
  Wait { ..wait, known_as: wait.known_as else title }
}

// Whether each of the item's waits is there, if its waiter knows another wording than is shown.
pub spec fn has_rewordings_of(all_news: [RewordingNews], db: State, item: OpenItem) -> Bool {
  every needed in item.needs {
    if db.waits.row((item.card.id, needed.id))?.known_as is some(was) and was != needed.title {
      all_news.has(RewordingNews { item_id: item.card.id, needed_id: needed.id, was })
    }
  }
}

// Whether it's the wording that's saved with one of these items' waits, and not the one shown.
pub spec fn RewordingNews.is_true(self, db: State, items: [OpenItem]) -> Bool {
  db.waits.row((@item_id, @needed_id))?.known_as == @was and any item in items {
    item.card.id == @item_id
      and item.needs.any(needed => needed.id == @needed_id and needed.title != @was)
  }
}

pub fn rewordings(db: State, user: User, items: [OpenItem]) -> List<RewordingNews> {
  claim every item in items {
    if item.card.owner_id == user.id { has_rewordings_of(result, db, item) }
  }

  claim every rewording in result { rewording.is_true(db, items) }

  items.flat_map(item => rewordings_for(db, user, item))
}

fn rewordings_for(db: State, user: User, item: OpenItem) -> List<RewordingNews> {
  claim if item.card.owner_id == user.id { has_rewordings_of(result, db, item) }
  claim every rewording in result { rewording.is_true(db, [item]) }

  item.needs.filter_map(needed => {
    was = try unless_same(access.known_wording(db, user, item.card, needed.id), needed.title)
    some(RewordingNews { item_id: item.card.id, needed_id: needed.id, was })
  })
}

// ## Handovers

// Says that an item changed hands while the member's `item_id` was waiting for it.
pub data HandoverNews {
  item_id: Text,
  needed_id: Text,
  number: Int,
  title: Text,
  from: Text,
  to: Text,
  at: Moment,
}

// Leaves a notice on each item that waits for this one, apart from its new owner's.
pub fn tell_of_handover(edit db: State, needed_id: Str, number: Int, new_owner_id: Str) {
  claim identical(db, State { ..old db, handover_notices: db.handover_notices })
  claim every key: HandoverNoticeKey {
    if key.1 == needed_id
        and key.2 == number
        and db.waits.row((key.0, key.1)) is not none
        and not db.is_owner(new_owner_id, key.0) {
      db.handover_notices.row(key) is not none
    } else {
      identical(db.handover_notices.row(key), (old db.handover_notices).row(key))
    }
  }

  keys = db.waits.all()
    .keys()
    .filter(key => key.1 == needed_id and db.items.get(key.0)?.owner_id != new_owner_id)
  leave_handover_notices(edit db.handover_notices, keys, number)
}

fn leave_handover_notices(edit notices: HandoverNoticeTable, keys: [WaitKey], number: Int) {
  claim every key: HandoverNoticeKey {
    if key.2 == number and keys.has((key.0, key.1)) {
      notices.row(key) is not none
    } else {
      identical(notices.row(key), (old notices).row(key))
    }
  }

  for told in keys { notices.put((told.0, told.1, number), HandoverNotice {}) }
}

pub fn handovers(db: State, user: User, items: [OpenItem]) -> List<HandoverNews> {
  items.flat_map(item => {
    access.noticed_handovers(db, user, item.card)
      .map((((needed_id, number), handover)) => HandoverNews {
        item_id: item.card.id,
        needed_id,
        number,
        title: db.title_of(needed_id),
        from: account.name_of(db, handover.from_id),
        to: account.name_of(db, handover.to_id),
        at: handover.at,
      })
  })
}
