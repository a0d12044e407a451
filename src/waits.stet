// Saying what an item is waiting for, and dismissing the news of it.
import calls
import text_search
import server/backend { Now, User }
import /share/bidi
import ./access
import ./account
import ./board { Card }
import ./news
import ./state { State, Title, Wait, max_waits }
import ./tables

// The items that the user's could wait for, by their owner's name.
export query choices(user: User, db: State, now: Now) -> List<Card> {
  cards = access.team_board(db, user, now).cards.values()
  cards.filter(card => card.owner_id != user.id).sorted_by(card => text_search.fold(card.owner))
}

// Changes are saved one at a time. So if the needed item is being finished at the same moment,
// either this comes first and the wait is cleared with the rest, or it comes second and is refused.
export mutation add(user: User, edit db: State, now: Now, id: Text, needed_id: Text) {
  spec are_open = (old db).has_open_item(id) and (old db).has_open_item(needed_id)
  spec has_room =
    (old db.waits).row((id, needed_id)) is not none or (old db).wait_total(user.id) < 200
  claim succeeds
    == (are_open
      and has_room
      and (old db).is_owner(user.id, id)
      and not (old db).is_owner(user.id, needed_id))
  claim db.waits.differs_only_at(old db.waits, (id, needed_id))
    and identical(db.items, old db.items)

  // A wait that's added again keeps its date, and any rewording.
  claim if succeeds {
    db.waits.row((id, needed_id)) == ((old db.waits).row((id, needed_id)) else Wait { since: now })
  }

  _ = access.own_open_item(db, user, id)
  needed = access.colleagues_item(db, user, needed_id)
  if needed.ending is some(ending) {
    owner = bidi.isolate(account.name_of(db, needed.owner_id))
    title = bidi.isolate(needed.title)
    what_happened: Text = if ending.is_by_disabling {
      "“{title}” was dropped because {owner}'s account was disabled"
    } else {
      "{owner} has already {ending.outcome.name} “{title}”"
    }

    fail calls.invalid("{what_happened}, so there's nothing to wait for.")
  }

  if not db.waits.has((id, needed_id)) {
    if db.count_waits(user.id) >= max_waits {
      fail calls.invalid(
        "Your items can have at most {max_waits} waits in all. Take some off first."
      )
    }

    db.waits.insert((id, needed_id), Wait { since: now })
  }

  db.notices.remove((id, needed_id))
}

// Refuses to let someone take over an item whose own waits would put them past the limit.
pub fn check_has_room_for_item(db: State, person_id: Str, id: Str) {
  if db.waits.count_under(id) == 0 { return }
  with_it = db.waits.all()
    .to_list()
    .count(((key, _)) => key.0 == id or db.items.get(key.0)?.owner_id == person_id)
  if with_it > max_waits {
    fail calls.invalid(
      "Your items can have at most {max_waits} waits in all, and this one's would pass that. Take some off first."
    )
  }
}

export mutation remove(user: User, edit db: State, id: Text, needed_id: Text) {
  claim succeeds == (old db).is_owner(user.id, id)
  claim db.waits.differs_only_at(old db.waits, (id, needed_id))
    and identical(db.items, old db.items)
  claim if succeeds { db.waits.row((id, needed_id)) is none }

  _ = access.own_item(db, user, id)
  db.waits.remove((id, needed_id))
}

export mutation dismiss_notice(user: User, edit db: State, id: Text, needed_id: Text) {
  claim succeeds == (old db).is_owner(user.id, id)
  claim db.notices.differs_only_at(old db.notices, (id, needed_id))
  claim if succeeds { db.notices.row((id, needed_id)) is none }

  _ = access.own_item(db, user, id)
  db.notices.remove((id, needed_id))
}

// `shown` is the new wording as their screen had it, so a later rewording is still shown. If the
// wait has gone, this does nothing.
export mutation dismiss_rewording(
  user: User,
  edit db: State,
  id: Text,
  needed_id: Text,
  shown: Title,
) {
  claim succeeds == (old db).is_owner(user.id, id)
  claim db.waits.differs_only_at(old db.waits, (id, needed_id))
    and identical(db.notices, old db.notices)
  claim if succeeds and (old db.waits).row((id, needed_id)) is some(was) {
    db.waits.row((id, needed_id)) == Wait { ..was, known_as: shown }
  }

  _ = access.own_item(db, user, id)
  _ = db.waits.update((id, needed_id), wait => { wait.known_as = shown })
}

// `number` says which of the item's handovers their screen showed.
export mutation dismiss_handover(
  user: User,
  edit db: State,
  id: Text,
  needed_id: Text,
  number: Int,
) {
  claim succeeds == (old db).is_owner(user.id, id)
  claim db.handover_notices.differs_only_at(old db.handover_notices, (id, needed_id, number))
    and identical(db.waits, old db.waits)
  claim if succeeds { db.handover_notices.row((id, needed_id, number)) is none }

  _ = access.own_item(db, user, id)
  db.handover_notices.remove((id, needed_id, number))
}

// Removes every wait on items that have just ended, and every wait of their own.
pub fn clear(edit db: State, ids: [Text]) {
  keys = db.waits.all().keys()
  news.tell_of_endings(edit db.notices, db.waits, db.items, keys.filter(key => ids.has(key.1)))
  tables.remove_all(edit db.waits, keys.filter(key => ids.has(key.0) or ids.has(key.1)))
}
