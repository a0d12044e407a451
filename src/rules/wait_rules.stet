// The store's rules about waits, and what a waiter is told of an ending or a rewording.
import server/saved_state { Tx }
import ../state { State, Title, WaitKey }
import ./terms { are_open, owner_of }

pub fn check(before: State, after: State, edit tx: Tx) {
  own_waits = tx.keeps_rule(
    "only its owner can make an item wait, and only for a colleague's",
    only_own_waits(before, after, tx.user_id),
  )
  proved require own_waits

  waits_last = tx.keeps_rule(
    "a wait stays until it's taken off, or one of its items ends",
    waits_last(before, after, tx.user_id),
  )
  proved require waits_last

  told = tx.keeps_rule(
    "whoever was waiting is told that the item has ended",
    waiters_are_told(before, after, tx.user_id),
  )
  proved require told

  true_notices = tx.keeps_rule(
    "a notice is only left for someone who was waiting, as the item ends",
    notices_are_true(before, after),
  )
  proved require true_notices

  wordings = tx.keeps_rule(
    "only a waiter can give up the wording that they know",
    known_wordings_last(before, after, tx.user_id),
  )
  proved require wordings
}

fn only_own_waits(before: State, after: State, user_id: Str) -> Bool {
  after.waits.all_changes(before.waits, (key, old_wait, new_wait) => {
    new_wait is none
      or new_wait?.since == old_wait?.since
      or (owner_of(after, key.0) == user_id and owner_of(after, key.1) != user_id)
  })
}

fn waits_last(before: State, after: State, user_id: Str) -> Bool {
  after.waits.all_changes(before.waits, (key, _, new_wait) => {
    new_wait is not none or owner_of(after, key.0) == user_id or not are_open(after, key)
  })
}

// A wait that's cleared, and not just taken off, leaves a notice, unless the waiting item has ended
// too. Only its reader can remove a notice.
fn waiters_are_told(before: State, after: State, user_id: Str) -> Bool {
  leaves_notices = after.waits.all_changes(before.waits, (key, _, new_wait) => {
    new_wait is not none
      or (owner_of(after, key.0) == user_id and not has_just_ended(before, after, key.1))
      or not after.is_open(key.0)
      or after.notices.has(key)
  })

  leaves_notices and after.notices.all_changes(before.notices, (key, _, new_notice) => {
    new_notice is not none or owner_of(after, key.0) == user_id
  })
}

fn has_just_ended(before: State, after: State, id: Str) -> Bool {
  before.is_open(id) and not after.is_open(id)
}

fn notices_are_true(before: State, after: State) -> Bool {
  after.notices.all_changes(before.notices, (key, _, new_notice) => {
    new_notice is none or (before.waits.has(key) and has_just_ended(before, after, key.1))
  })
}

// The wording that a waiter knows outlasts a rewording, anyone else's change, and the item's end.
fn known_wordings_last(before: State, after: State, user_id: Str) -> Bool {
  are_saved = after.items.all_changes(before.items, (id, old_item, new_item) => {
    old_item is none
      or old_item?.title == new_item?.title
      or after.waits.all()
        .keys()
        .all(key => key.1 != id or after.waits.get(key)?.known_as is not none)
  })

  are_kept = after.waits.all_changes(before.waits, (key, _, new_wait) => {
    new_wait is none
      or owner_of(after, key.0) == user_id
      or new_wait?.known_as == known_wording(before, key)
  })

  are_passed_on = after.notices.all_changes(before.notices, (key, _, new_notice) => {
    new_notice is none or new_notice?.known_as == known_wording(before, key)
  })

  are_saved and are_kept and are_passed_on
}

fn known_wording(db: State, key: WaitKey) -> Title? {
  db.waits.get(key)?.known_as else db.items.get(key.1)?.title
}
