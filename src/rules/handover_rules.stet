// The store's rules about an item's changing hands.
import server/saved_state { Tx }
import ../state { HandoverKey, State }
import ./terms { has_changed_hands, owner_of }

pub fn check(before: State, after: State, edit tx: Tx) {
  accepted = tx.keeps_rule(
    "an item only changes hands when a colleague accepts its offer",
    handovers_are_accepted(before, after, tx.user_id, tx.now),
  )
  proved require accepted

  recorded = tx.keeps_rule(
    "each handover is recorded, for good",
    handovers_are_recorded(before, after, tx.now),
  )
  proved require recorded

  announced = tx.keeps_rule(
    "whoever else waits for an item is told that it has changed hands",
    handovers_are_announced(before, after, tx.user_id),
  )
  proved require announced
}

// That uses the offer up, and changes no wait and no notice.
fn handovers_are_accepted(before: State, after: State, user_id: Str, now: Moment) -> Bool {
  after.items.all_changes(before.items, (id, old_item, new_item) => {
    if not has_changed_hands(old_item, new_item) { return true }
    before.is_open(id)
      and after.is_open(id)
      and before.standing_offer(id, now)?.to_id == user_id
      and new_item?.owner_id == user_id
      and not after.offers.has(id)
      and after.waits.all_changes(before.waits, (_, _, _) => false)
      and after.notices.all_changes(before.notices, (_, _, _) => false)
  })
}

fn handovers_are_recorded(before: State, after: State, now: Moment) -> Bool {
  are_recorded = after.items.all_changes(before.items, (id, old_item, new_item) => {
    key: HandoverKey = (id, before.handovers.count_under(id))
    not has_changed_hands(old_item, new_item)
      or (after.handovers.has(key) and not before.handovers.has(key))
  })

  are_recorded and after.handovers.all_changes(before.handovers, (key, old_row, new_row) => {
    handover = new_row else return false
    old_row is none
      and handover.from_id != handover.to_id
      and handover.from_id == owner_of(before, key.0)
      and handover.to_id == owner_of(after, key.0)
      and handover.from_date == before.today_for(handover.from_id, now)
      and handover.to_date == before.today_for(handover.to_id, now)
  })
}

// Nobody is told of a handover that they weren't waiting through, and only its reader can remove
// the notice.
fn handovers_are_announced(before: State, after: State, user_id: Str) -> Bool {
  all_are_told = after.items.all_changes(before.items, (id, old_item, new_item) => {
    number = before.handovers.count_under(id)
    not has_changed_hands(old_item, new_item) or after.waits.all().keys().all(key => {
      key.1 != id
        or owner_of(after, key.0) == new_item?.owner_id
        or after.handover_notices.has((key.0, id, number))
    })
  })

  all_are_told
    and after.handover_notices.all_changes(before.handover_notices, (key, _, new_notice) => {
      if new_notice is none { return owner_of(after, key.0) == user_id }
      before.waits.has((key.0, key.1))
        and after.handovers.has((key.1, key.2))
        and not before.handovers.has((key.1, key.2))
    })
}
