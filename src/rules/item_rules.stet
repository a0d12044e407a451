// The store's rules about items.
import server/saved_state { Tx }
import ../state { Item, State }

pub fn check(before: State, after: State, edit tx: Tx) {
  own_items = tx.keeps_rule(
    "only its owner can plan or change an item, though a leaver's can be dropped",
    only_own_items(before, after, tx.user_id),
  )
  proved require own_items

  finishing = tx.keeps_rule(
    "only its owner can finish an item",
    only_owners_finish(before, after, tx.user_id),
  )
  proved require finishing

  causes = tx.keeps_rule(
    "an ending is put down to its true cause",
    causes_are_true(before, after, tx.user_id),
  )
  proved require causes

  items_last =
    tx.keeps_rule("an item is never erased, and keeps its age", items_last(before, after))
  proved require items_last
}

fn only_own_items(before: State, after: State, user_id: Str) -> Bool {
  edits_are_own = after.items.all_changes(before.items, (_, old_item, new_item) => {
    was = old_item else return true
    was.owner_id == user_id
      or new_item == Item { ..was, owner_id: user_id }  // handover_rules.stet says when.
      or (after.people.get(was.owner_id)?.has_left == true and is_only_dropped(was, new_item))
  })

  edits_are_own
    and after.items.all_new_values(before.items, item => item.owner_id, id => id == user_id)
}

fn is_only_dropped(was: Item, item: Item?) -> Bool {
  was.ending is none and item?.ending?.outcome == :dropped and item?.title == was.title
}

fn only_owners_finish(before: State, after: State, user_id: Str) -> Bool {
  after.items.all_new_values(
    before.items,
    item => (item.ending?.outcome, item.owner_id),
    ((outcome, owner_id)) => outcome != :finished or owner_id == user_id,
  )
}

fn causes_are_true(before: State, after: State, user_id: Str) -> Bool {
  after.items.all_new_values(
    before.items,
    item => (item.ending?.is_by_disabling, item.owner_id),
    ((is_by_disabling, owner_id)) => match is_by_disabling {
      some(true) => after.people.get(owner_id)?.has_left == true
      some(false) => owner_id == user_id
      none => true
    },
  )
}

fn items_last(before: State, after: State) -> Bool {
  after.items.all_changes(before.items, (_, old_item, new_item) => {
    was = old_item else return true
    new_item is some(item) and item.planned_on == was.planned_on
  })
}
