// The store's rules about how many open items and waits one person has.
import server/saved_state { Tx }
import ../state { State, max_open_items, max_waits }
import ./terms { has_changed_hands, owner_of }

pub fn check(before: State, after: State, edit tx: Tx) {
  // These two aren't invariants, since data that's already over a limit has to load.
  item_limit =
    tx.keeps_rule("no item is opened past its owner's limit", new_items_fit(before, after))
  proved require item_limit

  wait_limit =
    tx.keeps_rule("no wait is added past its waiter's limit", new_waits_fit(before, after))
  proved require wait_limit
}

fn new_items_fit(before: State, after: State) -> Bool {
  after.items.all_new_values(
    before.items,
    item => (item.ending is none, item.owner_id),
    ((is_open, owner_id)) => not is_open or after.count_open_items(owner_id) <= max_open_items,
  )
}

fn new_waits_fit(before: State, after: State) -> Bool {
  handed_over_fit = after.items.all_changes(before.items, (id, old_item, new_item) => {
    item = new_item else return true
    not has_changed_hands(old_item, new_item)
      or after.waits.count_under(id) == 0
      or after.count_waits(item.owner_id) <= max_waits
  })

  handed_over_fit and after.waits.all_changes(before.waits, (key, old_wait, _) => {
    old_wait is not none
      or (owner_of(after, key.0) is some(id) and after.count_waits(id) <= max_waits)
  })
}
