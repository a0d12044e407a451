// What the rules of several subjects ask about the rows.
import ../state { Item, State, WaitKey }

pub fn owner_of(db: State, item_id: Str) -> Text? { db.items.get(item_id)?.owner_id }

pub fn are_open(db: State, key: WaitKey) -> Bool { db.is_open(key.0) and db.is_open(key.1) }

pub fn has_changed_hands(old_item: Item?, new_item: Item?) -> Bool {
  old_item is some(was) and new_item is some(item) and item.owner_id != was.owner_id
}
