// Edits that suit any of the State's tables that has no index.
import server/store { SavedKey, Table }

pub fn remove_all<K: SavedKey, V: Copy + Owned>(edit rows: Table<K, V>, keys: [K]) {
  claim every key: K {
    if keys.has(key) {
      rows.row(key) is none
    } else {
      identical(rows.row(key), (old rows).row(key))
    }
  }

  for removed in keys { rows.remove(removed) }
}
