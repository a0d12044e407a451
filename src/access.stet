// Who may see and do what. Queries and mutations get their rows from these functions, and don't
// test the user themselves.
import server/backend { User }
import ./state { Item, State }

pub fn own_items(db: State, user: User) -> List<(Text, Item)> {
  db.items.all().to_list().filter(((_, item)) => item.owner_id == user.id)
}
