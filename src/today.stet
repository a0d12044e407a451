// What a member sees of their own day.
import server/backend { User }
import ./access
import ./state { State, Title }

pub data OpenItem { key id: Text, title: Title }
pub data MyDay { open: List<OpenItem> }

export query mine(user: User, db: State) -> MyDay {
  MyDay { open: access.own_items(db, user).map(((id, item)) => OpenItem { id, title: item.title }) }
}
