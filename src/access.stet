// Who may see and do what. Queries and mutations get their rows from these functions, and don't
// test the user themselves.
import calls
import server/backend { User }
import ./roles { Role }
import ./state { Item, Person, State }

// An admin can do all that a lead can.
pub fn is_lead(user: User) -> Bool { user.role >= Role.lead.rank() }
pub fn is_admin(user: User) -> Bool { user.role >= Role.admin.rank() }

pub fn own_details(db: State, user: User) -> Person {
  db.people.get(user.id) else fail calls.not_found("Your account has been removed.")
}

pub fn own_items(db: State, user: User) -> List<(Text, Item)> {
  db.items.all().to_list().filter(((_, item)) => item.owner_id == user.id)
}
