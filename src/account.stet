// Signing in, and a user's own account.
import calls { Edit }
import text_search
import tzdata
import server/backend { Now, Password, Session, User }
import ./access
import ./calendar
import ./names
import ./offers
import ./state { database, State }

pub type UserName = state.UserName

pub fn name_of(db: State, user_id: Str) -> Text { db.people.get(user_id)?.name else "" }

pub data Me { name: UserName, zone: Text?, is_lead: Bool, is_admin: Bool }

export query me(user: User, db: State) -> Me {
  person = access.own_details(db, user)
  Me {
    name: person.name,
    zone: person.zone,
    is_lead: access.is_lead(user),
    is_admin: access.is_admin(user),
  }
}

export mutation rename(user: User, edit db: State, name: Edit<UserName>) -> UserName {
  var person = access.own_details(db, user)
  person.name = name.over(person.name)
  names.check_free_for(db, user.id, person.name)
  db.people.put(user.id, person)
  person.name
}

const max_zones_offered = 50

export query find_zones(_user: User, typed: Text) -> List<Text> {
  // What's typed may be megabytes long, so it's folded once, and not for each zone.
  wanted = text_search.fold(typed.trim().replace(" ", "_"))
  var found = tzdata.names().filter(name => text_search.fold(name).contains(wanted))
  found.truncate(max_zones_offered)
  found
}

export mutation set_zone(user: User, edit db: State, now: Now, zone: Text) {
  if not calendar.is_zone(zone) {
    fail calls.invalid("That time zone isn't known here. Choose one under Settings.")
  }

  var person = access.own_details(db, user)
  person.zone = zone
  offers.change_calendar(edit db, user.id, now, draft => draft.people.put(user.id, person))
}

export mutation sign_in(edit session: Session, email: Text, password: Password) by anyone {
  safe to repeat

  backend.sign_in(edit session, email, password, database)
}

export mutation change_password(
  edit session: Session,
  user: User,
  old_password: Password,
  new_password: Password,
) {
  backend.change_password(edit session, user, old_password, new_password, database, (_, _) => {})
}
