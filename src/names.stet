// Members can't see addresses, so a name is all that tells two people apart.
import calls
import unicode
import ./state { State, UserName }

// Names are the same if they differ only in case, in spaces at the ends, or in repeated spaces.
pub fn key_of(name: Str) -> Text { unicode.name_key(unicode.words(name).join(" ")) }

// Invited and disabled accounts count too.
fn is_in_use(db: State, name: Str) -> Bool {
  claim result == any id: Text {
    db.people.row(id) is some(person) and key_of(person.name) == key_of(name)
  }

  key = key_of(name)
  db.people.all().to_list().any(((_, person)) => key_of(person.name) == key)
}

// Anyone may keep their name or respell it, even one that they share from before this was checked.
pub fn check_free_for(db: State, person_id: Str, name: Str) {
  claim if succeeds {
    (db.people.row(person_id) is some(own) and key_of(own.name) == key_of(name)) or every id: Text {
      if db.people.row(id) is some(other) { key_of(other.name) != key_of(name) }
    }
  }

  is_own = db.people.get(person_id) is some(person) and key_of(person.name) == key_of(name)
  if not is_own and is_in_use(db, name) {
    fail calls.invalid("Someone else already has that name.", field: "name")
  }
}

// Returns "Admin", or else the first of "Admin 2", "Admin 3" and so on that's free.
pub fn for_new_admin(db: State) -> UserName {
  claim not is_in_use(db, result)

  var name: UserName = "Admin", number = 1
  while is_in_use(db, name) {
    number += 1
    name = UserName.of("Admin {number}") else panic("a number has at most 19 digits")
  }

  name
}
