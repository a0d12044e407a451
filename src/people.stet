// What leads and admins do to other people's accounts. Each can change those of a lower rank, and
// admins can also demote or disable each other. Nobody can change their own, so an admin is always
// left.
//
// Nothing here sets a password or an address, since whoever can do that can sign in as anyone, and
// read what's private to them. People choose their own passwords, by a link that's mailed to them.
import calls
import server/backend { After, Staff, Tx }
import server/members
import server/password_reset
import /share/bidi
import ./account
import ./account { UserName }
import ./account_mail
import ./items
import ./names
import ./offers
import ./roles
import ./roles { Role }
import ./state { database, Person, Standing, State, WaitKey }
import ./tables

// If the role went to whoever joined first, a stranger could take over a new server. If no admin
// can sign in, a new ADMIN_EMAIL adds another, who can then disable the old ones.
pub fn add_first_admin() {
  members.add_admin_from_env_with(
    "ADMIN_EMAIL",
    "ADMIN_PASSWORD",
    database,
    Role.admin.rank(),
    (draft, admin) => {
      name = names.for_new_admin(draft.state)
      standing = next_promotion(edit draft.state)
      draft.state.people.insert(admin.id, Person { name, standing })
    },
  )
}

fn next_promotion(edit db: State) -> Standing {
  db.promotions += 1
  :promoted(db.promotions)
}

// A demotion needs `shown`, the role that the admin saw when the page asked them. A move between
// lead and admin leaves their standing as it was.
fn save_with_role(
  staff: Staff,
  edit db: State,
  edit tx: Tx,
  id: Str,
  take person: Person,
  role: Role,
  shown: Role? = none,
) {
  proved require if tx.members.get(id) is some(was) and role.rank() < was.role {
    shown == roles.with_rank(was.role)
  }

  old_rank = tx.members.get(id)?.role else fail calls.not_found()
  members.set_role(edit tx, id, role.rank(), members.as_staff(staff), database)
  if role is :member {
    person.standing = :member
  } else if old_rank < Role.lead.rank() {
    person.standing = next_promotion(edit db)
  }

  db.people.put(id, person)
}

pub data Account {
  key id: Text,
  name: Text,
  email: Text,
  role: Role,
  lower_roles: List<Role>,
  is_invited: Bool,
  is_disabled: Bool,
  may_change: Bool,
}

export query list(staff: Staff) -> List<Account> {
  database.members().list().items.map(member => Account {
    id: member.id,
    name: account.name_of(database.state(), member.id),
    email: member.name,
    role: roles.with_rank(member.role),
    lower_roles: Role.all.filter(role => role.rank() < member.role),
    is_invited: member.invited,
    is_disabled: member.disabled,
    may_change: member.role < staff.role
      or (member.role == staff.role and staff.role >= Role.admin.rank() and member.id != staff.id),
  })
}

// Adds a member, and mails them a link. Until they've used it, inviting them again sends a new one.
// Checking the mail settings needs a port, which a transaction can't use. So this returns `After`,
// and Invitation's `save` is the transaction.
export mutation invite(_: Staff, name: UserName, email: Text, role: Role) -> After<Invitation, ()> {
  account_mail.check_can_send()
  After(Invitation { name, email, role })
}

data Invitation { name: UserName, email: Text, role: Role }

Invitation is backend.Change {
  fn save(self, staff: Staff, edit db: State, edit tx: Tx) {
    if @role is not :member { roles.check_at_least(staff.role, :admin) }
    member = password_reset.invite(edit tx, @email, members.as_staff(staff), database)
    if tx.members.get(member.id) is some(was) and @role.rank() < was.role {
      (name, held) = (bidi.isolate(account.name_of(db, member.id)), roles.with_rank(was.role))
      fail calls.invalid(
        "{name} is already invited as {held.with_article()}. Choose that role to send it again, or change it in the list."
      )
    }

    names.check_free_for(db, member.id, @name)
    saved = db.people.get(member.id)
    standing = saved?.standing else :member
    person = Person { name: @name, zone: saved?.zone, standing, invited_by: staff.id }
    save_with_role(staff, edit db, edit tx, member.id, person, @role)

    // The store's rule on names is too slow to prove of this change without these steps.
    prove db.people.differs_only_at(old db.people, member.id)
      and db.people.row(member.id)?.name == @name
    prove ((old db.people).row(member.id) is some(was)
        and names.key_of(was.name) == names.key_of(@name))
      or db.people.entries()
        .all(((id, other)) => id == member.id or names.key_of(other.name) != names.key_of(@name))
  }
}

// Removes someone who hasn't accepted, which ends their link and frees their name and address.
export mutation withdraw(staff: Staff, edit db: State, edit tx: Tx, id: Text) {
  withdraw_all(staff, edit db, edit tx, [id])
}

// Someone who loses their rights could otherwise get back in, by an invitation to a second address.
fn withdraw_all_from(staff: Staff, edit db: State, edit tx: Tx, sender_id: Str) {
  ids = db.people.all().keys().filter(id => {
    db.people.get(id)?.invited_by == sender_id and tx.members.get(id)?.invited == true
  })

  withdraw_all(staff, edit db, edit tx, ids)
}

fn withdraw_all(staff: Staff, edit db: State, edit tx: Tx, ids: [Text]) {
  claim every item_id: Text {
    if db.items.row(item_id) is some(item) and item.ending is none {
      identical(db.people.row(item.owner_id), (old db.people).row(item.owner_id))
    }
  }

  for id in ids {
    members.withdraw_invitation(edit tx, id, members.as_staff(staff), database)
  }

  if ids.any(id => db.owns_open_items(id)) { panic("someone who has never signed in has no items") }
  tables.remove_all(edit db.people, ids)
}

// `shown` is the role that the admin's screen had when they chose. The page asks first if `role` is
// below it.
export mutation set_role(
  staff: Staff,
  edit db: State,
  edit tx: Tx,
  id: Text,
  role: Role,
  shown: Role,
) {
  claim if succeeds { staff.role >= Role.admin.rank() }
  claim if succeeds {
    (old tx).members.get(id) is some(was) and roles.with_rank(was.role) == shown
  }

  roles.check_at_least(staff.role, :admin)
  person = db.people.get(id) else fail calls.not_found()
  held = roles.with_rank(tx.members.get(id)?.role else fail calls.not_found())
  if held != shown {
    fail calls.invalid(
      "{bidi.isolate(person.name)} is now {held.with_article()}. Choose again if you still want to change that."
    )
  }

  save_with_role(staff, edit db, edit tx, id, person, role, shown: shown)
  if role.rank() < held.rank() { withdraw_all_from(staff, edit db, edit tx, id) }
}

// For someone who has left. They're signed out and can't sign in, their invitations are withdrawn,
// their open items are dropped, and any offer of those, or to them, ends.
export mutation set_disabled(
  staff: Staff,
  edit db: State,
  edit tx: Tx,
  id: Text,
  is_disabled: Bool,
) {
  claim if succeeds { db.has_teammate(id) != is_disabled }
  claim if not is_disabled {
    identical(db.items, old db.items) and identical(db.waits, old db.waits)
  }

  // Nobody else loses an item or a wait. The store's rules alone wouldn't protect the lead's own.
  claim every item_id: Text {
    if not (old db).is_owner(id, item_id) {
      identical(db.items.row(item_id), (old db.items).row(item_id))
    }
  }

  claim every key: WaitKey {
    if not ((old db).is_owner(id, key.0) or (old db).is_owner(id, key.1)) {
      db.waits.row(key) == (old db.waits).row(key)
    }
  }

  if is_disabled {
    members.disable(edit tx, id, members.as_staff(staff), database)
    withdraw_all_from(staff, edit db, edit tx, id)
  } else {
    members.enable(edit tx, id, members.as_staff(staff), database)
  }

  if not db.people.update(id, person => { person.has_left = is_disabled }) {
    fail calls.not_found()
  }

  if is_disabled {
    offers.end_for_leaver(edit db.offers, db.items, id)
    items.drop_all_of(edit db, id, tx.now)
  }

  // The store's rules are too slow to prove of this change without these steps.
  prove every item_id: Text {
    if db.items.row(item_id) is some(item) and item.ending is none {
      identical(db.items.row(item_id), (old db.items).row(item_id))
        and (db.has_teammate(item.owner_id) or not (old db).has_teammate(item.owner_id))
    }
  }

  prove every key: WaitKey {
    if db.waits.row(key) is not none {
      (old db.waits).row(key) is not none
        and identical(db.items.row(key.0), (old db.items).row(key.0))
        and identical(db.items.row(key.1), (old db.items).row(key.1))
    }
  }

  prove if (old db).is_valid() { db.is_valid() }
}
