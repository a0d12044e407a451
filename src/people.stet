// What leads and admins do to other people's accounts. Each can change those of a lower rank, and
// admins can also demote or disable each other. Nobody can change their own, so an admin is always
// left.
//
// Nothing here sets a password or an address, since whoever can do that can sign in as anyone, and
// read what's private to them. People choose their own passwords, by a link that's mailed to them.
import calls
import server/backend { After, Staff, Tx }
import server/members
import /share/bidi
import ./access
import ./account { UserName }
import ./account_mail
import ./invitations { Invitation }
import ./items
import ./names
import ./offers
import ./role_changes
import ./roles { Role }
import ./state { database, Person, State, WaitKey }

// If the role went to whoever joined first, a stranger could take over a new server. If no admin
// can sign in, a new ADMIN_EMAIL adds another, who can then disable the old ones.
pub fn add_first_admin() {
  members.add_admin_from_env_with(
    "ADMIN_EMAIL",
    "ADMIN_PASSWORD",
    database,
    Role.admin.rank(),
    (draft, admin) => {
      name = names.for_new_admin(draft.state)
      standing = role_changes.next_promotion(edit draft.state)
      draft.state.people.insert(admin.id, Person { name, standing })
    },
  )
}

pub data Account {
  key id: Text,
  name: Text,
  email: Text,
  role: Role,
  lower_roles: List<Role>,
  is_invited: Bool,
  is_disabled: Bool,
  may_change: Bool,
}

export query list(staff: Staff) -> List<Account> {
  database.members().list().items.map(member => Account {
    id: member.id,
    name: account.name_of(database.state(), member.id),
    email: member.name,
    role: roles.with_rank(member.role),
    lower_roles: Role.all.filter(role => role.rank() < member.role),
    is_invited: member.invited,
    is_disabled: member.disabled,
    may_change: access.may_change_account(staff, member.id, member.role),
  })
}

// ## Invitations

// Adds a member, and mails them a link. Until they've used it, inviting them again sends a new one.
// Checking the mail settings needs a port, which a transaction can't use. So this returns `After`,
// and Invitation's `save` is the transaction.
export mutation invite(_: Staff, name: UserName, email: Text, role: Role) -> After<Invitation, ()> {
  account_mail.check_can_send()
  After(Invitation { name, email, role })
}

// `id` is that of someone who hasn't accepted their invitation.
export mutation withdraw(staff: Staff, edit db: State, edit tx: Tx, id: Text) {
  invitations.remove_invitees(staff, edit db, edit tx, [id])
}

// ## Roles

// `shown` is the role that the admin's screen had when they chose. The page asks first if `role` is
// below it.
export mutation set_role(
  staff: Staff,
  edit db: State,
  edit tx: Tx,
  id: Text,
  role: Role,
  shown: Role,
) {
  claim if succeeds { staff.role >= Role.admin.rank() }
  claim if succeeds {
    (old tx).members.get(id) is some(was) and roles.with_rank(was.role) == shown
  }

  access.check_may_give_roles(staff)
  person = db.people.get(id) else fail calls.not_found()
  rank = role_changes.rank_of(tx, id)
  held = roles.with_rank(rank)
  if held != shown {
    fail calls.invalid(
      "{bidi.isolate(person.name)} is now {held.with_article()}. Choose again if you still want to change that."
    )
  }

  if role.rank() < rank {
    role_changes.demote(staff, edit db, edit tx, id, role)
    invitations.withdraw_sent_by(staff, edit db, edit tx, id)
  } else {
    role_changes.grant(staff, edit db, edit tx, id, rank, role)
  }
}

// ## Disabling

// For someone who has left. They're signed out and can't sign in, their invitations are withdrawn,
// their open items are dropped, and any offer of those, or to them, ends.
export mutation set_disabled(
  staff: Staff,
  edit db: State,
  edit tx: Tx,
  id: Text,
  is_disabled: Bool,
) {
  claim if succeeds { db.has_teammate(id) != is_disabled }
  claim if not is_disabled {
    identical(db.items, old db.items) and identical(db.waits, old db.waits)
  }

  // Nobody else loses an item or a wait. The store's rules alone wouldn't protect the lead's own.
  claim every item_id: Text {
    if not (old db).is_owner(id, item_id) {
      identical(db.items.row(item_id), (old db.items).row(item_id))
    }
  }

  claim every key: WaitKey {
    if not ((old db).is_owner(id, key.0) or (old db).is_owner(id, key.1)) {
      db.waits.row(key) == (old db.waits).row(key)
    }
  }

  if is_disabled {
    members.disable(edit tx, id, members.as_staff(staff), database)
    invitations.withdraw_sent_by(staff, edit db, edit tx, id)
  } else {
    members.enable(edit tx, id, members.as_staff(staff), database)
  }

  if not db.people.update(id, person => { person.has_left = is_disabled }) {
    fail calls.not_found()
  }

  if is_disabled {
    offers.end_for_leaver(edit db.offers, db.items, id)
    items.drop_all_of(edit db, id, tx.now)
  }

  // The store's rules are too slow to prove of this change without these steps.
  prove every item_id: Text {
    if db.items.row(item_id) is some(item) and item.ending is none {
      identical(db.items.row(item_id), (old db.items).row(item_id))
        and (db.has_teammate(item.owner_id) or not (old db).has_teammate(item.owner_id))
    }
  }

  prove every key: WaitKey {
    if db.waits.row(key) is not none {
      (old db.waits).row(key) is not none
        and identical(db.items.row(key.0), (old db.items).row(key.0))
        and identical(db.items.row(key.1), (old db.items).row(key.1))
    }
  }

  prove if (old db).is_valid() { db.is_valid() }
}
