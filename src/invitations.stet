// Saving an invitation, and taking it back.
import calls
import server/backend { Staff, Tx }
import server/members
import server/password_reset
import /share/bidi
import ./access
import ./account
import ./names
import ./role_changes
import ./roles { Role }
import ./state { database, Person, State, UserName }
import ./tables

pub data Invitation { name: UserName, email: Text, role: Role }

pub Invitation is backend.Change {
  fn save(self, staff: Staff, edit db: State, edit tx: Tx) {
    access.check_may_invite_as(staff, @role)
    member = password_reset.invite(edit tx, @email, members.as_staff(staff), database)
    rank = role_changes.rank_of(tx, member.id)
    if @role.rank() < rank {
      (name, held) = (bidi.isolate(account.name_of(db, member.id)), roles.with_rank(rank))
      fail calls.invalid(
        "{name} is already invited as {held.with_article()}. Choose that role to send it again, or change it in the list."
      )
    }

    names.check_free_for(db, member.id, @name)
    saved = db.people.get(member.id)
    standing = saved?.standing else :member
    person = Person { name: @name, zone: saved?.zone, standing, invited_by: staff.id }
    db.people.put(member.id, person)
    role_changes.grant(staff, edit db, edit tx, member.id, rank, @role)

    // The store's rule on names is too slow to prove of this change without these steps.
    prove db.people.differs_only_at(old db.people, member.id)
      and db.people.row(member.id)?.name == @name
    prove ((old db.people).row(member.id) is some(was)
        and names.key_of(was.name) == names.key_of(@name))
      or db.people.entries()
        .all(((id, other)) => id == member.id or names.key_of(other.name) != names.key_of(@name))
  }
}

// Someone who loses their rights could otherwise get back in, by an invitation to a second address.
pub fn withdraw_sent_by(staff: Staff, edit db: State, edit tx: Tx, sender_id: Str) {
  ids = db.people.all().keys().filter(id => {
    db.people.get(id)?.invited_by == sender_id and tx.members.get(id)?.invited == true
  })

  remove_invitees(staff, edit db, edit tx, ids)
}

// Removes people who haven't accepted, which ends their links and frees their names and addresses.
pub fn remove_invitees(staff: Staff, edit db: State, edit tx: Tx, ids: [Text]) {
  claim every item_id: Text {
    if db.items.row(item_id) is some(item) and item.ending is none {
      identical(db.people.row(item.owner_id), (old db.people).row(item.owner_id))
    }
  }

  for id in ids {
    members.withdraw_invitation(edit tx, id, members.as_staff(staff), database)
  }

  if ids.any(id => db.owns_open_items(id)) { panic("someone who has never signed in has no items") }
  tables.remove_all(edit db.people, ids)
}
