// The store's rules about names, accounts and roles.
import server/members { Members }
import server/saved_state { Tx }
import ../names
import ../roles { Role }
import ../state { State }

pub fn check(before: State, after: State, edit tx: Tx) {
  own_details = tx.keeps_rule(
    "only a lead can change someone else's details",
    only_own_details(before, after, tx.user_id) or tx.role >= Role.lead.rank(),
  )
  proved require own_details

  free_names =
    tx.keeps_rule("nobody is given a name that's in use", new_names_are_free(before, after))
  proved require free_names

  // These three are only checked, since a proof can't follow the library's edits to an account.
  tx.guard_rule(
    "someone is marked as having left just if their account is disabled",
    leavers_are_disabled(after, tx.members),
  )

  // A lead could otherwise let anyone read the notes for the lead.
  tx.guard_rule(
    "only an admin can make someone a lead or an admin",
    tx.role >= Role.admin.rank()
      or tx.members.new_roles().all(given => given.role == Role.member.rank()),
  )

  tx.guard_rule("someone's standing follows their role", standings_follow_roles(after, tx.members))

  promotions = tx.keeps_rule("a promotion is never backdated", promotions_are_new(before, after))
  proved require promotions
}

fn only_own_details(before: State, after: State, user_id: Str) -> Bool {
  after.people.all_changes(before.people, (id, _, _) => id == user_id)
}

// Two people may have been saved with one name before this was a rule, and they can keep it.
fn new_names_are_free(before: State, after: State) -> Bool {
  after.people.all_changes(before.people, (id, old_person, new_person) => {
    person = new_person else return true
    key = names.key_of(person.name)
    if old_person is some(was) and names.key_of(was.name) == key { return true }
    after.people.all()
      .to_list()
      .all(((other_id, other)) => other_id == id or names.key_of(other.name) != key)
  })
}

// This reads the whole team, since an account can be disabled without any row's changing.
fn leavers_are_disabled(after: State, accounts: Members) -> Bool {
  after.people.all()
    .to_list()
    .all(((id, person)) => { person.has_left == (accounts.get(id)?.disabled == true) })
}

fn standings_follow_roles(after: State, accounts: Members) -> Bool {
  accounts.new_roles().all(given => {
    person = after.people.get(given.id) else return true
    (person.standing is :member) == (given.role == Role.member.rank())
  })
}

// Whoever gets a new standing is outside every note that has been written so far.
fn promotions_are_new(before: State, after: State) -> Bool {
  after.promotions >= before.promotions
    and after.people.all_new_values(
      before.people,
      person => person.standing,
      standing => match standing {
        :member => true
        :promoted(number) => before.promotions < number <= after.promotions
        :original => false
      },
    )
}
