// Giving someone a role, and keeping their standing in step with it. That decides which notes for
// the lead they can read.
import calls
import server/backend { Staff, Tx }
import server/members
import ./roles { Role }
import ./state { database, Standing, State }

// The rank of the role that they have now.
pub fn rank_of(tx: Tx, id: Str) -> Int { tx.members.get(id)?.role else fail calls.not_found() }

pub fn next_promotion(edit db: State) -> Standing {
  db.promotions += 1
  :promoted(db.promotions)
}

// Gives a role that's no lower than their `rank`. A move from lead to admin isn't a new promotion.
pub fn grant(staff: Staff, edit db: State, edit tx: Tx, id: Str, rank: Int, role: Role) {
  proved require tx.members.get(id)?.role == rank and rank <= role.rank()

  members.set_role(edit tx, id, role.rank(), members.as_staff(staff), database)
  if role is :member {
    set_standing(edit db, id, :member)
  } else if rank < Role.lead.rank() {
    standing = next_promotion(edit db)
    set_standing(edit db, id, standing)
  }
}

// Only people.set_role may call this, as main.stet claims. A move from admin to lead isn't a break.
pub fn demote(staff: Staff, edit db: State, edit tx: Tx, id: Str, role: Role) {
  members.set_role(edit tx, id, role.rank(), members.as_staff(staff), database)
  if role is :member { set_standing(edit db, id, :member) }
}

fn set_standing(edit db: State, id: Str, standing: Standing) {
  if not db.people.update(id, person => { person.standing = standing }) { fail calls.not_found() }
}
