// Each account has one role, which is saved as its rank (`user.role`). An export that takes `Staff`
// in place of `User` refuses anyone whose rank is below a lead's.

pub type Role = member | lead | admin

// The gap is for roles that you add later, since a saved rank can't change its meaning.
pub table Role.rank(self) -> Int {
  :member => 0
  :lead   => 1
  :admin  => 5
}

pub table Role.with_article(self) -> Str {
  :member => "a member"
  :lead   => "a lead"
  :admin  => "an admin"
}

pub fn with_rank(rank: Int) -> Role {
  Role.all.filter(role => role.rank() <= rank).max_by(role => role.rank()) else :member
}
