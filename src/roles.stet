// Each account has one role, which is saved as its rank (`user.role`). An export that takes `Staff`
// in place of `User` is for assistants and lead researchers.

pub type Role = participant | assistant | lead

// The gap is for roles that are added later, since a saved rank can't change its meaning.
pub table Role.rank(self) -> Int {
  :participant => 0
  :assistant   => 1
  :lead        => 5
}

pub fn with_rank(rank: Int) -> Role {
  Role.all.filter(role => role.rank() <= rank).max_by(role => role.rank()) else :participant
}
