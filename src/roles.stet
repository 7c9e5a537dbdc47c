// Each account has one role, which is saved as its rank (`user.role`). A higher rank doesn't
// include a lower one, so access.stet says what each may do. An export that takes `Staff` in place
// of `User` is only for coordinators.

pub type Role = newcomer | apprentice | employer | coordinator

// The gap is for roles that are added later, since a saved rank can't change its meaning.
pub table Role.rank(self) -> Int {
  :newcomer    => 0
  :apprentice  => 1
  :employer    => 2
  :coordinator => 5
}

pub fn with_rank(rank: Int) -> Role {
  claim every role: Role {
    if role.rank() == rank { result == role }
  }

  Role.all.first_where(role => role.rank() == rank) else :newcomer
}
