// Each account has one role, which is saved as its rank (`user.role`). An export that takes `Staff`
// in place of `User` refuses anyone but an administrator.

pub type Role = owner | administrator

// The gap is for roles that are added later, since a saved rank can't change its meaning.
pub table Role.rank(self) -> Int {
  :owner         => 0
  :administrator => 5
}

pub fn is_administrator(rank: Int) -> Bool { rank >= Role.administrator.rank() }

pub fn with_rank(rank: Int) -> Role {
  if is_administrator(rank) { :administrator } else { :owner }
}
