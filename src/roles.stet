// Each account has one role, which is saved as its rank (`user.role`). Whoever joins by themselves
// starts out waiting. An export that takes `Staff` in place of `User` is for keepers.

pub type Role = waiting | housemate | keeper

// The gap is for roles that are added later, since a saved rank can't change its meaning.
pub table Role.rank(self) -> Int {
  :waiting   => 0
  :housemate => 1
  :keeper    => 5
}

pub fn with_rank(rank: Int) -> Role {
  Role.all.filter(role => role.rank() <= rank).max_by(role => role.rank()) else :waiting
}
