// Each account has one role, which is saved as its rank (`user.role`). Whoever joins by themselves
// starts out waiting. An export that takes `Staff` in place of `User` is for keepers.

pub type Role = waiting | housemate | keeper

// The gap is for roles that are added later, since a saved rank can't change its meaning.
pub table Role.rank(self) -> Int {
  :waiting   => 0
  :housemate => 1
  :keeper    => 5
}

// The claims about who may do what go by these ranks, as the code does. A new account has rank 0.
claim Role.waiting.rank() == 0 and 0 < Role.housemate.rank() < Role.keeper.rank()

pub fn with_rank(rank: Int) -> Role {
  Role.all.filter(role => role.rank() <= rank).max_by(role => role.rank()) else :waiting
}
