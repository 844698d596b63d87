// Each account has one role, which is saved as its rank (`user.role`). An export that takes `Staff`
// in place of `User` refuses anyone whose rank is below a keeper's.
import calls

pub type Role = leader | keeper | admin

// A saved rank can't change its meaning, so the gap leaves room for a role between these.
pub table Role.rank(self) -> Int {
  :leader => 0
  :keeper => 1
  :admin  => 5
}

// The rules and the code both go by these ranks, so a slip here would make every leader a keeper.
claim Role.leader.rank() == 0 and 0 < Role.keeper.rank() < Role.admin.rank()

pub fn with_rank(rank: Int) -> Role {
  Role.all.filter(role => role.rank() <= rank).max_by(role => role.rank()) else :leader
}

pub fn check_at_least(rank: Int, least: Role) {
  if rank < least.rank() { fail calls.forbidden("You aren't allowed to do that.") }
}
