// Each account has one role, which is saved as its rank (`user.role`). An export that takes `Staff`
// in place of `User` refuses anyone whose rank is below a moderator's.
import calls

pub type Role = contributor | moderator | admin

// The gap is for roles that are added later, since a saved rank can't change its meaning.
pub table Role.rank(self) -> Int {
  :contributor => 0
  :moderator   => 1
  :admin       => 5
}

pub fn with_rank(rank: Int) -> Role {
  Role.all.filter(role => role.rank() <= rank).max_by(role => role.rank()) else :contributor
}

pub fn check_at_least(rank: Int, least: Role) {
  if rank < least.rank() { fail calls.forbidden("You aren't allowed to do that.") }
}

// The rules and the code both compare ranks, so no other claim would notice a slip in the table.
pub proof fn ranks_rise() {
  claim 0 == Role.contributor.rank() < Role.moderator.rank() < Role.admin.rank()
}
