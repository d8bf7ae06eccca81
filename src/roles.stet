// Each account has one role, which is saved as its rank (`user.role`). An export that takes `Staff`
// in place of `User` refuses anyone whose rank is below the staff's.
import calls

// A member is a buyer, and an admin is "the maker". Someone whose role is `staff` is a helper, and
// elsewhere "staff" means the helpers and the maker together.
pub type Role = member | staff | admin

// A saved rank can't change its meaning, so the gap leaves room for another role.
pub table Role.rank(self) -> Int {
  :member => 0
  :staff  => 1
  :admin  => 5
}

// Whoever joins has rank 0, which is below staff, and a helper is below the maker. The rules about
// who may do what take their ranks from the table too, so only this would notice a slip in it.
claim 0 == Role.member.rank() < Role.staff.rank() < Role.admin.rank()

pub fn with_rank(rank: Int) -> Role {
  Role.all.filter(role => role.rank() <= rank).max_by(role => role.rank()) else :member
}

pub fn check_at_least(rank: Int, least: Role) {
  if rank < least.rank() { fail calls.forbidden("You aren't allowed to do that.") }
}
