// Each account has one role, which is saved as its rank (`user.role`). An export that takes `Staff`
// in place of `User` refuses anyone whose rank is below an author's.
import calls

pub type Role = reader | tester | author | admin

// The gaps are for roles that you add later, since a saved rank can't change its meaning.
pub table Role.rank(self) -> Int {
  :reader => 0
  :tester => 1
  :author => 3
  :admin  => 5
}

// The claims about who may do what compare these ranks, and someone who joins gets rank 0.
claim 0 == Role.reader.rank() < Role.tester.rank() < Role.author.rank() < Role.admin.rank()

pub fn with_rank(rank: Int) -> Role {
  Role.all.filter(role => role.rank() <= rank).max_by(role => role.rank()) else :reader
}

pub fn check_at_least(rank: Int, least: Role) {
  if rank < least.rank() { fail calls.forbidden("You aren't allowed to do that.") }
}
