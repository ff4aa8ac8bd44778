// Each account has one role, which is saved as its rank. Staff and admins are the support team, and
// colleagues write to them. Being the supervisor isn't a role, but `State.supervisor_id`.

pub type Role = colleague | staff | admin

// The gap is for roles that are added later, since a saved rank can't change its meaning.
pub table Role.rank(self) -> Int {
  :colleague => 0
  :staff     => 1
  :admin     => 5
}

pub fn with_rank(rank: Int) -> Role {
  Role.all.filter(role => role.rank() <= rank).max_by(role => role.rank()) else :colleague
}
