// Each account has one role, which is saved as its rank (`user.role`). An export that takes `Staff`
// in place of `User` is only for secretaries.

// Whoever joins starts out waiting. A secretary is a member too, but neither of them is a judge.
pub type Role = waiting | judge | member | secretary

// The gap is for roles that are added later, since a saved rank can't change its meaning.
pub table Role.rank(self) -> Int {
  :waiting   => 0
  :judge     => 1
  :member    => 2
  :secretary => 5
}

pub fn with_rank(rank: Int) -> Role {
  Role.all.filter(role => role.rank() <= rank).max_by(role => role.rank()) else :waiting
}

pub fn is_member(rank: Int) -> Bool { rank >= Role.member.rank() }
pub fn is_judge(rank: Int) -> Bool { rank == Role.judge.rank() }
pub fn is_secretary(rank: Int) -> Bool { rank >= Role.secretary.rank() }
