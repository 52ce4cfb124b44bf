// Each account has one role, which is saved as its rank (`user.role`). An export that takes `Staff`
// in place of `User` refuses anyone but a head bander.

pub table Role | title: Str {
  trainee      | "Trainee"
  bander       | "Bander"
  head_bander  | "Head bander"
}

// The gap is for roles that are added later, since a saved rank can't change its meaning.
pub table Role.rank(self) -> Int {
  :trainee     => 0
  :bander      => 2
  :head_bander => 5
}

pub table with_rank(rank: Int) -> Role {
  5..   => :head_bander
  2..=4 => :bander
  else  => :trainee
}

claim every role: Role { with_rank(role.rank()) == role }
