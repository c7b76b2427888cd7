// Each account has one role, which is saved as its rank (`user.role`). A higher rank doesn't
// include a lower one's work, so access.stet says what each may do.

pub type Role = customer | clerk | specialist | admin

// The gap is for roles that are added later, since a saved rank can't change its meaning.
pub table Role.rank(self) -> Int {
  :customer   => 0
  :clerk      => 1
  :specialist => 2
  :admin      => 5
}

// A rank that no role has gets the least access.
pub table with_rank(rank: Int) -> Role {
  1    => :clerk
  2    => :specialist
  5    => :admin
  else => :customer
}

claim every role: Role { with_rank(role.rank()) == role }
