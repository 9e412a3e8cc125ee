// Each account has one role, which is saved as its rank (`user.role`). Stet's accounts have their
// own words for these: `Staff` is a photographer or a coordinator, and an admin is a coordinator.

pub type Role = handler | photographer | coordinator

// The gap is for roles that you add later, since a saved rank can't change its meaning.
pub table Role.rank(self) -> Int {
  :handler      => 0
  :photographer => 1
  :coordinator  => 5
}

// The lowest role that can invite someone to this one.
pub table Role.invited_by(self) -> Role {
  :handler                      => :photographer
  :photographer or :coordinator => :coordinator
}

pub fn with_rank(rank: Int) -> Role {
  Role.all.filter(role => role.rank() <= rank).max_by(role => role.rank()) else :handler
}
