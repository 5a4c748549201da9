// Each account has one role, which is saved as its rank (`user.role`). An export that takes `Staff`
// in place of `User` refuses anyone who isn't a head mason.

// The gap between the ranks is for later roles, since a saved rank can't change its meaning.
pub table Role | rank: Int | title: Str {
  surveyor     | 0         | "Surveyor"
  head_mason   | 5         | "Head mason"
}

pub fn with_rank(rank: Int) -> Role {
  if rank >= Role.head_mason.rank { :head_mason } else { :surveyor }
}
