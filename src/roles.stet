// Each account has one role, which is saved as its rank (`user.role`). A higher role doesn't
// include a lower one, since a manager has no vote. An export that takes `Staff` in place of `User`
// is for managers alone.

// The gaps are for roles that are added later, since a saved rank can't change its meaning.
pub table Role | rank: Int | title: Str {
  observer     | 0         | "Observer"
  curator      | 2         | "Curator"
  manager      | 5         | "Collections manager"
}

pub fn with_rank(rank: Int) -> Role {
  Role.all.filter(role => role.rank <= rank).max_by(role => role.rank) else :observer
}
