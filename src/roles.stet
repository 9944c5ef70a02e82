// Each account has one role, which is saved as its rank. A higher rank doesn't include a lower one,
// since a producer can't make promises. access.stet says what each role may do.

// The gaps are for roles that are added later, since a saved rank can't change its meaning.
pub table Role | rank: Int | title: Str {
  announcer    | 0         | "Announcer"
  sales        | 2         | "Sales"
  producer     | 5         | "Producer"
}

pub fn with_rank(rank: Int) -> Role {
  Role.all.first_where(role => role.rank == rank) else :announcer
}
