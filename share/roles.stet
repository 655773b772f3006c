// Each account has one role. src/access.stet says what each may do.

// A role is saved as its rank (`user.role`), so a rank can't change its meaning. The gap is for
// roles that are added later.
pub table Role | rank: Int | label: Str   | duties: Str {
  observer     | 0         | "Observer"   | "Follows the count, and makes no entries"
  technician   | 1         | "Technician" | "Records items, and confirms other people's fixings"
  lead         | 2         | "Test lead"  | "Works as a technician does, and signs the clearance"
  admin        | 5         | "Admin"      | "Manages accounts, and makes no entries"
}

pub fn with_rank(rank: Int) -> Role {
  Role.all.first_where(role => role.rank == rank) else :observer
}
