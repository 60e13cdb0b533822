// Each account has one role, which is saved as its rank. A higher rank doesn't include a lower one:
// access.stet says what each role may do. A saved rank can't change its meaning.
pub table Role | rank: Int | title: Str   | duties: Str {
  clerk        | 0         | "Clerk"      | "Enters requests, keeps the contacts and makes the confirming calls."
  auditor      | 1         | "Auditor"    | "Reads everything and changes nothing."
  controller   | 2         | "Controller" | "Releases a confirmed change, or marks it fraudulent."
  admin        | 5         | "Admin"      | "Invites people and gives roles, but can't change the register."
}

pub fn with_rank(rank: Int) -> Role { Role.all.first_where(role => role.rank == rank) else :clerk }
