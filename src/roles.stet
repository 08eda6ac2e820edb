// The staff's roles. Each includes the ones before it. Traders have no accounts.
import server/http
import server/verbs

// The ranks that are stored with the accounts.
pub const engineer = 1
pub const duty_officer = 2
pub const admin = 3

pub table Role | rank: Int {
  engineer     | engineer
  duty_officer | duty_officer
  admin        | admin
}

pub fn Role.of_rank(rank: Int) -> Role {
  Role.all.first_where(role => role.rank == rank) else panic("every account is given a role")
}

// The callers of routes, by the least role that they need.
pub type Engineer = http.Staff<Text>
pub type DutyOfficer = verbs.HasRole<Text, duty_officer>
pub type Admin = verbs.HasRole<Text, admin>
