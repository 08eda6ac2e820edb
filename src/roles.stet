// The staff's roles. Each includes the ones before it. Traders have no accounts.
import server/http
import server/verbs

pub const engineer = 1
pub const duty_officer = 2
pub const admin = 3

// The callers of routes, by the least role that they need.
pub type Engineer = http.Staff<Text>
pub type DutyOfficer = verbs.HasRole<Text, duty_officer>
