// Who may do what. Anyone who is signed in may read the records, and each role includes those of
// lower rank.
import json { Json }
import server/http
import server/members
import server/verbs

const worker_rank = 1

// A member's account stores the rank, so a role's rank can never change.
pub table Role  | rank: Int {
  inspector     | 0
  worker        | worker_rank
  administrator | 2
}

pub Role is Json

// The callers that a route can ask for.
pub type Reader = http.SignedIn<Text>
pub type Worker = verbs.HasRole<Text, worker_rank>
pub type Administrator = http.Staff<Text>

pub fn of_member(member: members.Member) -> Role {
  Role.all.first_where(role => role.rank == member.role) else panic("every member has a role")
}
