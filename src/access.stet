// Who may do what. Everyone works for one company and shares its records, so a handler's first
// parameter, which is one of the two callers here, is the whole check.
import json { Json }
import server/http

// Each role includes those before it.
pub table Role | rank: Int {
  warehouse    | 0
  manager      | 1
  admin        | 2
}

pub Role is Json

pub fn Role.of(rank: Int) -> Role {
  Role.all.first_where(role => role.rank == rank) else panic("only these roles are ever given")
}

// Anyone who is signed in.
pub type Worker = http.SignedIn<Text>

// A manager or an admin. main.stet sets the rank that this takes.
pub type Manager = http.Staff<Text>
