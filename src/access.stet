// Who may do what. Everyone works for one company and shares its records, so a handler's first
// parameter, which is one of the two callers here, is the whole check.
import server/http

// Each role includes those before it.
pub table Role | rank: Int {
  warehouse    | 0
  manager      | 1
  admin        | 2
}

// Anyone who is signed in.
pub type Worker = http.SignedIn<Text>

// A manager or an admin. main.stet sets the rank that this takes.
pub type Manager = http.Staff<Text>
