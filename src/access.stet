// Who may do what. Handlers don't test the caller themselves.
import server/http

// A higher rank includes the lower ones. Ranks are saved with the accounts, so they can't change.
pub table Role | rank: Int {
  owner        | 0
  processor    | 1
  admin        | 2
}

// A route that takes this is only for administrators.
pub type Admin = http.Staff<Text>
