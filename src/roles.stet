// Who may do what. A role includes those before it.
import server/http
import server/verbs

// The owner is the account that the operator names at startup. Only they can demote a maintainer.
pub table Role | rank: Int {
  reader       | 0
  contributor  | 1
  maintainer   | 2
  owner        | 3
}

pub type Contributor = verbs.HasRole<Text, 1>
pub type Maintainer = http.Staff<Text>  // main sets `staff_role` to a maintainer's rank.
