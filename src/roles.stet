// Who may do what. Each role may also do all that the roles above it in this list may.
import json { Json }
import server/verbs

pub type Role = operator | engineer | admin
pub Role is Json

// The number that the server library stores for a role.
pub table rank(role: Role) -> Int {
  :operator => 0
  :engineer => 1
  :admin    => 2
}

// A handler that takes this is only for engineers and admins.
pub type Engineer = verbs.HasRole<Text, 1>
