// Who may do what. An engineer may do all that an operator may, and an admin all that an
// engineer may.
import json { Json }
import server/http
import server/verbs

pub type Role = operator | engineer | admin
pub Role is Json

// The number that the server library stores for a role.
pub table rank(role: Role) -> Int {
  :operator => 0
  :engineer => 1
  :admin    => 2
}

pub fn with_rank(number: Int) -> Role {
  Role.all.first_where(role => rank(role) == number) else panic("only a role's rank is stored")
}

// A handler that takes this is only for engineers and admins.
pub type Engineer = verbs.HasRole<Text, 1>

// A handler that takes this is only for admins.
pub type Admin = http.Staff<Text>
