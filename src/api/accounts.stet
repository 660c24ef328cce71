// The endpoints for accounts. Nobody can sign up: the first admin comes from the settings, and
// admins add everyone else.
import error
import json { Json }
import server/account
import server/http { Anyone, NoLimit, Request, Response, SignedIn }
import server/members
import server/verbs { Verbs }
import /src/roles { Admin, Role }
import /src/state { database }

pub fn add_routes(edit router: http.Router<Text>) {
  router.write("POST /logout", log_out)
  router.read("GET /members", list)
  router.write("DELETE /members/:id", remove)

  // These hash a password, so they get a longer time limit.
  router.with(members.slow, group => {
    group.write("POST /login", log_in)
    group.write("POST /password", change_password)

    // The password is plain text here, so the store mustn't keep a hash of this request.
    group.with(http.Options { sensitive: true }, secret => secret.write("POST /members", add))
  })
}

// server/members limits the rate of logins itself.
fn log_in(_: Anyone<NoLimit>, request: Request) -> Response {
  members.log_in_by_name(request, database)
}

fn log_out(caller: SignedIn<Text>, request: Request) -> Response {
  members.log_out(request, caller, database)
}

data PasswordChange is Json { old_password: account.Password, password: account.Password }

fn change_password(caller: SignedIn<Text>, request: Request, change: PasswordChange) -> Response {
  members.new_password(
    request,
    caller,
    change.old_password,
    change.password,
    database,
    (_, member) => { member.to_response() },
  )
}

data MemberView is Json { id: Text, name: Text, role: Role }
data MemberList is Json { members: List<MemberView> }

fn list(_: Admin) -> MemberList {
  MemberList {
    members: database.members().list().items.map(member => {
      MemberView { id: member.id, name: member.name, role: roles.with_rank(member.role) }
    }),
  }
}

data NewMember is Json { name: Text, password: Text, role: Role }

fn add(admin: Admin, request: Request, new: NewMember) -> Response {
  password = members.hash_password(new.password, database)
  database.write(request, admin, (_, tx) => {
    member = members.add_account(edit tx, new.name, password, database)
    members.set_role(edit tx, member.id, roles.rank(new.role), members.as_staff(admin), database)
    http.json_of(201, MemberView { id: member.id, name: member.name, role: new.role })
  })
}

// An admin can remove any other admin, but not themselves, so one is always left.
fn remove(admin: Admin, request: Request, id: Str) -> Response {
  database.write(request, admin, (_, tx) => {
    if id == tx.user_id {
      fail error.conflict("you can't remove yourself", code: "own_account")
    }

    members.remove_account(edit tx, id, members.allowed_by_app(), database)
    http.empty(204)
  })
}
