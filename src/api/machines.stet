// The endpoints for machines.
import error
import json { Json }
import server/http { Request, Response }
import server/verbs { Verbs }
import /src/factory/machine { Machine }
import /src/factory/names { Id, Name }
import /src/roles { Engineer }
import /src/state { database }

pub fn add_routes(edit router: http.Router<Text>) { router.write("POST /machines", add) }

data NewMachine is Json { id: Id, group: Name }

fn add(engineer: Engineer, request: Request, new: NewMachine) -> Response {
  database.write(request, engineer.caller, (state, _) => {
    if state.machines.has(new.id) { fail error.conflict("that id is in use", code: "id_taken") }
    state.machines.insert(new.id, Machine { group: new.group })
    http.json_of(201, new)
  })
}
