// The endpoints for machines.
import error
import json { Json }
import time
import server/http { Request, Response, SignedIn }
import server/verbs { Verbs }
import /src/factory/machine { Machine }
import /src/factory/names { Id, Spelling }
import /src/floor
import /src/roles { Engineer }
import /src/state { State, database }

pub fn add_routes(edit router: http.Router<Text>) {
  router.read("GET /machines", list)
  router.write("POST /machines", add)
  router.write("POST /machines/:id/stop", stop)
  router.write("POST /machines/:id/resume", resume)
}

// A client chooses `until`, so it and `free_at` may be after the year 9999. `time.format` keeps
// them within RFC 3339, where a Moment's JSON wouldn't.
data StoppageView { since: Moment, until: Text? }

data MachineView is Json {
  id: Text,
  group: Text,
  stoppage: StoppageView?,
  carrier: Text?,
  free_at: Text?,
}

fn view(state: State, id: Str, now: Moment) -> MachineView {
  shown = error.found(state.machines.get(id))
  inside = state.carrier_in(id)
  MachineView {
    id,
    group: shown.group,
    stoppage: shown.stoppage.map(stopped => StoppageView {
      since: stopped.since,
      until: stopped.until.map(back => time.format(back)),
    }),
    carrier: inside?.0,
    free_at: shown.free_at(inside?.1.run, now).map(free => time.format(free)),
  }
}

data MachineList is Json { machines: List<MachineView> }

fn list(_: SignedIn<Text>, request: Request) -> MachineList {
  now = Clock.now()
  database.read(request, state => MachineList {
    machines: state.machines.all().keys().map(id => view(state, id, now)),
  })
}

data NewMachine is Json { id: Id, group: Spelling }

fn add(engineer: Engineer, request: Request, new: NewMachine) -> Response {
  group = new.group.new_name("group")
  database.write(request, engineer.caller, (state, tx) => {
    if state.machines.has(new.id) { fail error.conflict("that id is in use", code: "id_taken") }
    state.machines.insert(new.id, Machine { group })
    http.json_of(201, view(state, new.id, tx.now))
  })
}

data Stop is Json { until: Moment? = none }

fn stop(caller: SignedIn<Text>, request: Request, id: Id, form: Stop) -> Response {
  database.write(request, caller, (state, tx) => {
    floor.stop(edit state, id, form.until, tx.now)
    http.json_of(200, view(state, id, tx.now))
  })
}

fn resume(caller: SignedIn<Text>, request: Request, id: Id) -> Response {
  database.write(request, caller, (state, tx) => {
    floor.resume(edit state, id, tx.now)
    http.json_of(200, view(state, id, tx.now))
  })
}
