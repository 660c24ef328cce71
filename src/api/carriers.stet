// The endpoints for carriers. Any member may use them.
import error
import format
import json { Json }
import server/http { Request, Response, SignedIn }
import server/verbs { Verbs }
import /src/factory/breaches { Breach }
import /src/factory/carrier { ScrapReason, max_sheets }
import /src/factory/names { Id, Spelling }
import /src/floor
import /src/state { State, database }
import ./views { CarrierSummary, BreachView, SheetView }

pub fn add_routes(edit router: http.Router<Text>) {
  router.read("GET /carriers", list)
  router.read("GET /carriers/:id", show)
  router.write("POST /carriers", load)
  router.write("POST /carriers/:id/cancel", cancel_start)
  router.write("POST /carriers/:id/finish", finish_step)
  router.write("POST /carriers/:id/move", move)
  router.write("POST /carriers/:id/rework", rework)
  router.write("POST /carriers/:id/scrap", scrap)

  // With margins a start may take four forecasts, which on the largest floor is over the 1 s that
  // a change is usually allowed.
  router.with(
    http.Options { cpu: 5s },
    group => group.write("POST /carriers/:id/start", start_step),
  )
}

type PageSize = Int where 1 <= it <= 200

data CarrierQuery is http.Query {
  only_expired: Bool = false,
  from: Text = "",
  limit: PageSize = 50,
}

data CarrierPage is Json { carriers: List<CarrierSummary>, next: Text? }

fn list(_: SignedIn<Text>, request: Request, query: CarrierQuery) -> CarrierPage {
  now = Clock.now()
  database.read(request, state => {
    page = state.carriers.all().page(query.from, query.limit, (id, found) => {
      if query.only_expired and found.expired_count(now) == 0 { return none }
      some(views.summary(state, id, found, now))
    })

    CarrierPage { carriers: page.items, next: page.next }
  })
}

data CarrierDetail is Json { summary: format.Flat<CarrierSummary>, sheets: List<SheetView> }

fn show(_: SignedIn<Text>, request: Request, id: Id) -> CarrierDetail {
  now = Clock.now()
  database.read(request, state => {
    found = error.found(state.carriers.get(id))
    route = state.route_of(found)
    CarrierDetail {
      summary: format.Flat(views.summary(state, id, found, now)),
      sheets: found.sheets.map(sheet => views.sheet_view(sheet, route, now)),
    }
  })
}

// The reply to a report: the carrier as it now is, or 204 if the report has left it empty.
fn reply(status: http.Success, state: State, id: Str, now: Moment) -> Response {
  found = state.carriers.get(id) else return http.empty(204)
  http.json_of(status, views.summary(state, id, found, now))
}

type SheetIds = List<Id>
  where 1 <= it.size <= max_sheets and Set.of(it).size == it.size, "must be 1 to 100 different ids"

data Load is Json { id: Id, route: Id, sheets: SheetIds }

fn load(caller: SignedIn<Text>, request: Request, form: Load) -> Response {
  database.write(request, caller, (state, tx) => {
    floor.load(edit state, form.id, form.route, form.sheets, tx.now)
    reply(201, state, form.id, tx.now)
  })
}

data Start is Json { step: Spelling, machine: Id }

data Held is Json {
  error: Text = "held",
  message: Text = "A limit is projected to break.",
  hold: BreachView,
}

fn start_step(caller: SignedIn<Text>, request: Request, id: Id, form: Start) -> Response {
  database.write(request, caller, (state, tx) => {
    floor.start(edit state, id, form.step.name(), form.machine, tx.now) catch Breach(breach) {
      return http.json(409, json.encode(Held { hold: views.hold_view(state, breach) }))
    }

    reply(200, state, id, tx.now)
  })
}

data Cancel is Json { step: Spelling }

fn cancel_start(caller: SignedIn<Text>, request: Request, id: Id, form: Cancel) -> Response {
  database.write(request, caller, (state, tx) => {
    floor.cancel(edit state, id, form.step.name())
    reply(200, state, id, tx.now)
  })
}

data Finish is Json { step: Spelling, at: Moment? = none }

fn finish_step(caller: SignedIn<Text>, request: Request, id: Id, form: Finish) -> Response {
  database.write(request, caller, (state, tx) => {
    floor.finish(edit state, id, form.step.name(), form.at, tx.now)
    reply(200, state, id, tx.now)
  })
}

data Move is Json { sheets: SheetIds, to: Id }

// This replies with the carrier that the sheets went to.
fn move(caller: SignedIn<Text>, request: Request, id: Id, form: Move) -> Response {
  database.write(request, caller, (state, tx) => {
    floor.move(edit state, id, form.to, form.sheets)
    reply(200, state, form.to, tx.now)
  })
}

// A verdict can worsen while the operator acts on it. So these two reports say what was done, and
// are refused if that's not the verdict.
data Rework is Json { step: Spelling }
data Scrap is Json { sheets: SheetIds, reason: ScrapReason }

fn rework(caller: SignedIn<Text>, request: Request, id: Id, form: Rework) -> Response {
  database.write(request, caller, (state, tx) => {
    floor.rework(edit state, id, form.step.name(), tx.now)
    reply(200, state, id, tx.now)
  })
}

fn scrap(caller: SignedIn<Text>, request: Request, id: Id, form: Scrap) -> Response {
  database.write(request, caller, (state, tx) => {
    floor.scrap(edit state, id, form.sheets, form.reason, tx.now)
    reply(200, state, id, tx.now)
  })
}
