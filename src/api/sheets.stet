// The endpoints that account for sheets.
import error
import format
import json { Json }
import server/http { Request, Response, SignedIn }
import server/verbs { Verbs }
import /src/factory/carrier { ScrapReason }
import /src/factory/names { Id }
import /src/state { Ending, State, database }
import ./views { SheetView }

pub fn add_routes(edit router: http.Router<Text>) {
  router.read("GET /sheets/:id", show)
  router.read("GET /totals", totals)
}

data InProgress is Json {
  status: Text,
  carrier: Text,
  route: Text,
  step: Text,
  sheet: format.Flat<SheetView>,
}

data Ended is Json {
  id: Text,
  status: Text,
  reason: ScrapReason?,
  route: Text,
  step: Text,
  reworks: Int,
  at: Moment,
}

fn show(_: SignedIn<Text>, request: Request, id: Id) -> Response {
  now = Clock.now()
  database.read(request, state => match error.found(state.places.get(id)) {
    :in_carrier(carrier_id) => {
      carrier = state.carriers.get(carrier_id) else panic("a sheet's place is true")
      sheet =
        carrier.sheets.first_where(each => each.id == id) else panic("a sheet's place is true")
      route = state.route_of(carrier)
      http.json_of(200, InProgress {
        status: "in_progress",
        carrier: carrier_id,
        route: carrier.route,
        step: route.steps[carrier.step].name,
        sheet: format.Flat(views.sheet_view(sheet, route, now)),
      })
    }
    :finished(ending) => http.json_of(200, ended(state, id, "finished", none, ending))
    :scrapped(ending, reason) => http.json_of(200, ended(state, id, "scrapped", reason, ending))
  })
}

fn ended(state: State, id: Str, status: Str, reason: ScrapReason?, ending: Ending) -> Ended {
  Ending { route, step, reworks, at } = ending
  steps = state.routes.get(route)?.steps else panic("a route is never removed")
  Ended { id, status, reason, route, step: steps[step].name, reworks, at }
}

data TotalsView is Json { started: Int, in_progress: Int, finished: Int, scrapped: Int }

// `in_progress` is counted from the carriers, and not worked out from the other three.
fn totals(_: SignedIn<Text>, request: Request) -> TotalsView {
  database.read(request, state => TotalsView {
    started: state.totals.started,
    in_progress: state.carriers.all().map(row => row.value().sheets.size).sum(),
    finished: state.totals.finished,
    scrapped: state.totals.scrapped,
  })
}
