// What operators' reports do to the stored data. Each of these runs inside one change, so a report
// that's refused partway saves nothing.
import error
import ./factory/carrier { Carrier }
import ./factory/names { Id }
import ./factory/sheet { Sheet }
import ./state { State }

// Starts new sheets on a route, in an empty carrier.
pub fn load(edit state: State, id: Id, route: Id, sheet_ids: [Id], now: Moment) {
  if not state.routes.has(route) {
    fail error.conflict("there's no such route", code: "no_route")
  }

  if state.carriers.has(id) {
    fail error.conflict("that carrier isn't empty", code: "id_taken")
  }

  for sheet_id in sheet_ids {
    if state.places.has(sheet_id) {
      fail error.conflict("one of those sheets has already been started", code: "sheet_taken")
    }

    state.places.insert(sheet_id, :in_carrier(id))
  }

  sheets = sheet_ids.map(sheet_id => Sheet { id: sheet_id })
  state.carriers.insert(id, Carrier { route, step: 0, waiting_since: now, sheets })
  state.totals.started += sheets.size
}
