// The endpoints for process routes. Clients refer to a step by its name, and give times in seconds.
import error
import format
import json { Json }
import server/http { Request, Response, SignedIn }
import server/verbs { Verbs }
import /src/factory/names { Id, Spelling }
import /src/factory/route { Limit, Route, Step, StepNumber, max_steps }
import /src/roles { Engineer }
import /src/state { State, database }

pub fn add_routes(edit router: http.Router<Text>) {
  router.read("GET /routes/:id", show)
  router.write("POST /routes/:id/margins", change_margin)

  // The largest route is over the usual limit, if its names are long and decomposed.
  router.with(http.Options { max_body: 1 << 20 }, group => group.write("POST /routes", add))
}

const year_in_seconds = 365 * 24 * 3_600

type Seconds = Int where 0 <= it <= year_in_seconds
type Reworks = Int where 0 <= it <= 100

data StepForm {
  name: Spelling,
  group: Spelling,
  seconds_per_carrier: Seconds = 0,
  seconds_per_sheet: Seconds = 0,
}

// This is "scrap", or {"rework_at": "clean"}. It has no default, since either could be costly.
type OnExpiry = scrap | rework_at(Spelling)

data LimitForm { from: Spelling, to: Spelling, max_seconds: Seconds, on_expiry: OnExpiry }

type StepForms = List<StepForm> where 1 <= it.size <= max_steps, "must have 1 to 100 steps"
type LimitForms = List<LimitForm> where it.size <= 50, "must have at most 50 limits"

data RouteForm is Json { id: Id, steps: StepForms, limits: LimitForms, max_reworks: Reworks }

fn add(engineer: Engineer, request: Request, form: RouteForm) -> Response {
  new = form.to_route()
  database.write(request, engineer.caller, (state, _) => {
    if state.routes.has(form.id) { fail error.conflict("that id is in use", code: "id_taken") }
    for at, step in new.steps {
      if state.machines.count_by(it => it.group, step.group) == 0 {
        fail invalid("steps[{at}].group", "no machine is in that group")
      }
    }

    state.routes.insert(form.id, new)
    http.json_of(201, view(state, form.id))
  })
}

fn show(_: SignedIn<Text>, request: Request, id: Str) -> Response {
  database.read(request, state => http.json_of(200, view(state, id)))
}

data MarginForm is Json { from: Spelling, to: Spelling, margin_seconds: Seconds }

fn change_margin(engineer: Engineer, request: Request, id: Id, form: MarginForm) -> Response {
  database.write(request, engineer.caller, (state, _) => {
    form.apply(edit state, id)
    http.json_of(200, view(state, id))
  })
}

fn MarginForm.apply(self, edit state: State, route_id: Id) {
  // Nothing but margins changes, so no clock, verdict or place in an order does.
  claim identical(state, State { ..old state, margins: state.margins })

  its_route = error.found(state.routes.get(route_id))
  named = its_route.limits_between(@from.name(), @to.name())
  shortest = named.min_by(limit => limit.max_wait)
    else fail error.bad_request("the route has no limit between those steps", code: "no_limit")
  margin = @margin_seconds * 1s
  if margin > shortest.max_wait {
    fail error.bad_request("a margin can't be over its limit", code: "bad_margin")
  }

  var changed = state.margins_of(route_id)
  for limit in named { changed.set(limit.from, limit.to, margin) }

  state.margins.put(route_id, changed)
}

fn invalid(field: Str, reason: error.Sentence) -> error.Error {
  error.with_field(error.bad_request(reason, code: "bad_route"), field)
}

fn RouteForm.to_route(self) -> Route {
  var result = Route { steps: [], limits: [], max_reworks: @max_reworks }
  for at, form in @steps {
    name = form.name.new_name("steps[{at}].name")
    group = form.group.new_name("steps[{at}].group")
    if result.steps.any(step => step.name == name) {
      fail invalid("steps[{at}].name", "another step has that name")
    }

    (per_carrier, per_sheet) = (form.seconds_per_carrier * 1s, form.seconds_per_sheet * 1s)
    if per_carrier + per_sheet == 0s { fail invalid("steps[{at}]", "a step has to take some time") }
    result.steps.push(Step { name, group, per_carrier, per_sheet })
  }

  for at, form in @limits {
    field = "limits[{at}]"
    limit = form.to_limit(result.steps, field)
    if not result.can_keep(limit) { fail invalid(field, "the steps in between take too long") }
    result.limits.push(limit)
  }

  result
}

fn LimitForm.to_limit(self, steps: [Step], field: Str) -> Limit {
  first = step_named(steps, @from, "{field}.from")
  last = step_named(steps, @to, "{field}.to")
  if last <= first {
    fail invalid("{field}.to", "a limit has to end at a later step")
  }

  rework_at: StepNumber? = match @on_expiry {
    :scrap => none
    :rework_at(name) => step_named(steps, name, "{field}.on_expiry")
  }

  if rework_at is some(step) and step > first {
    fail invalid("{field}.on_expiry", "rework has to repeat the step that starts the limit")
  }

  Limit { from: first, to: last, max_wait: @max_seconds * 1s, rework_at }
}

fn step_named(steps: [Step], spelling: Spelling, field: Str) -> StepNumber {
  name = spelling.name()
  steps.find_where(step => step.name == name) else fail invalid(field, "no step has that name")
}

data LimitView { defined: format.Flat<LimitForm>, margin_seconds: Int }

data RouteView is Json {
  id: Text,
  steps: List<StepForm>,
  limits: List<LimitView>,
  max_reworks: Int,
}

fn view(state: State, id: Str) -> RouteView {
  (shown, its_margins) = (error.found(state.routes.get(id)), state.margins_of(id))
  steps = shown.steps.map(step => StepForm {
    name: Spelling(step.name),
    group: Spelling(step.group),
    seconds_per_carrier: step.per_carrier.seconds(),
    seconds_per_sheet: step.per_sheet.seconds(),
  })

  limits = shown.limits.map(limit => LimitView {
    defined: format.Flat(LimitForm {
      from: steps[limit.from].name,
      to: steps[limit.to].name,
      max_seconds: limit.max_wait.seconds(),
      on_expiry: if limit.rework_at is some(at) { :rework_at(steps[at].name) } else { :scrap },
    }),
    margin_seconds: its_margins.on(limit).seconds(),
  })

  RouteView { id, steps, limits, max_reworks: shown.max_reworks }
}
