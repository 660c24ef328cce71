// Tries the built server with the largest route, the fullest carriers and the most of them that it
// allows, and then kills it to see that all of that was on the disk. Lastly it sets margins
// that all the waiting glass is in, cancels two starts, and stops a machine until all of that glass
// has expired.
//
// This runs in an empty folder, with the program's path in PROGRAM, a free port in PORT, and its
// address in URL.
import exec
import json { Json }
import settings
import time
import web

const step_count = 100
const limit_count = 50
const sheets_per_carrier = 100
const full_carriers = 49  // These are split into single sheets, which makes 4,900 carriers.
const spare_carriers = 100

data Session is Json { token: Text }
data Totals is Json { started: Int, in_progress: Int }
data Entry { status: Text }
data Queue is Json { waiting_count: Int, order: List<Entry> }
data Risk { risk: Text }
data Risks is Json { count: Int, risks: List<Risk> }

// Starts the server, and waits until it says that it's ready.
fn start() -> exec.Child {
  program = settings.program("PROGRAM") else panic("PROGRAM isn't set")
  options = exec.Start {
    output: :pipe,
    env: [
      exec.Variable { name: "ADMIN_NAME", value: "boss" },
      exec.Variable { name: "ADMIN_PASSWORD", value: "a long password" },
    ],
    overrides: exec.any_environment(),
  }

  :started(server) = exec.start(program, options) else panic("the server didn't start")
  if Exec.stream(server, :output)?.next() is none { panic("the server didn't start") }
  server
}

fn post(api: web.Client, path: Url, body: Str) { _ = api.post(path, :json(body)) }

// The longest name that's allowed, in Korean.
fn name(number: Int) -> Text { "{number.zero_pad(2)}{"공".repeat(62)}" }

data Step { name: Text, group: Text, seconds_per_carrier: Int }
data Limit { from: Text, to: Text, max_seconds: Int, on_expiry: Map<Text, Text> }
data Route is Json { id: Text, steps: List<Step>, limits: List<Limit>, max_reworks: Int }

// Every limit starts at the first step and runs for at least half of the route, which is the most
// work that a forecast can be given.
fn define_route(api: web.Client) {
  for at in 0..step_count {
    post(api, "/machines", json.object().put("id", "m{at}").put("group", name(at)).finish())
  }

  steps = List.filled_by(step_count, at => Step {
    name: name(at),
    group: name(at),
    seconds_per_carrier: 10,
  })

  limits = List.filled_by(limit_count, at => Limit {
    from: name(0),
    to: name(step_count - 1 - at),
    max_seconds: 1_000_000,
    on_expiry: Map.of_pairs([("rework_at", name(0))]),
  })

  route = Route { id: "r", steps, limits, max_reworks: 1 }
  post(api, "/routes", json.encode(route))
  post(api, "/routes", json.encode(Route { ..route, id: "no-margins" }))
}

fn load(api: web.Client, id: Str, route: Str = "r") -> List<Text> {
  sheets = List.filled_by(sheets_per_carrier, at => "{id}-{at}".pad_end(64, '_'))
  post(
    api,
    "/carriers",
    json.object().put("id", id).put("route", route).put("sheets", sheets).finish(),
  )
  sheets
}

fn start_first_step(api: web.Client, id: Str) {
  post(
    api,
    "/carriers/{id}/start",
    json.object().put("step", name(0)).put("machine", "m0").finish(),
  )
}

fn fill_factory(api: web.Client) {
  var loaded = List<(Text, List<Text>)>()
  for number in 0..full_carriers {
    id = "c{number}"
    loaded.push((id, load(api, id)))
    start_first_step(api, id)
    post(api, "/carriers/{id}/finish", json.object().put("step", name(0)).finish())
  }

  for (id, sheets) in loaded {
    for sheet in sheets[1..] {
      post(
        api,
        "/carriers/{id}/move",
        json.object().put("to", sheet).put("sheets", [sheet]).finish(),
      )
    }
  }

  for number in 0..spare_carriers - 1 { _ = load(api, "spare{number}") }

  _ = load(api, "other", "no-margins")
}

// The start at the end takes one forecast by limits, and two by targets.
fn try_margins(api: web.Client) {
  for at in 0..limit_count {
    margin = json.object().put("from", name(0)).put("to", name(step_count - 1 - at))
    post(api, "/routes/r/margins", margin.put("margin_seconds", 1_000_000).finish())
  }

  post(api, "/carriers/spare0/finish", json.object().put("step", name(0)).finish())
  if api.get_json<Risks>("/risks").count != full_carriers * sheets_per_carrier + 1 {
    panic("carriers are missing from the list of risks")
  }

  if api.get_json<Queue>("/machines/m0/queue?limit=2").order.any(entry => entry.status != "held") {
    panic("a carrier isn't held for its margin")
  }

  start_first_step(api, "other")
}

// The second of these is of a full carrier, with every limit running.
fn try_cancels(api: web.Client) {
  report = json.object().put("step", name(1)).finish()
  post(api, "/carriers/c0/cancel", report)
  post(api, "/carriers/other/finish", json.object().put("step", name(0)).finish())
  before = api.get_json<json.RawJson>("/carriers/other")
  post(
    api,
    "/carriers/other/start",
    json.object().put("step", name(1)).put("machine", "m1").finish(),
  )
  post(api, "/carriers/other/cancel", report)
  if api.get_json<json.RawJson>("/carriers/other") != before {
    panic("a cancel didn't undo its start")
  }
}

// Every carrier with a clock will expire before its last step.
fn try_stoppage(api: web.Client) {
  stop = json.object().put("until", time.format(Clock.now() + 1_000h))
  post(api, "/machines/m{step_count - 1}/stop", stop.finish())
  listed = api.get_json<Risks>("/risks?skip={full_carriers * sheets_per_carrier}")
  if listed.risks.map(each => each.risk) != ["late", "late"] {
    panic("glass behind a stoppage isn't late")
  }

  if api.get_json<Queue>("/machines/m0/queue?limit=2").order.any(entry => entry.status != "held") {
    panic("a carrier isn't held for a stoppage")
  }

  post(api, "/carriers/c0/start", json.object().put("step", name(1)).put("machine", "m1").finish())
}

fn main() {
  url = settings.url("URL") else panic("URL isn't set")
  var api = web.Client { site: web.site(url) }, server = start()
  token = api.post_json<Session>("/login", `{"name":"boss","password":"a long password"}`).token
  api.auth = web.bearer_from_secret(copy token, url)
  define_route(api)
  fill_factory(api)

  _ = exec.stop(server, :kill, 0s)
  server = start()
  sheet_count = (full_carriers + spare_carriers) * sheets_per_carrier
  if api.get_json<Totals>("/totals")
      != (Totals { started: sheet_count, in_progress: sheet_count }) {
    panic("sheets are lost")
  }

  if api.get_json<Queue>("/machines/m1/queue").waiting_count != full_carriers * sheets_per_carrier {
    panic("carriers are missing from the queue")
  }

  if api.get_json<Queue>("/machines/m0/queue?limit=2").order.any(entry => entry.status != "ready") {
    panic("a carrier is held for no reason")
  }

  start_first_step(api, "spare0")
  post(api, "/carriers/c0/start", json.object().put("step", name(1)).put("machine", "m1").finish())
  try_margins(api)
  try_cancels(api)
  try_stoppage(api)
  if exec.stop(server, :term, 10s) is not :exited(0) { panic("the server didn't stop cleanly") }
}
