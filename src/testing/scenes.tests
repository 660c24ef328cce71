// Helpers for tests that run the real server on a simulated network, disk and clock.
import json
import time
import server/scenarios { Reply, TestClient, anonymous, as_user }
import ../main
import ./routes { TestRoute, panel }

pub fn with_server(scene: fn()) {
  scenarios.run(main.main, settings: ["ADMIN_NAME=boss", "ADMIN_PASSWORD=boss password"], scene)
}

pub fn logged_in(name: Str) -> TestClient {
  as_user(name)
    .with_login(anonymous().post("/login", "name={name}&password={name}+password", :form))
}

pub fn add_member(name: Str, role: Str) -> Reply {
  member = json.object().put("name", name).put("password", "{name} password").put("role", role)
  logged_in("boss").post("/members", member.finish())
}

// Adds a member, and logs them in.
pub fn hire(name: Str, role: Str) -> TestClient {
  expect add_member(name, role).status() == 201
  logged_in(name)
}

// A reply's status, followed by its error code if it has one.
pub fn outcome(reply: Reply) -> Text {
  status = reply.status()
  if status < 400 { "{status}" } else { "{status} {reply.text_at("error")}" }
}

pub fn post_machine(id: Str, group: Str) -> Reply {
  logged_in("boss").post("/machines", json.object().put("id", id).put("group", group).finish())
}

pub fn add_machine(id: Str, group: Str) { expect post_machine(id, group).status() == 201 }

pub fn post_route(engineer: TestClient, route: TestRoute) -> Reply {
  engineer.post("/routes", json.encode(route))
}

pub fn add_route(route: TestRoute) { expect post_route(logged_in("boss"), route).status() == 201 }

// Sets up these routes and one machine in each group, and returns an operator.
pub fn open_factory(routes: [TestRoute] = [panel]) -> TestClient {
  for id in ["washer", "coater", "oven", "cutter"] { add_machine(id, "{id}s") }
  for route in routes { add_route(route) }

  hire("oh", "operator")
}

pub fn post_load(operator: TestClient, route: TestRoute, id: Str, sheets: [Text]) -> Reply {
  form = json.object().put("id", id).put("route", route.id).put("sheets", sheets)
  operator.post("/carriers", form.finish())
}

pub fn sheet_ids(prefix: Str, count: Size) -> List<Text> {
  List.filled_by(count, i => "{prefix}{i}")
}

// Unless its sheets are given, carrier A has A1 and A2.
pub fn load_carrier(operator: TestClient, route: TestRoute, id: Str, sheets: List<Text>? = none) {
  expect post_load(operator, route, id, sheets else ["{id}1", "{id}2"]).status() == 201
}

// The totals, as "started = in progress + finished + scrapped".
pub fn sheet_totals(operator: TestClient) -> Text {
  reply = operator.get("/totals")
  parts = ["in_progress", "finished", "scrapped"].map(name => "{reply.int_at(name)}")
  "{reply.int_at("started")} = {parts.join(" + ")}"
}

pub fn start_on(operator: TestClient, id: Str, step: Str, machine: Str) -> Reply {
  start = json.object().put("step", step).put("machine", machine)
  operator.post("/carriers/{id}/start", start.finish())
}

pub fn cancel_at(operator: TestClient, id: Str, step: Str) -> Reply {
  operator.post("/carriers/{id}/cancel", json.object().put("step", step).finish())
}

pub fn finish_at(operator: TestClient, id: Str, step: Str) -> Reply {
  operator.post("/carriers/{id}/finish", json.object().put("step", step).finish())
}

// Starts a step and finishes it at once.
pub fn run_step(operator: TestClient, id: Str, step: Str, machine: Str) {
  expect outcome(start_on(operator, id, step, machine)) == "200"
  expect finish_at(operator, id, step).status() < 300
}

// Loads a carrier, and runs its first step on the machine that `open_factory` added for that.
pub fn load_past_first_step(
  operator: TestClient,
  route: TestRoute,
  id: Str,
  sheets: List<Text>? = none,
) {
  load_carrier(operator, route, id, sheets)
  first = route.steps[0]
  run_step(operator, id, first.name, first.group.trim_suffix("s"))
}

pub fn move_to(operator: TestClient, id: Str, target: Str, sheets: [Text]) -> Reply {
  operator.post(
    "/carriers/{id}/move",
    json.object().put("sheets", sheets).put("to", target).finish(),
  )
}

pub fn rework_at(operator: TestClient, id: Str, step: Str) -> Reply {
  operator.post("/carriers/{id}/rework", json.object().put("step", step).finish())
}

pub fn scrap_as(operator: TestClient, id: Str, reason: Str, sheets: [Text]) -> Reply {
  scrap = json.object().put("sheets", sheets).put("reason", reason)
  operator.post("/carriers/{id}/scrap", scrap.finish())
}

pub fn stop_for(operator: TestClient, machine: Str, length: Duration) -> Reply {
  stop = json.object().put("until", time.format(Clock.now() + length))
  operator.post("/machines/{machine}/stop", stop.finish())
}

pub fn set_margin(engineer: TestClient, route: Str, from: Str, to: Str, seconds: Int) -> Reply {
  margin = json.object().put("from", from).put("to", to).put("margin_seconds", seconds)
  engineer.post("/routes/{route}/margins", margin.finish())
}

// Sets a margin that has to be accepted.
pub fn keep_in_hand(route: TestRoute, from: Str, to: Str, seconds: Int) {
  expect set_margin(logged_in("boss"), route.id, from, to, seconds).status() == 200
}

// One field of each entry in a machine's order.
pub fn column(operator: TestClient, path: Str, field: Str) -> List<Text> {
  reply = operator.get(path)
  List.filled_by(reply.int_at("order.size"), i => reply.text_at("order.{i}.{field}"))
}

// A machine's order, as in "A ready, B held".
pub fn statuses(operator: TestClient, machine: Str) -> Text {
  path = "/machines/{machine}/queue"
  (ids, found) = (column(operator, path, "carrier"), column(operator, path, "status"))
  List.filled_by(ids.size, at => "{ids[at]} {found[at]}").join(", ")
}

// The limit that a held start names, as in "A coat-rinse 120".
pub fn held_for(reply: Reply) -> Text {
  expect outcome(reply) == "409 held"
  limit = "{reply.text_at("hold.from")}-{reply.text_at("hold.to")}"
  "{reply.text_at("hold.carrier")} {limit} {reply.int_at("hold.max_seconds")}"
}

// A page of the list of glass at risk, as in "2: F late, P in_margin".
pub fn risks(operator: TestClient, query: Str = "") -> Text {
  reply = operator.get("/risks{query}")
  entries = List.filled_by(reply.int_at("risks.size"), at => {
    "{reply.text_at("risks.{at}.carrier")} {reply.text_at("risks.{at}.risk")}"
  })

  "{reply.int_at("count")}: {entries.join(", ")}"
}

// The limit that a risk names, as in "X late clean-coat".
pub fn risk_at(listed: Reply, at: Int) -> Text {
  fields = ["carrier", "risk", "from", "to"].map(name => listed.text_at("risks.{at}.{name}"))
  "{fields[0]} {fields[1]} {fields[2]}-{fields[3]}"
}

// Calls take a little time, so a projected wait may be a second or two off.
pub fn is_about(seconds: Int, expected: Int) -> Bool { (seconds - expected).abs() <= 2 }
