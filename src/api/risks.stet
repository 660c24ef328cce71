// The endpoint for the list of glass at risk.
import format
import json { Json }
import time
import server/http { Request, SignedIn }
import server/verbs { Verbs }
import /src/factory/risks { Level, Risk, at_risk }
import /src/planning
import /src/state { State, database }
import ./paging { Page }
import ./views { BreachView }

pub fn add_routes(edit router: http.Router<Text>) { router.read("GET /risks", list) }

// A clock may start after a stoppage that lasts until the year 9999. `time.format` keeps its
// deadline within RFC 3339.
data Entry { risk: Level, limit: format.Flat<BreachView>, deadline: Text }
data RiskPage is Json { count: Int, risks: List<Entry> }

fn list(_: SignedIn<Text>, request: Request, page: Page) -> RiskPage {
  now = Clock.now()
  database.read(request, state => {
    found = at_risk(planning.snapshot(state, now))
    RiskPage { count: found.size, risks: page.cut_from(found).map(risk => entry(state, risk)) }
  })
}

fn entry(state: State, risk: Risk) -> Entry {
  Entry {
    risk: risk.level,
    limit: format.Flat(views.breach_view(state, risk.miss.breach, shows_margin: true)),
    deadline: time.format(risk.miss.deadline),
  }
}
