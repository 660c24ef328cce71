// The endpoint for a machine's urgency order.
import error
import json { Json }
import server/http { Request, SignedIn }
import server/verbs { Verbs }
import /src/factory/names { Id }
import /src/planning
import /src/state { database }

pub fn add_routes(edit router: http.Router<Text>) { router.read("GET /machines/:id/queue", show) }

type PageSize = Int where 1 <= it <= 50
data Wanted is http.Query { skip: Size = 0, limit: PageSize = 10 }

data Entry { carrier: Text, step: Text, start_by: Moment? }
data QueueView is Json { waiting_count: Int, order: List<Entry>, expired: List<Text> }

fn show(_: SignedIn<Text>, request: Request, id: Id, wanted: Wanted) -> QueueView {
  now = Clock.now()
  database.read(request, state => {
    queue = planning.queue(state, error.found(state.machines.get(id)).group, now)
    page = queue.in_order[min(wanted.skip, queue.in_order.size)..].first_items(wanted.limit)
    order = page.map(job => Entry {
      carrier: job.id,
      step: job.route.steps[job.step].name,
      start_by: job.start_by,
    })

    QueueView { waiting_count: queue.in_order.size, order, expired: queue.expired }
  })
}
