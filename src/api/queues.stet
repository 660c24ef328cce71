// The endpoint for a machine's urgency order.
import error
import json { Json }
import server/http { Request, SignedIn }
import server/verbs { Verbs }
import /src/factory/holds
import /src/factory/names { Id }
import /src/planning
import /src/state { database }
import ./paging { Page }
import ./views { BreachView }

pub fn add_routes(edit router: http.Router<Text>) { router.read("GET /machines/:id/queue", show) }

// What a start would be told now. While the machine is busy or stopped, every carrier is `waiting`.
type Status = ready | held | waiting

data Entry { carrier: Text, step: Text, start_by: Moment?, status: Status, hold: BreachView? }
data QueueView is Json { waiting_count: Int, order: List<Entry>, expired: List<Text> }

fn show(_: SignedIn<Text>, request: Request, id: Id, page: Page) -> QueueView {
  now = Clock.now()
  database.read(request, state => {
    machine = error.found(state.machines.get(id))
    is_free = machine.stoppage is none and state.carrier_in(id) is none
    queue = planning.queue(state, machine.group, now)
    snapshot = planning.snapshot(state, now)
    order = page.cut_from(queue.in_order).map(job => {
      breach = if is_free { holds.hold(snapshot, job, id) } else { none }
      Entry {
        carrier: job.id,
        step: job.route.steps[job.step].name,
        start_by: job.start_by,
        status: if breach is not none { :held } else if is_free { :ready } else { :waiting },
        hold: breach.map(found => views.hold_view(state, found)),
      }
    })

    QueueView { waiting_count: queue.in_order.size, order, expired: queue.expired }
  })
}
