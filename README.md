# Glass Between Process Steps

In a display factory, glass can only wait so long between one step and the next. Cleaned glass, for
example, has to reach coating within a set time or be cleaned again. This HTTP service enforces such
limits. Engineers define the routes, and operators report what happens on the floor. The service
holds back glass that would probably expire in a queue, tells each machine what to take next, warns
of glass at risk, and decides between rework and scrap.

## How it works

Sheets of glass travel in **carriers**, which operators can split and merge. A carrier follows a
**route**, which is a list of steps, and each step is done by any one machine in a **group**. A
**stoppage** is a time when a machine isn't running.

A route's **limits** say how long glass may wait from the end of one step to the start of a later
one, and they may overlap. Each sheet has its own **clock** for every limit that's running on it. If
one runs out, the sheet has **expired**, and its **verdict** says whether to rework or scrap it.

To see trouble coming, the service makes a **forecast**. It plays the floor forward, with each step
taking its planned time, and each free machine taking the most urgent carrier. Glass that would
break a limit in the forecast is **late**. The most urgent carrier is the one with the earliest
**latest start**, which is the last moment at which it could start its step and still keep its
limits, if it met no more queues.

When an operator asks to start a step, the service may refuse, and the carrier is then **held**.
There are two reasons for a hold:

- A carrier is **held for its own sake** if the step would start a limit, and the forecast has the
  carrier's own glass late. It's better off waiting before that clock has started.
- A carrier is **held for other glass**, or **gives way**, if it can afford to wait, and its start
  would make another carrier's glass late.

An engineer can also give a limit a **margin**, which holds carriers sooner to keep time in hand.

## Running it

Build the server, and start it with a name and a password for its first admin:

    stet build
    ADMIN_NAME=boss ADMIN_PASSWORD='a long password' tmp/main

It listens on `$HOST:$PORT` (127.0.0.1:8080), and keeps its data in `$DATA` (data/). Run the calls
below in another shell, with curl 7.82 or later. They log in, add two machines and a route, load
carriers A and B, clean A, and then try to clean B.

    token=$(curl -s 127.0.0.1:8080/login --json '{"name":"boss","password":"a long password"}' |
      sed 's/.*"token":"\([^"]*\)".*/\1/')
    api() { curl -s -w '\n' -H "Authorization: Bearer $token" "127.0.0.1:8080$1" ${2:+--json "$2"}; }

    api /machines '{"id":"washer","group":"washers"}'
    api /machines '{"id":"coater","group":"coaters"}'
    api /routes '{"id":"panel","max_reworks":2,
      "steps":[{"name":"clean","group":"washers","seconds_per_carrier":60},
               {"name":"coat","group":"coaters","seconds_per_sheet":1000}],
      "limits":[{"from":"clean","to":"coat","max_seconds":1800,"on_expiry":{"rework_at":"clean"}}]}'
    api /carriers '{"id":"A","route":"panel","sheets":["a1","a2"]}'
    api /carriers '{"id":"B","route":"panel","sheets":["b1","b2"]}'
    api /carriers/A/start '{"step":"clean","machine":"washer"}'
    api /carriers/A/finish '{"step":"clean"}'
    api /machines/coater/queue
    api /carriers/B/start '{"step":"clean","machine":"washer"}'

The last call gets 409, because B is held for its own sake. A needs the coater for 2,000 seconds, so
B would wait behind it for longer than the 1,800 that its limit allows:

    {"error":"held","message":"A limit is projected to break.",
     "hold":{"carrier":"B","from":"clean","to":"coat","max_seconds":1800,"projected_seconds":1940}}

Once A has been coated, the same start gets 200:

    api /carriers/A/start '{"step":"coat","machine":"coater"}'
    api /carriers/A/finish '{"step":"coat"}'
    api /carriers/B/start '{"step":"clean","machine":"washer"}'

## Endpoints

An engineer may do all that an operator may, and an admin all that an engineer may. Times are RFC
3339, and a field that has no value is left out. A refusal is `{"error": code, "message": text}`.
Send an `Idempotency-Key` header with a report to make it safe to retry.

| Who | Endpoint | Body or query | What it does |
|-|-|-|-|
| anyone | `POST /login` | `name`, `password` | Returns a bearer `token` |
| anyone | `GET /healthz` | | Says that the server is up |
| operator | `POST /logout` | | Ends the session |
| operator | `POST /password` | `old_password`, `password` | Changes the caller's password |
| admin | `POST /members` | `name`, `password`, `role` | Adds an `operator`, `engineer` or `admin` |
| admin | `GET /members`, `DELETE /members/:id` | | Lists or removes members |
| engineer | `POST /machines` | `id`, `group` | Adds a machine |
| engineer | `POST /routes` | `id`, `steps`, `limits`, `max_reworks` | Adds a route, as in the example. `on_expiry` may also be `"scrap"` |
| engineer | `POST /routes/:id/margins` | `from`, `to`, `margin_seconds` | Sets the margin of each limit between those steps, and returns the route |
| operator | `GET /machines`, `GET /routes/:id` | | Shows them, with each limit's `margin_seconds` |
| operator | `POST /machines/:id/stop` | `until`, if known | Reports a stoppage, or revises its end |
| operator | `POST /machines/:id/resume` | | Ends the stoppage |
| operator | `GET /machines/:id/queue` | `skip`, `limit` | The urgency order, with each carrier `ready`, `held`, or `waiting` for the machine |
| operator | `GET /risks` | `skip`, `limit` | The glass at risk, and a `count` of all such carriers |
| operator | `POST /carriers` | `id`, `route`, `sheets` | Starts new sheets |
| operator | `POST /carriers/:id/start` | `step`, `machine` | Starts a step, or gets 409 `held` or `expired` |
| operator | `POST /carriers/:id/cancel` | `step` | Undoes the step's start, or gets 409 `wrong_step` or `not_started` |
| operator | `POST /carriers/:id/finish` | `step`, and `at` if it's late | Ends the step, and starts its limits |
| operator | `POST /carriers/:id/move` | `sheets`, `to` | Splits sheets into an empty carrier, or merges them into a loaded one |
| operator | `POST /carriers/:id/rework` | `step` | Sends the carrier back, if that's every sheet's verdict |
| operator | `POST /carriers/:id/scrap` | `sheets`, `reason` | Scraps `damaged` sheets, or `expired` ones whose verdict is scrap |
| operator | `GET /carriers` | `only_expired`, `from`, `limit` | Lists carriers. Pass a page's `next` as `from` |
| operator | `GET /carriers/:id`, `GET /sheets/:id` | | Each sheet's clocks, rework count and `verdict`: `in_time`, `rework` or `scrap` |
| operator | `GET /totals` | | Sheets started, in progress, finished and scrapped |

**When you report a stoppage, give an `until` whenever you can.** Without one, glass that can't get
past the machine counts as lost, and other carriers may take the machines that it needs. It can then
expire even though the stoppage turns out to be short.

## The rules in detail

These sections say how the service decides, and where it falls short. NOTES.md has the finer rules.

### Giving way

A carrier that can afford to wait is held if its start would make another carrier's sheet late, or
make a late one miss an earlier step. The forecast expects that, so no carrier is held on account of
one that would be held for it. A carrier with no running clock can always afford to wait.

**A carrier with a running clock can afford to wait if it could go last.** That means that its
latest start is no sooner than the time at which all the other work in its area would be over, if
that were done one step at a time. A carrier that could go last is left out of that work for the
rest, so any number can line up.

- An **area** is the groups of machines that the routes in use pass between while a limit is
  running.
- The work is what's left of each step that's running, and each step that a carrier has still to
  start under a limit. It's counted from when every group in the area has a machine back from its
  stoppage, and any glass that's being worked on for it elsewhere has arrived.
- If the forecast has one of the carrier's own sheets late all the same, it isn't held for other
  glass. A sheet that's only stranded by a stoppage with no `until` doesn't count, as it's lost
  either way.

The rule is cautious, since it takes no credit for machines that work side by side. **Carriers can
still hold each other** when none of them could go last, and each would break a limit if the other
went on too. That happens if there are too many for the time: with a day to spare, 90 carriers that
each need 16 minutes take turns, but 91 all hold each other. It also happens if the area has other
work that takes longer than they can spare, such as a long step or a long stoppage, or more carriers
than could go one after another. The service gives none of them up. Look in `/risks`, and merge or
scrap. For the same reasons, a carrier in a crowded area may be let onto a machine that more urgent
glass needs, so follow the order there.

### Carriers that can't start

A carrier that can't start won't take a machine, so the forecast shouldn't expect it to. Before each
forecast, the service judges every carrier against just the stoppages and the steps now running.

- **If every sheet will have expired by its turn,** the carrier delays nobody from that step on, and
  is still `late`. If any sheet will be in time, it counts in full, even if it's into its margin.
- **If it's held for its own sake,** it delays nobody until that hold would lift. It's `late` only
  if that's too late for it. Its own start is still judged as if it went straight on.

Steps that a carrier will never start don't count as work, or toward an area, when the service works
out who could go last.

**Where it depends on which waiting carrier goes first, a carrier still counts** as if it would
start, since a wrong guess would let in glass that then expires. Glass can then be held, or called
`late`, on its account. A hold for a limit that only starts at a later step can be such a case, for
two reasons:

- A queue on the way can lift the hold. So the service allows for such holds only if a forecast
  without them has one of their carriers late, and then it allows for them all. During a stoppage,
  it also allows for the hold of a carrier that has the time to wait until its way is clear.
- The hold lifts early if the carrier could go last at a step on the way. That's taken to be
  possible once its own machines are free, though other work in its area may put it off.

### Margins

Holds alone fill a queue right up to its limit, so any slip loses glass. An engineer can keep time
in hand with a margin, which applies at once. A limit's **target** is `max_seconds` less its margin.
If a carrier's own machine time between the two steps is longer, that's its target, up to
`max_seconds`.

A start that the limits allow is judged again by the same rules, with targets in place of limits,
also in working out who could go last. **That holds only a carrier that can afford to wait,** judged
by targets, whether for its own sake or for other glass. Such a hold also has the `margin_seconds`
of the limit that it names. Clocks, deadlines, verdicts, `start_by` and the order go by the real
limits, so glass that's past its target is still in time.

### Glass at risk

`GET /risks` lists each carrier at most once, even if it's in a machine:

    {"count":1,"risks":[{"risk":"in_margin","carrier":"A","from":"clean","to":"coat",
     "max_seconds":1800,"margin_seconds":900,"projected_seconds":1200,
     "deadline":"2027-01-07T09:30:00.000Z"}]}

A carrier's `risk` is `late` if the forecast has one of its sheets late. Otherwise it's `in_margin`
if the forecast by targets has one miss its target. Expired sheets don't count. An entry names a
limit as a hold would, and its `deadline` is when that limit would really run out. The list has
`late` carriers first, and then goes by the earliest `deadline`, and then by id.

- Glass that will expire for want of a machine is listed under the first step that it would miss,
  even if an outer limit runs out sooner. The entry's `deadline` is then too late, so **trust the
  carrier's own `deadline`,** from `GET /carriers/:id`.
- Glass that will expire while it's held for its own sake is listed under the running limit that
  runs out first, and not the limit that it's held for. `projected_seconds` is the wait that it
  would have if it went on when its way is clear, and is left out unless that's known and over the
  limit.
- **A carrier isn't listed `in_margin` if its entry would project a wait over `max_seconds`.** Fewer
  carriers give way by targets than really will, and the forecast by limits has ruled that wait out.

### Cancelling a start

A start that was reported by mistake can be cancelled until its finish is reported. The machine is
empty at once, and the carrier waits for the same step again. **Its sheets get back the clocks that
the start stopped,** with their first deadlines, since the glass never had the step. So cancel
promptly, and look at the reply's `expired_count`.

### Names

Unicode can spell a Korean syllable or an accented letter composed, as one character, or decomposed,
as several. Both spellings of a step or a group are one name, and replies show it composed.

## Size and speed

The service allows 1,000 machines, 5,000 loaded carriers, 100 sheets in a carrier, and 100 steps and
50 limits in a route. It was timed on three large floors:

- **Many sheets** has 495,000 sheets, each under four limits.
- **Many limits** has 5,000 carriers, each under 50 limits on a route of 100 steps.
- **Both** is the same as Many limits, but with every carrier full.

| | Many sheets | Many limits | Both |
|-|-|-|-|
| A start, with no margins | about 40 ms | up to 0.3 s, or 0.5 s if any glass would be late | up to 0.8 s |
| A start, with margins | about 45 ms | about 0.7 s, or up to 1.5 s if any glass would miss a target | up to 1.8 s |
| `GET /risks`, with margins | about 40 ms | about 0.8 s | about 1 s |
| The server's memory | 180 MB | not recorded | 1.4 GB |

- Each entry on a page of the urgency order takes as long as a start. A request is cut off after
  30 s, so ask for small pages on such a floor.
- Other reports wait for a start, which is refused after 5 s.
- A start takes longer if the sheets in each carrier have different clocks.
- Margins cost nothing until there's glass on a route that has one. A start then takes up to twice
  as many forecasts.
- Finding the carriers that can't start adds about 20 ms on Many limits. A hold for a limit that
  starts at a later step can take one more forecast, which made a start take 0.7 s there.
- A carrier in a machine keeps a copy of its clocks for a cancel. That adds up to 270 MB if all
  1,000 machines hold full carriers under 50 limits. A cancel takes about 3 ms.

## Upgrading

**Back up the data before you upgrade.** This build opens what earlier ones saved, but builds from
before cancels or composed names won't open the data afterward.

- Names that earlier builds saved are composed as they're read.
- Builds from before cancels didn't keep the clocks that a start stopped. If one of them saved a
  start, and a limit ends at that step, a cancel gets 409 `clocks_unknown`. That step can only be
  finished.

## How it's checked

`stet prove` checks the proofs, and `stet test --scripts` runs the tests. The numbers in brackets
are those of the rules in NOTES.md. The proofs are about what's saved, and assume that Stet's store
works as its authors say.

**Reading a request and writing its reply are only tested.** That covers whether a valid request is
accepted, whether the carrier, sheets, limits and times that are saved are the ones that were sent,
and whether the reply shows them truly.

### Proved of every endpoint
These hold for any data that this server has saved, beginning from an empty folder.

- (1) No step starts on a carrier that holds a sheet whose clock has run out.
- (2) No step starts unless the hold decision, below, has let it. Its machine is in the step's
  group, running and empty.
- (3) A new sheet has no clocks or reworks, and only these reports change them:
  - A start stops just the clocks that end at its step.
  - A finish adds just those that begin there. They run from some time between the step's start and
    the report. That it's the reported time is only tested.
  - A rework counts once, and drops just the clocks of the steps that it repeats.
  - A cancel gives back the clocks from before the start, and the carrier keeps its wait so far.
- (3) A split or a merge changes no sheet's route, step, clocks or rework count.
- (4) Each sheet is in exactly one place, and finishing or scrapping is final. The totals count the
  sheets that really started, finished and were scrapped, and add up with those in carriers. A sheet
  finishes only from a machine at its route's last step.
- (5) No sheet is over its route's rework allowance. Only expired glass is reworked, and it goes
  back just far enough. A sheet is scrapped as expired only if a limit has run out and rework isn't
  allowed. That a sheet is damaged is the operator's word.
- (7) A route's definition never changes, and is never removed.

### Proved of the hold decision
It's proved that holds follow the forecast, but not that the forecast is right, and a wrong one can
cost glass. **These are only tested:** the forecast's waits and who it finds late, by limits or by
targets; who can't start, and until when; who could go last; the estimate of when a running step
ends; and that a hold ever lifts.

- (2) The forecast is given every machine, what's in it and when it should be free, and every
  carrier that waits under a limit, with its unexpired sheets' clocks and its route's margins. The
  start in question takes its machine for the step's planned time.
- (2) At a step that starts a limit, a carrier is held if the forecast has its own glass late.
- (2) A carrier that can afford to wait is held if the forecast says that its start would make
  another carrier's sheet late, or late at an earlier step. If it can't afford to, the limits never
  hold it for other glass.
- (2) Nothing is held unless a forecast finds a broken limit or target. A hold's projected wait, if
  it has one, is over its limit, less the margin if it shows one.
- (8) A carrier with a running clock isn't held for other glass if the forecast, without its start,
  has its own sheets late. Sheets that it expects never to get past a stoppage don't count. For a
  hold by a margin, "late" means past a target.
- (11) A margin holds only a carrier that can afford to wait, judged by targets, and holds it by the
  rules above, with targets in place of limits. That it could also wait by the real limits is only
  tested.
- (11) A target is never over its limit. It leaves time for the carrier's own steps, as far as the
  limit does. Adding up that time is only tested.
- (12) A start that the limits hold is held for the same reason with margins. That the forecast by
  limits ignores margins is only tested.

### Proved of the other decisions
- (5) A verdict is scrap exactly when a limit has run out and either that limit or the sheet's
  rework count forbids rework. After a rework, none of the sheets is expired.
- (6) A machine's order has each carrier that waits for its group exactly once, except that those
  with expired sheets are listed apart. It's sorted by latest start, then by the longest wait, then
  by id. The latest start is the last that keeps every sheet's clocks if no later step has a queue.
  Cutting the order into pages, and each entry's status, are only tested.
- (12) Setting a margin changes nothing that's stored except margins. That it sets the right one,
  and leaves the others alone, is only tested.
- (13) A cancel changes nothing that's stored but its own carrier, and nothing at all if it's
  refused. A carrier that has just started can always be cancelled, and is then exactly as it was,
  with the same deadlines.
- (15) An `in_margin` entry's wait is never over its limit. Who is listed is only tested.
- A move takes exactly the named sheets.
- The check on a new name refuses it exactly when it has over 64 characters once composed. That new
  machines and routes go through that check, and that an empty name is refused, are only tested.

### Checked on every change
The server refuses to save a change that fails one of these checks.

- (7) Only engineers add machines and routes, and a machine stays in its group. These aren't proved.
- (7) Only engineers set margins, and each is on a limit of its route, and not over it.
- No machine holds two carriers, and there are at most 1,000 machines and 5,000 loaded carriers.
- Rules 1, 3, 4 and 5, and that a route never changes, are checked as well as proved. The tests
  break each of these checks on purpose.

### Only tested
- In 350 random factories, driven by real reports, each forecast and each hold matches a
  minute-by-minute model of each sheet in who is late, under which limit and after how long a wait.
  The test fails unless it meets the hard cases: merged carriers with mixed clocks, partly expired
  carriers, paused steps, carriers that give way with a clock running, holds for carriers that are
  already late, carriers that never start, and those that are held for a time.
- On 1,000 random floors that are set up directly, with every carrier counted as if it would start,
  the forecast names the same late carriers as a second model.
- In 150 random factories whose margins change while glass is under way, the forecast by targets,
  each hold by a margin and the list of glass at risk also match the first model. Each carrier that
  a margin holds there could also afford to wait by the real limits.
- (14) On 2,000 random floors with stoppages, each carrier is also followed alone through real
  starts. One that never starts is `late`, and changes no hold or risk of any other. On 2,000 more,
  a lone carrier is `late` just if it goes on to expire, and on another 2,000, one that's held until
  then is listed with that moment.
- (16) Every name in every request is spelled at random. The conversion of saved names is tested by
  itself, and opening an earlier build's data was tried by hand.
- (11) In 1,000 factories with random margins, no margin holds a carrier that's alone.
- (9) In 100 factories of split carriers with time to spare, some machine is always at work until
  all the glass has finished. In 100 more, none expires when operators also try carriers out of
  turn. Both are also tried with random margins.
- (10) Every sheet finishes and none expires in 300 factories where steps take their planned time,
  operators start each carrier as soon as the order has it first and ready, and there are no splits,
  merges, stoppages or cancels. That's so in another 300 with random margins, and in 300 whose
  margins keep changing.
- Clocks, verdicts and rework counts match a plain model through random reports, with cancels.
- The example above runs as it's written.
- Other tests cover which routes and margins are refused, who may call each endpoint, and operators
  who act at once. They also show that an acknowledged report survives crashes, power failures and a
  bad disk.
