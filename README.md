# Glass Between Process Steps

An HTTP service that enforces waiting limits between display manufacturing steps. Engineers define
routes with overlapping limits, and operators report steps, stoppages, splits and merges. The
service keeps every sheet's clocks, holds back a carrier that would probably expire in a queue,
gives each machine an urgency order, and decides between rework and scrap. NOTES.md has the open
questions and the finer rules.

## Running it

    stet build
    ADMIN_NAME=boss ADMIN_PASSWORD='a long password' tmp/main

It listens on `$HOST:$PORT` (127.0.0.1:8080), and keeps its data in `$DATA` (data/). In another
shell:

    token=$(curl -s 127.0.0.1:8080/login --json '{"name":"boss","password":"a long password"}' |
      sed 's/.*"token":"\([^"]*\)".*/\1/')
    api() { curl -s -w '\n' -H "Authorization: Bearer $token" "127.0.0.1:8080$1" ${2:+--json "$2"}; }

    api /machines '{"id":"washer","group":"washers"}'
    api /machines '{"id":"coater","group":"coaters"}'
    api /routes '{"id":"panel","max_reworks":2,
      "steps":[{"name":"clean","group":"washers","seconds_per_carrier":60},
               {"name":"coat","group":"coaters","seconds_per_sheet":1000}],
      "limits":[{"from":"clean","to":"coat","max_seconds":1800,"on_expiry":{"rework_at":"clean"}}]}'
    api /carriers '{"id":"A","route":"panel","sheets":["a1","a2"]}'
    api /carriers '{"id":"B","route":"panel","sheets":["b1"]}'
    api /carriers/A/start '{"step":"clean","machine":"washer"}'
    api /carriers/A/finish '{"step":"clean"}'
    api /machines/coater/queue
    api /carriers/B/start '{"step":"clean","machine":"washer"}'

The last call gets 409, because B would wait behind A for longer than its limit:

    {"error":"held","message":"A limit is projected to break.",
     "hold":{"carrier":"B","from":"clean","to":"coat","max_seconds":1800,"projected_seconds":1940}}

## Endpoints

An engineer may do all that an operator may, and an admin all that an engineer may. Times are RFC
3339, and a field that has no value is left out. A refusal is `{"error": code, "message": text}`.
Send an `Idempotency-Key` header with a report to make it safe to retry.

| Who | Endpoint | Body or query | What it does |
|-|-|-|-|
| anyone | `POST /login` | `name`, `password` | Returns a bearer `token` |
| anyone | `GET /healthz` | | Says that the server is up |
| operator | `POST /logout` | | Ends the session |
| operator | `POST /password` | `old_password`, `password` | Changes the caller's password |
| admin | `POST /members` | `name`, `password`, `role` | Adds an `operator`, `engineer` or `admin` |
| admin | `GET /members`, `DELETE /members/:id` | | Lists or removes members |
| engineer | `POST /machines` | `id`, `group` | Adds a machine |
| engineer | `POST /routes` | as above | Adds a route. `on_expiry` may also be `"scrap"` |
| operator | `GET /machines`, `GET /routes/:id` | | Shows them |
| operator | `POST /machines/:id/stop` | `until`, if known | Reports a stoppage, or revises its end |
| operator | `POST /machines/:id/resume` | | Ends the stoppage |
| operator | `GET /machines/:id/queue` | `skip`, `limit` | The urgency order, with each carrier `ready`, `held`, or `waiting` for the machine |
| operator | `POST /carriers` | `id`, `route`, `sheets` | Starts new sheets |
| operator | `POST /carriers/:id/start` | `step`, `machine` | Starts a step, or gets 409 `held` or `expired` |
| operator | `POST /carriers/:id/finish` | `step`, and `at` if it's late | Ends the step, and starts its limits |
| operator | `POST /carriers/:id/move` | `sheets`, `to` | Splits sheets into an empty carrier, or merges them into a loaded one |
| operator | `POST /carriers/:id/rework` | `step` | Sends the carrier back, if that's every sheet's verdict |
| operator | `POST /carriers/:id/scrap` | `sheets`, `reason` | Scraps `damaged` sheets, or `expired` ones whose verdict is scrap |
| operator | `GET /carriers` | `only_expired`, `from`, `limit` | Lists carriers. Pass a page's `next` as `from` |
| operator | `GET /carriers/:id`, `GET /sheets/:id` | | Each sheet's clocks, rework count and `verdict`: `in_time`, `rework` or `scrap` |
| operator | `GET /totals` | | Sheets started, in progress, finished and scrapped |

It allows 1,000 machines, 5,000 loaded carriers, 100 sheets in a carrier, and 100 steps and 50
limits in a route. With 495,000 sheets under four limits each, a start took about 40 ms, and the
server 180 MB. With 5,000 carriers each under 50 limits for 100 steps, a start took 0.3 s, and so
did each entry on a page of the urgency order.

## How it's checked

**Proved of every endpoint**
- No step starts on a carrier that holds a sheet whose clock has run out.
- Sheets started always change by exactly as much as those in progress, finished and scrapped.

**Proved of the functions that decide.** That the endpoints pass them the right values is only tested.
- Finishing a step gives each sheet a clock for every limit that begins there.
- A split or a merge moves exactly the named sheets, with their clocks and rework counts unchanged.
- A verdict is scrap exactly when a limit has run out and either that limit or the sheet's rework
  count forbids rework. Otherwise rework goes back just far enough, and leaves no sheet expired or
  over the allowance. Only a sheet whose verdict is scrap is scrapped as expired.
- A carrier doesn't start a limit if the forecast says that it would break one, and none is held if
  the forecast finds no broken limit. The forecast, and gathering its data, are only tested.
- The urgency order is sorted by latest start, and drops no carrier that it's given. Working out the
  latest start, and finding the carriers, are only tested.

**Checked on every change,** which is refused if it fails
- Each sheet is in exactly one place, and finishing or scrapping is final.
- A sheet that changes carriers keeps its route, step, clocks and rework count.
- No sheet is over its route's rework allowance, and no machine holds two carriers.
- Only engineers add machines and routes, and a route never changes.

**Only tested**
- The forecast names the same late carriers as a minute-by-minute model, in 1,000 random factories.
- In 100 more, where steps take their planned time and operators follow the order, every sheet
  finishes and none expires.
- Clocks, verdicts and rework counts match a plain model through random reports.
- Who may call each endpoint, operators who act at once, and that an acknowledged report survives
  crashes, power failures and a bad disk.
