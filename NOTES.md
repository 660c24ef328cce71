# Notes

## Rules that must always hold
README.md explains the words used here, and says by these numbers how each rule is checked.

1. Expired glass never starts another step until it has been sent back for rework.
2. A carrier is held if its projected wait would break a limit.
3. Each sheet keeps its own clocks and rework count through every split and merge.
4. Sheets started always equal sheets in progress, finished and scrapped, and each sheet is in
   exactly one place.
5. No sheet is reworked more often than its route allows, and none is scrapped as expired while
   rework could save it.
6. A machine's urgency order never puts a carrier ahead of one that has less time to spare.
7. Only engineers define routes and machines and set margins, and a route's definition never
   changes.
8. A carrier is held for other glass only while it can afford to wait, and so only while the
   forecast says that its own sheets lose nothing by waiting.
9. Carriers that could go last never hold each other while the machines stand idle. When none of
   them could, because there are too many or their area has other long work, they may. README.md
   gives this limit, under "Giving way".
10. Whatever the margins, when steps take their planned time, operators follow the order, and
    nothing is split, merged or stopped, every sheet finishes and none expires.
11. A margin only delays glass that has time to spare. It never holds a carrier that can't afford to
    wait, or one that would have the floor to itself with every machine running.
12. Setting a margin changes no clock, verdict or place in an order, and lets no start through that
    would be held without margins.
13. A cancel changes no total and no other carrier's sheets, and nothing at all if it's refused.
14. No glass is held, or called `late`, on account of a step that a stoppage will keep another
    carrier from starting. README.md gives the limit of this, under "Carriers that can't start".
15. An `in_margin` entry never projects a wait over its limit.
16. Whether a name is composed or decomposed never changes what a request does.

## Other rules

### Clocks, rework and scrap
- A clock runs through stoppages and the server's downtime. A start at the deadline itself is in
  time. Time is the server's, and a start can't be reported late, so a report that comes after the
  deadline is refused as expired.
- One expired sheet stops its whole carrier, until it's moved out or scrapped.
- A verdict is worked out when it's asked for, so it can worsen until an operator acts on it. A
  sheet counts as in progress until its scrapping is reported.
- If several limits have run out, scrap wins, and then the earliest rework step. That counts as one
  rework. The allowance, `max_reworks`, is for each sheet over its whole route.
- Rework drops the clocks of the steps that it repeats, even a clock whose limit would scrap, and
  clocks from earlier steps run on. It reopens a limit that the sheet has met only if it repeats the
  step that starts it. So if recoating needs a fresh cleaning, the rework step has to be cleaning.

### Holds and the order
- The order is advice, and an operator may start any carrier that isn't held. Nobody overrides a
  hold or an expiry. All machines in a group share one order, and carriers with no clock come last.
- For a carrier's own sake, every limit counts, running or still to come. So it may be held even
  until a running limit scraps it.
- A carrier gives way at any step, for as long as it can afford to. So one with no clock may wait
  for as long as more urgent glass keeps coming, and new glass may be let in ahead of glass that has
  time to spare, until that time is needed.
- A hold isn't stored, and lifts as soon as the forecast allows the start. A start at one machine
  can lift a hold at another.
- A hold names a limit that ends at the first step that the late sheets would reach too late, with
  the wait of the oldest. If they would never get there, it names the first to run out, or by
  targets the first to pass its target. Sheets in other carriers that would miss that step anyway
  don't count.

### The forecast
- It follows each carrier until no clock is running on it, through limits that follow on from each
  other. It allows no time for transport, so engineers should put that in a step's time.
- A step takes `seconds_per_carrier`, plus `seconds_per_sheet` for each sheet. A stoppage pauses it,
  but its finish may still be reported. Scrapping some of its sheets doesn't shorten it.
- It takes an overdue step to end now. It takes a stoppage whose `until` has passed never to end,
  like one that has none, and a hold then has no `projected_seconds`.
- It leaves out expired sheets, and expects the rest of their carrier to go ahead. If only some of
  its sheets have a carrier held, it expects the hold to last until those expire. A carrier with too
  many sheets for a limit is taken to stay held, until it's split.
- The start that's being asked about isn't yet a running step. So it's still held if it would make
  other glass late, though that glass could be held in turn, and go later.
- A risk's `deadline` is an estimate if its clock hasn't started.

### Margins
- A margin is 0 until it's set, and can't be over the shortest limit between its two steps.
  `POST /routes` refuses `margin_seconds`, so a route that's added under a new id has no margins.
- A carrier's own machine time, for its target, goes by the sheets in time that it holds now. So a
  split or a merge can change its target. A wait equal to the target keeps it, and glass that's past
  its target still takes its machines in the forecast.
- A hold by targets, or an `in_margin` entry, may name a limit whose `margin_seconds` is 0, since
  another limit's margin can change who gives way.

### Reports
- A start can be cancelled even past its planned end, or while its machine is stopped. The cancel
  starts no limit, isn't a rework, and brings back no scrapped sheet. The next start is a new one,
  which may be on any machine of the group, takes the step's whole time, and can be refused.
- Sheets only move between carriers that are waiting at the same step of the same route. A merged
  carrier has waited as long as the older of the two.
- Damaged sheets may be scrapped at any time, even in a machine.
- A report that leaves its carrier empty gets 204, and the carrier's id is free again. A move
  replies with the carrier that received the sheets. A sheet's id is never free again.
- An `until`, a `free_at` or a risk's `deadline` after the year 9999 is shown as the end of that
  year.

### Names, routes and members
- Ids are 1 to 64 ASCII letters, digits, `-` or `_`. Step and group names may be in any language,
  and are 1 to 64 characters once composed (NFC). Case and spaces count. If an old route has a step
  in each spelling of one name, a rework goes to the one that's due, and a margin is for every limit
  between steps of the names given.
- A route is refused if a group has no machine, if one sheet couldn't keep a limit even with no
  queue, or if rework wouldn't repeat the limit's `from` step. No time in it may be over a year.
- To revise a route, add it under a new id. To retire a machine, stop it with no `until`.
- Every member sees the whole factory. An admin can remove any member but themselves.
