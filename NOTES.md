# Notes

## Open questions
None.

## Rules that must always hold
1. Expired glass never starts another step until it has been sent back for rework.
2. A carrier is held if its projected wait would break a limit.
3. Each sheet keeps its own clocks and rework count through every split and merge.
4. Sheets started always equal sheets in progress, finished and scrapped, and each sheet is in
   exactly one place.
5. No sheet is reworked more often than its route allows, and none is scrapped as expired while
   rework could save it.
6. A machine's urgency order never puts a carrier ahead of one that has less time to spare.
7. Only engineers define routes and machines and set margins, and a route's definition never
   changes.
8. A carrier is held for other glass only while the forecast says that its own sheets lose nothing
   by waiting.
9. Carriers that have ample time to go one after another never hold each other while the machines
   stand idle.
10. Whatever the margins, when steps take their planned time, operators follow the order, and
    nothing is split, merged or stopped, every sheet finishes and none expires.
11. A margin only delays glass that has time to spare. It never holds a carrier that can't afford to
    wait, or one that would have the floor to itself with every machine running.
12. Setting a margin changes no clock, verdict or place in an order, and lets no start through that
    would be held without margins.
13. A cancel changes no total, and no other carrier's sheets.
14. A cancel that's refused changes nothing.
15. No glass is held, or called `late`, on account of a step that a stoppage will keep another
    carrier from starting. README.md gives the limit of this, under "Carriers that can't start".
16. An `in_margin` entry never projects a wait over its limit.
17. Whether a name is composed or decomposed never changes what a request does.

## Other rules
- A limit runs from the end of its `from` step to the start of its `to` step, through stoppages and
  downtime. A start at the deadline itself is in time. Time is the server's clock.
- One expired sheet stops its whole carrier, until it's moved out or scrapped.
- If several limits have run out, scrap wins, and then the earliest rework step. That counts as one
  rework. The allowance, `max_reworks`, is for each sheet over its whole route.
- Rework drops the clocks of the steps that it repeats, even a clock whose limit would scrap.
  Clocks from earlier steps run on.
- Rework doesn't reopen a limit that the sheet has met, unless it repeats the step that starts it.
  So if recoating needs a fresh cleaning, the engineer has to name cleaning as the rework step.
- Nobody overrides a hold or an expiry.
- A start can't be reported late, as a finish can. If the report comes after the deadline, the glass
  is refused as expired.
- A verdict is worked out when it's asked for, so it can worsen until an operator acts on it. A
  sheet counts as in progress until its scrapping is reported.
- A carrier's latest start is its tightest deadline, less the machine time of the steps before that
  limit ends. Carriers with no clock come last. Ties go to the longest wait, and then to the id.
- The order is advice, and an operator may start any carrier that isn't held. All machines in a
  group share one order. Carriers that hold expired sheets are listed apart from it.
- A carrier is held for its own sake only at a step that starts a limit. There, every limit counts,
  running or still to come. So it may be held even until a running limit scraps it.
- A carrier that can afford to wait is also held, at any step, if starting it would make another's
  sheet late, or make a late one miss an earlier step. One with no running clock always can, so it
  may wait for as long as more urgent glass keeps coming.
- A carrier that can't afford to wait is never held for other glass, even if that glass is then late.
- When carriers haven't time to go one after another, the service gives none up, so they may all
  hold each other. People see them in `/risks`, and merge or scrap.
- The forecast expects that giving way, whether or not the carrier that asks to start has a clock.
  So new glass may be let in ahead of glass that has time to spare, until that time is needed.
- A hold isn't stored, and lifts as soon as the forecast allows the start. A start at one machine
  can lift a hold at another.
- A hold names a limit that ends at the first step that the late sheets would reach too late, with
  the wait of the oldest. If they would never get there, it names the first to run out. Sheets in
  other carriers that would miss that step anyway don't count.
- A margin is for every limit between its two steps, and can't be over the shortest of them. It's 0
  until it's set, and applies at once, also to glass under way.
- A margin is no part of a route's definition. Every reply with a route shows `margin_seconds`, but
  `POST /routes` refuses it, and a route that's added under a new id starts with no margins.
- A carrier's own machine time, for its target, goes by the sheets in time that it holds now. So a
  split or a merge can change its target. A wait equal to the target keeps it.
- A hold by targets may name a limit whose `margin_seconds` is 0, since another limit's margin can
  change who gives way. So may an `in_margin` entry.
- Glass that's past its target is still in time, and still takes its machines in the forecast.
- By targets, "the first to run out" is the first to pass its target. A risk's `deadline` is when
  that limit would really run out, and is an estimate if its clock hasn't started.
- The forecast leaves out expired sheets, and expects the rest of their carrier to go ahead. If only
  some of its sheets have a carrier held, it expects the hold to last until those expire.
- A carrier with too many sheets for a limit is taken to stay held, until it's split.
- The start that's being asked about isn't yet a running step. So it's still held if it would make
  other glass late, though that glass could be held in turn, and go later.
- The forecast follows each carrier until no clock is running on it, through limits that follow on
  from each other. It allows no time for transport, so engineers should put that in a step's time.
- The forecast takes an overdue step to end now. It takes a stoppage with no `until`, or one that
  has passed, never to end, and a hold then has no `projected_seconds`. Glass that can't get past
  such a stoppage counts as lost, so another carrier may take a machine that it needs.
- A step takes `seconds_per_carrier`, plus `seconds_per_sheet` for each sheet. A stoppage pauses it,
  but its finish may still be reported. Scrapping some of its sheets doesn't shorten it.
- A start can be cancelled until its finish is reported, even past its planned end, or while its
  machine is stopped, which it stays. The machine is empty at once, and the carrier waits for the
  same step, as it has since it first came to it. Sheets that were scrapped stay scrapped.
- A cancel starts no limit, and isn't a rework. Each sheet gets back the clocks that it had before
  the start, with their first deadlines. So glass may be expired as soon as it's cancelled.
- A start whose clocks weren't saved can only be finished, if a limit ends at its step.
- The start after a cancel is a new one. It may be on any machine of the group, takes the step's
  whole time, and can be held, or refused as expired.
- Sheets only move between carriers that are waiting at the same step of the same route. A merged
  carrier has waited as long as the older of the two.
- Damaged sheets may be scrapped at any time, even in a machine.
- A report that leaves its carrier empty gets 204, and the carrier's id is free again. A move replies
  with the carrier that received the sheets. A sheet's id is never free again.
- Ids are 1 to 64 ASCII letters, digits, `-` or `_`. Step and group names may be in any language.
  They're 1 to 64 characters once composed (NFC), and replies show them so. Case and spaces count.
- If a saved route has a step in each spelling of one name, a rework goes to the one that's due, and
  a margin is for every limit between steps of the names given.
- A route is refused if a group has no machine, if one sheet couldn't keep a limit even with no
  queue, or if rework wouldn't repeat the limit's `from` step. No time in it may be over a year.
- An `until`, a `free_at` or a risk's `deadline` after the year 9999 is shown as the end of that
  year.
- To revise a route, add it under a new id. To retire a machine, stop it with no `until`.
- Every member sees the whole factory. An admin can remove any member but themselves.
