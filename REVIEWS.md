# Reviews

## 2027-01-07, at f649f77
One bug was found. Below, a step is (group, seconds for a carrier), a carrier has two sheets, and
limits scrap. Calls follow each other at once unless a time is given, so finishes are reported early.

### Bug: good glass is scrapped on account of a carrier that will expire before it gets a machine
A carrier that will have expired by its turn can't start (rule 1), so it will delay nobody. But until
its deadline has really passed, holds and `/risks` answer as if it would take the machine for its
whole step. One stoppage with an `until` is enough, and it costs other glass in two ways.

Both cases have one machine in each group, and the route `quick`: clean (washer, 1), coat (coater, 30).

**A. A carrier is held until it's scrap, though it would have been in time.**
- `quick` limits clean to coat to 6 s. `wet` is clean (washer, 1), rinse (rinser, 1), coat (coater, 1),
  and limits clean to rinse to 4 s, and rinse to coat to 15 s.
- Input: clean Y on `wet`, clean L on `quick`, and stop the coater until 8 s from now. Start Y's rinse.
- Right answer: 200. L expires at 6 s, so Y gets the coater at 8 s, after a wait of 7 s out of 15.
- What it did: 409 `held`, with `projected_seconds` 37, and held again at 2 s and 3.8 s. At 4.2 s it
  was 409 `expired`, and Y's verdict was `scrap`. At 8 s, L's coat got 409 `expired`, so the coater
  stood idle. Without L, Y's rinse gets 200 and it's coated in time.

**B. A start that should be held gets through, and scraps another carrier.**
- `quick` limits clean to coat to 3 s. `panel` is clean (washer, 1), coat (coater, 1), bake (oven, 1),
  and limits clean to bake to 15 s. `anneal` is one step (oven, 60), with no limit.
- Input: clean Y on `panel`, clean L on `quick`, and stop the coater until 6 s from now. Get `/risks`.
  Load W on `anneal`, and start it.
- Right answer: `/risks` has only L, and W gets 409 `held` for Y. Y can reach the oven at 7 s, and
  W has no clock, so it has to give way (README.md, "Giving way").
- What it did: `/risks` had Y as `late`, with `projected_seconds` 38, and W got 200. Y was coated from
  6 s to 7 s, its bake got 409 `machine_busy`, and at 16 s its verdict was `scrap`. Without L, W is
  held and Y finishes. With L, Y also finishes if nobody starts W, though `/risks` called it `late`.

With README.md's `panel` route it shows without any waiting. Clean A, stop the coater for 1,830 s, and
start B's clean. It's held with `projected_seconds` 3770, though B would wait 1,770 of its 1,800.

### For the owner to decide
README.md or NOTES.md names each of these gaps. Each was tried, and can cost glass.
1. **Should carriers hold each other because of a long step that they don't need?** Take cut (cutter,
   60), wash (washer, 600), coat (coater, 300), rinse (washer, 60), with cut to rinse limited to 7,200,
   wash to coat to 300, and coat to rinse to 120. Cut a carrier, and split it into A and B. Both are
   `ready`, as they need 32 minutes of their 2 hours. But if another route's carrier has gone from the
   coater into an oven for 3 hours, under a limit, both are `held` with their own machines idle. That's
   hard to square with rule 9. `/risks` lists only A, so B is at risk with no warning.
2. **Should a hold be allowed to scrap glass that could otherwise be reworked?** Clean to rinse is 3 s
   and scraps, and rinse to coat is 5 s and reworks at rinse. With the coater stopped for 20 s, the
   rinse is held, and at 3 s the verdict is `scrap`. Rinsing would only have cost a rework.
3. **Should a stoppage count as endless the moment that its `until` passes?** A 2-hour start at the
   oven was held for glass with 30 minutes left, which was waiting for a stopped coater. A tenth of a
   second after `until`, it got 200. The coater was resumed at once, but that glass was then `late`.
4. **Should a step that's long overdue still be expected to end now?** With a 1 s coat still running
   after 10 s, a new carrier was let through cleaning, and expired. `/risks` was empty throughout.
5. **The two open questions in NOTES.md.** A cancel after the deadline made sheets `scrap` at once, so
   a cancel that's itself a mistake can't be taken back. A start that the build before cancels had
   saved got 409 `clocks_unknown`, so its only way out is still a finish that never happened.

### What else was tried, with nothing found
- Strangers and operators at endpoints that aren't theirs, Korean member names, malformed bodies, odd
  dates and page cursors, and paging while carriers finish.
- Starts and cancels repeated under an `Idempotency-Key`, also across a kill, and 100 rounds of four
  starts and then four cancels at once.
- A kill with carriers in machines, a second server on the same data, and data from the build before
  cancels.
- 5,000 carriers and 1,000 machines under 100 steps and 50 limits, one more of each, and 1,000
  carriers that each have their own route. The times were within README.md's.
- Rule 10, in a test that isn't committed: 6,000 random factories with up to 6 groups, 4 routes and 7
  steps of 1 s to 50 minutes, each with no margins, steady ones and changing ones. No sheet expired,
  and no floor stalled.

## 2027-01-07, at b7742f9
One more bug was found. The code hasn't changed since the review above, so that one's bug is still
open. Cases are written as they are there, and each group has one machine.

### Bug: good glass is scrapped on account of a carrier that the service itself is holding
A carrier that's held for its own sake can't start, so it delays nobody while the hold lasts. But
other holds and `/risks` answer as if it took its machine at once, for its whole step. So one stoppage
with an `until` can stop, and scrap, a product that never uses the stopped machine. Unlike L above,
this carrier is in time when its machine is free. And they don't hold each other, as README.md says
that carriers may: X, below, is held even when it's alone.

In A and B, `baked` is clean (washer, 1), coat (coater, 30), bake (oven, 1), and limits clean to coat
to 600 s, and coat to bake to 10 s. X is on it, and has been cleaned. Once the oven is stopped for an
hour, X's coat rightly gets 409 `held`.

**A. A carrier is held from an idle floor until it's scrap.**
- `wet` is clean (washer, 1), rinse (rinser, 1), coat (coater, 1), and limits clean to rinse to 4 s,
  and rinse to coat to 15 s.
- Input: clean Y on `wet`, clean X, and stop the oven for an hour. Start Y's rinse.
- Right answer: 200. X may not have the coater, so Y wouldn't wait for it at all.
- What it did: 409 `held`, with `projected_seconds` 29, and held again at 2 s and 3.8 s. All that time
  the coater was empty, and its queue had only X, `held`. At 4.2 s it was 409 `expired`, and Y's
  verdict was `scrap`. Without X, Y finishes.

**B. A start that should be held gets through, and scraps another carrier.**
- `thin` is clean (washer, 1), coat (coater, 1), cut (cutter, 1), and limits clean to cut to 8 s. `trim`
  is one step (cutter, 60), with no limit.
- Input: clean X, start Y's clean on `thin`, and stop the oven for an hour. Get `/risks`. Load W on
  `trim`, and start it.
- Right answer: `/risks` has only X, and W gets 409 `held` for Y. Y can reach the cutter at 2 s, and W
  has no clock, so it has to give way (README.md, "Giving way").
- What it did: `/risks` had Y as `late`, with `projected_seconds` 31, and W got 200. Y was coated from
  1 s to 2 s, its cut got 409 `machine_busy`, and by 10 s its verdict was `scrap`. Without X, W is held
  and Y finishes.

**C. With a factory's times, a healthy line is stopped.** This needs no waiting.
- `baked` is now clean (washer, 60), coat (coater, 2,000), bake (oven, 600), with limits of 7,200 and
  600. `plain` is clean (washer, 60), coat (coater, 600), with a limit of 1,800.
- Input: clean X, and stop the oven for 8 hours. Load Y on `plain`, and start its clean.
- Right answer: 200. The washer and the coater are idle, and X may use neither.
- What it did: 409 `held`, with `projected_seconds` 1940. Y gets 200 if the stoppage is changed to
  have no `until`, though X is still held. So following README.md's advice to give one made it worse.

### For the owner to decide
README.md or NOTES.md gives each of these rules. Each was tried, and can cost glass.
1. **Should `/risks` show when held glass will really be lost?** Clean to coat is 3 s and scraps, and
   coat to bake is an hour and reworks. With the oven stopped for 2 hours, the coat is held. `/risks`
   named coat to bake, with a `deadline` an hour away, but the verdict was `scrap` after 3 s. The list
   is sorted by that `deadline`, so the most pressing glass can come last.
2. **Should a carrier that only needs splitting stop giving way?** G has a week to spare, but a merge
   left it too many sheets for a limit that starts two steps later. That makes it `late`, so it was
   let into the oven for 60 s, ahead of N, which had 5 s left. N was scrapped, and G was then held at
   the later step anyway. `/risks` had listed only G. Without the merge, G is held for N.
3. **Should glass that's due for rework be protected from a limit that scraps?** Take cut (cutter, 1),
   clean (washer, 2), coat (coater, 1). Cut to coat is 6 s and scraps, and clean to coat is 1 s and
   reworks. With A's verdict at `rework`, `/risks` was empty, and a carrier with no clock was let into
   the washer for 60 s. A was sent back at once, but became `scrap`. If the rework is reported just
   before that start, the start is held, and A finishes.
4. **Should `/risks` warn of good sheets in a carrier with an expired one?** They can't start until
   someone moves it out, but the forecast expects them to. `/risks` was empty with the coater idle,
   and they were `scrap` 2 s later. The queue did list the carrier under `expired`.
5. **Should the verdict be `rework` when rework can't save the glass?** Take the route in 3, with a
   5 s clean, and 2 s from clean to coat. Once that ran out, the verdict was `rework`, though cut to
   coat could no longer be kept. The rework was accepted, its clean was held, and a scrap as `expired`
   got 409 `wrong_verdict`.

### What else was tried, with nothing found
- Damaged data: each file with data in it removed, cut short, or with a bit flipped, after a kill and
  after a clean stop. The server had all its data or refused to start, but for one case. A journal
  that's cut short after a kill opens without the lost reports, and the log says that it was torn.
- 5,000 full carriers under four limits, and 1,000 full ones under 100 steps and 50 limits in which
  every sheet has different clocks. With late glass, a margin and a restart, no call took over 1 s.
  The second floor wasn't tried with 5,000 carriers.
- About 450,000 random calls to 159 servers, with steps of 1 s to years, stoppages past the year 9999,
  splits, merges, cancels, reworks and margins. None got a 5xx or a year of more than four digits, and
  the totals always added up.
- Two admins who remove each other at once, 12 times. One was always left.
