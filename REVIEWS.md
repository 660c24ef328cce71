# Reviews

## 2027-01-07, at f649f77
One bug was found. Below, a step is (group, seconds for a carrier), a carrier has two sheets, and
limits scrap. Calls follow each other at once unless a time is given, so finishes are reported early.

### Bug: good glass is scrapped on account of a carrier that will expire before it gets a machine
A carrier that will have expired by its turn can't start (rule 1), so it will delay nobody. But until
its deadline has really passed, holds and `/risks` answer as if it would take the machine for its
whole step. One stoppage with an `until` is enough, and it costs other glass in two ways.

Both cases have one machine in each group, and the route `quick`: clean (washer, 1), coat (coater, 30).

**A. A carrier is held until it's scrap, though it would have been in time.**
- `quick` limits clean to coat to 6 s. `wet` is clean (washer, 1), rinse (rinser, 1), coat (coater, 1),
  and limits clean to rinse to 4 s, and rinse to coat to 15 s.
- Input: clean Y on `wet`, clean L on `quick`, and stop the coater until 8 s from now. Start Y's rinse.
- Right answer: 200. L expires at 6 s, so Y gets the coater at 8 s, after a wait of 7 s out of 15.
- What it did: 409 `held`, with `projected_seconds` 37, and held again at 2 s and 3.8 s. At 4.2 s it
  was 409 `expired`, and Y's verdict was `scrap`. At 8 s, L's coat got 409 `expired`, so the coater
  stood idle. Without L, Y's rinse gets 200 and it's coated in time.

**B. A start that should be held gets through, and scraps another carrier.**
- `quick` limits clean to coat to 3 s. `panel` is clean (washer, 1), coat (coater, 1), bake (oven, 1),
  and limits clean to bake to 15 s. `anneal` is one step (oven, 60), with no limit.
- Input: clean Y on `panel`, clean L on `quick`, and stop the coater until 6 s from now. Get `/risks`.
  Load W on `anneal`, and start it.
- Right answer: `/risks` has only L, and W gets 409 `held` for Y. Y can reach the oven at 7 s, and
  W has no clock, so it has to give way (README.md, "Giving way").
- What it did: `/risks` had Y as `late`, with `projected_seconds` 38, and W got 200. Y was coated from
  6 s to 7 s, its bake got 409 `machine_busy`, and at 16 s its verdict was `scrap`. Without L, W is
  held and Y finishes. With L, Y also finishes if nobody starts W, though `/risks` called it `late`.

With README.md's `panel` route it shows without any waiting. Clean A, stop the coater for 1,830 s, and
start B's clean. It's held with `projected_seconds` 3770, though B would wait 1,770 of its 1,800.

### For the owner to decide
README.md or NOTES.md names each of these gaps. Each was tried, and can cost glass.
1. **Should carriers hold each other because of a long step that they don't need?** Take cut (cutter,
   60), wash (washer, 600), coat (coater, 300), rinse (washer, 60), with cut to rinse limited to 7,200,
   wash to coat to 300, and coat to rinse to 120. Cut a carrier, and split it into A and B. Both are
   `ready`, as they need 32 minutes of their 2 hours. But if another route's carrier has gone from the
   coater into an oven for 3 hours, under a limit, both are `held` with their own machines idle. That's
   hard to square with rule 9. `/risks` lists only A, so B is at risk with no warning.
2. **Should a hold be allowed to scrap glass that could otherwise be reworked?** Clean to rinse is 3 s
   and scraps, and rinse to coat is 5 s and reworks at rinse. With the coater stopped for 20 s, the
   rinse is held, and at 3 s the verdict is `scrap`. Rinsing would only have cost a rework.
3. **Should a stoppage count as endless the moment that its `until` passes?** A 2-hour start at the
   oven was held for glass with 30 minutes left, which was waiting for a stopped coater. A tenth of a
   second after `until`, it got 200. The coater was resumed at once, but that glass was then `late`.
4. **Should a step that's long overdue still be expected to end now?** With a 1 s coat still running
   after 10 s, a new carrier was let through cleaning, and expired. `/risks` was empty throughout.
5. **The two open questions in NOTES.md.** A cancel after the deadline made sheets `scrap` at once, so
   a cancel that's itself a mistake can't be taken back. A start that the build before cancels had
   saved got 409 `clocks_unknown`, so its only way out is still a finish that never happened.

### What else was tried, with nothing found
- Strangers and operators at endpoints that aren't theirs, Korean member names, malformed bodies, odd
  dates and page cursors, and paging while carriers finish.
- Starts and cancels repeated under an `Idempotency-Key`, also across a kill, and 100 rounds of four
  starts and then four cancels at once.
- A kill with carriers in machines, a second server on the same data, and data from the build before
  cancels.
- 5,000 carriers and 1,000 machines under 100 steps and 50 limits, one more of each, and 1,000
  carriers that each have their own route. The times were within README.md's.
- Rule 10, in a test that isn't committed: 6,000 random factories with up to 6 groups, 4 routes and 7
  steps of 1 s to 50 minutes, each with no margins, steady ones and changing ones. No sheet expired,
  and no floor stalled.
