# Notes

## Open questions
- **Should a carrier be held when its limit is already running?** Holding can't stop a clock, so a
  carrier's own limits hold it only at a step that would start a limit. There, every limit counts,
  running or still to come. At any other step it goes ahead, however late it looks.
- **Does rework reopen a limit that the sheet has already met?** Here it doesn't, unless the sheet
  goes back far enough to repeat the step that starts that limit. So if recoating needs a fresh
  cleaning, the engineer has to name cleaning as the rework step.
- **May anyone override a hold or an expiry?** The brief names nobody, so nobody can.

## Rules that must always hold
1. Expired glass never starts another step until it has been sent back for rework.
2. A carrier is held if its projected wait would break a limit.
3. Each sheet keeps its own clocks and rework count through every split and merge.
4. Sheets started always equal sheets in progress, finished and scrapped, and each sheet is in
   exactly one place.
5. No sheet is reworked more often than its route allows, and none is scrapped as expired while
   rework could save it.
6. A machine's urgency order never puts a carrier ahead of one that has less time to spare.
7. Only engineers define routes and machines, and a route never changes under its glass.
