# Notes

## Open questions
None.

## Rules that must always hold
1. Every visit is counted once, as first work, continuation, a wasted trip or rework.
2. Work has exactly as many planned days as its plan gives, or all its days of work if it had fewer. No visit on one of them is rework or is charged to a problem, however many crews came.
3. Once work has been signed off, every later working visit to it is planned or rework.
4. A trip is called premature only if required earlier work was unfinished when the crew arrived.
5. A visit's hours are charged to at most one original problem, and never to one that was reported after the visit began.
6. An idle day is charged to at most one problem, and a day when a crew worked on the lot isn't idle.
7. A notice sent after a failed inspection, but before any work on its repair, never changes which working visits that failure explains.
8. Each priced visit's shares add up to its cost exactly, so the crews' Net figures add up to what the builder bears.
9. No crew bears anything unless it did the work at fault on that lot before the original problem. A name in `crew_at_fault` that this forbids is set aside.
10. Naming a crew changes no verdict, chain or cost, only who bears the costs of that problem's own chain.
11. On the same records, splitting a period in two changes no share, and loses or repeats none.
12. The case of a note, or a zero in front of an hour, never changes a verdict, a chain or a share.

## Other rules
These are the rules that neither SPEC.md nor README.md gives.

### Reading the records
- `covers` reaches through any number of layers, but `after` is only the work that it lists.
- The records are taken as complete. Work with no sign-off is unfinished, a problem with none can explain visits for good, even a planned one weeks later, and the first working check-in on record is first work.
- Names of lots, crews and work match whatever their case. Lots are listed with shorter names first, so that 9 is before 10.
- Times have no zone, and clock changes are ignored. A date with no time is refused, since the order within a day matters.
- A check-in has to say whether the crew worked. A wasted trip is never guessed from a short stay.
- A repeated check-in is refused, but a repeated notice, inspection or damage report counts once.
- Overlaps are looked for only once the rest of checkins.csv is right. One is reported at a time, at the later of its two lines.
- A row of empty cells is skipped, even above the headings. A heading may be repeated only if its column isn't read.
- A name in `crew_at_fault` may come from any check-in, on any lot, worked or not. Names on later problems in a chain, and on lots that `--lot` leaves out, are checked too.

### Records with the same time
- A sign-off or a problem with the same time as an arrival was known on arrival. Another crew's rework that began then was not, so it doesn't make a trip premature.
- A problem with the same time as a sign-off came after it.
- Rework that begins at the time of a sign-off leaves the work unfinished, unless the crew checked out at that time too.
- Check-ins with the same arrival and check-out are taken in the order of their work in plan.csv, and then by the crew's name. Problems with the same time go by plan.csv too, which can decide who pays.

### Visits and wasted trips
- A crew's working check-ins in one day of work are one visit, so a crew that resumes its visit doesn't reopen work that was signed off at noon. Each check-in with no work is its own trip, and is in no day of work.
- A planned day is still to come, so that a trip isn't "already finished", even if the records end before it.
- A problem is charged for a trip that it called for only once the work has had as many days of work as its plan gives, repairs included. One that held a trip up is charged either way.
- A problem holds work up while it explains a return to that work, if it's with the work itself or has had it redone. One with the work itself comes first, and among equals the latest. If several pieces of work held up a trip, the earliest of their problems pays.

### Repairs and coverings
- Whether a notice came before a repair goes by visits. So a working check-in of no length, at the very time of a failure, begins the repair if the crew works again that day.
- A failed inspection that a notice has mended explains returns to that work within the window, until it passes.
- A mended problem explains a covering layer only if a crew worked on the repair, and the layer was begun before it was mended, even if that was after the repair.
- A covering was opened for a problem if that problem has been charged for rework on it, or on a layer between the two. Repairing the faulty work itself opens nothing.

### Hours and idle days
- Hours are added in seconds and shown to the nearest hundredth, so rounded rows may not add up exactly.
- A stay that runs past midnight is work on each of its days. One that ends at 00:00 isn't work on the day that's beginning.
- Holidays and weather make no difference to idle days, and a weekday with only an inspection or a wasted trip is idle.

### Back-charges
- An amount has a digit on each side of its point, if it has one, so `.5` and `55.` are mistakes. So is `55.500`.
- The largest amount is 92233720368547758.07. That holds for a rate, a visit's cost and the total, but `--charges --csv` has no total to refuse.
- `--charges` checks all of rates.csv, even the rows of crews that need no rate or never checked in.
- A visit of no length needs a rate, and costs the minimum. One missing rate is reported at a time, for the first visit that needs it.
- A joined visit that arrived before the problem counts in full toward its crew's fault, even its check-ins that came after.
