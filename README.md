# Why the Plumber Came Back

`comeback` reads a homebuilder's crew check-ins, completion notices, inspections and damage reports. It sorts each visit into first work, continuation, a wasted trip or rework, and traces the extra visits back to the problem that started them, with their crew hours and idle days.

    stet build -o tmp/comeback
    tmp/comeback example                       # totals, the costliest causes, and each lot's chains
    tmp/comeback example --lot 14 --timeline   # one lot, with its whole construction
    tmp/comeback example --csv                 # a row for each visit
    tmp/comeback example --window 10           # see "Chains" below

The first report ends:

    Problem 1: rough plumbing failed inspection -> drywall -> rough plumbing -> drywall -> paint
    5 visits, 24.00 crew hours, 6 idle days
      2026-03-13 10:00          rough plumbing failed inspection: lost pressure
      2026-03-17 08:00  3.00 h  drywall, Flat Walls: rework (covers rough plumbing)
      2026-03-19 08:00  6.00 h  rough plumbing, Reyes Plumbing: rework (repair)
      2026-03-24 08:00  1.00 h  paint, True Coat: wasted trip (premature, waiting for drywall)
      2026-03-25 08:00  8.00 h  drywall, Flat Walls: rework (covers rough plumbing)
      2026-03-27 08:00  6.00 h  paint, True Coat: rework (covers rough plumbing)

It exits with 1 for a mistake in the records, naming the file and line, with 2 for a wrong option or a file that can't be read, and with 3 if output was lost.

## The records
The folder has five CSV files in UTF-8, as example/ does. A file with nothing to report has just its headings. Rows and columns can be in any order, and other columns are ignored. Times are the site's own, written as `2026-03-02 07:30`.

| File | Columns | |
|-|-|-|
| plan.csv | work, visits, after, covers | `visits` is how many visits the work is planned to take. `after` lists work that has to be finished first, and `covers` the work that this one hides, with `;` between names. |
| checkins.csv | lot, work, crew, arrived, left, workers, worked | `worked` is yes, or no if the crew left without working. |
| completions.csv | lot, work, finished | Repairs need a notice too. |
| inspections.csv | lot, work, inspected, result, note | `result` is pass or fail. `note` is optional. |
| damage.csv | lot, work, found, caused_by, note | `work` is what was damaged. `caused_by` is the work that did it, or blank. `note` is optional. |

Give each of a trade's stages its own row in the plan, such as rough plumbing and plumbing trim.

## How visits are judged
A visit is one crew's day at one piece of work. Its crew hours are its time on site times its workers. Work is *finished* from a sign-off (a completion notice or a passed inspection) until it fails an inspection, is damaged or is reworked.

- **First work** is the first working visit for a piece of work.
- **Continuation** is a later visit that was planned, or an extra one on unfinished work that no problem explains.
- **A wasted trip** is one with no work done. It's *premature* if work that it comes after, or covers, wasn't finished when the crew arrived. It's never *already finished* while a planned visit for its work is still to come.
- **Rework** is a visit beyond the plan that a problem explains, or that's on finished work.

The records can't always say which visits were the planned ones. So for each piece of work on a lot, working visits are taken as planned in this order, until the plan's number is reached:

1. The first working visit.
2. Those that no problem explains, earliest first.
3. Those that a problem explains, earliest first.

The rest are beyond the plan. A repair therefore shows as planned until the records hold more visits than the plan has, and that choice is the only way in which later records change an earlier verdict.

The rule has a limit: a planned visit made while a problem was open can be taken for a repair, unless it has its own row in the plan.

## Chains
A problem is a failed inspection or a damage report. It explains returns to the faulty work, and to each layer that covered it until that layer is signed off after the repair. It stops explaining visits 30 days after it's mended, and `--window` changes that number. It's also charged for premature trips that it held up.

A repeated failure, damage done during a repair, and work that had passed but fails after a repair all join the original problem's chain. Extra visits that no problem explains are listed separately.

A chain's idle days are the weekdays between the days of its first and last records on which no crew worked on the lot.

## What's proved and what's tested
These are proved of the analysis, given a lot's visits in order and the plan as they were read:
- Work has exactly as many planned visits as its plan gives, or all its working visits if it had fewer, and they're chosen in the order above. None is rework, or is charged to a problem.
- A working visit beyond the plan is charged to a problem exactly when one explains it.
- No trip is called already finished until all of its work's planned visits have begun.
- Every visit gets one verdict, and it's a wasted trip exactly when no work was done.
- A wasted trip is called premature exactly when the records show required work unfinished on arrival.
- No visit is charged to two original problems, or twice to one, and the problems' hours add up to the hours of the visits that have a cause.
- A problem is only charged for wasted trips and rework, and for none that began before it was reported. (For a chain, that's proved of the problem that directly caused the visit.)
- No idle day is charged twice, and no crew worked on the lot on any of them.
- Joining a day's check-ins into visits keeps the total of their hours.

These are only tested: reading and sorting the files, working out the plan's layers, which check-ins are joined, whether a problem explains a visit, which problem gets the blame, how problems are linked, that no idle day is missed, and the printed report with its totals. The tests include generated histories, damaged files, and 300,000 visits to 5,000 lots, which take about two seconds.
