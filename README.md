# Why the Plumber Came Back

A homebuilder pays for many return visits without knowing what started them. A pipe fails its test, so the drywaller opens the wall, the plumber makes the repair, and the drywaller and the painter both come back. `comeback` is a command that finds these stories in the records that a builder already keeps: crew check-ins, completion notices, inspections and damage reports.

It tells planned visits from wasted trips and rework, and traces each extra visit back to the problem that started it. Given the crews' rates, it also works out who should pay.

Start with [Try it](#try-it) and [The words it uses](#the-words-it-uses). Before you charge a crew, read [Limits](#limits) and [What's proved and what's tested](#whats-proved-and-whats-tested). The sections in between give the rules, and NOTES.md has the finer points, such as ties and rounding.

## Try it
Build the program from the top of this project:

    stet build -o tmp/comeback

The folder example/ has the records of two houses, on lots 9 and 14. This asks what happened on lot 14:

    $ tmp/comeback example --lot 14
    15 visits to 1 lot

      Kind          Visits  Crew hours
      first work         7      126.00
      continuation       3       68.00
      wasted trip        1        1.00
      rework             4       23.00

    What started the wasted trips and rework

      Cause                             Visits  Crew hours  Idle days  Times
      rough plumbing failed inspection       5       24.00          6      1

    Lot 14: first work 7, continuation 3, wasted trip 1, rework 4

      Problem 1: rough plumbing failed inspection -> drywall -> rough plumbing -> drywall -> paint
      5 visits, 24.00 crew hours, 6 idle days
        2026-03-13 10:00          rough plumbing failed inspection: lost pressure
        2026-03-17 08:00  3.00 h  drywall, Flat Walls: rework (covers rough plumbing)
        2026-03-19 08:00  6.00 h  rough plumbing, Reyes Plumbing: rework (repair)
        2026-03-24 08:00  1.00 h  paint, True Coat: wasted trip (premature, waiting for drywall)
        2026-03-25 08:00  8.00 h  drywall, Flat Walls: rework (covers rough plumbing)
        2026-03-27 08:00  6.00 h  paint, True Coat: rework (covers rough plumbing)

Of the 15 visits, five trace back to one failed plumbing inspection. They took 24 crew hours, and on six weekdays along the way nobody worked on the house.

To see who should pay for the extra visits in a pay period, add `--charges`:

    $ tmp/comeback example --charges --from 2026-03-26
    Wasted trips and rework cost 438.00, of which the builder bears 150.00

      Crew              Owed  Charged      Net  Absorbed
      Reyes Plumbing  150.00   288.00  -138.00      0.00
      True Coat       288.00     0.00   288.00      0.00

    Borne by Reyes Plumbing: 288.00
      lot 14  2026-03-27 08:00  288.00  of  288.00  paint, True Coat: rework (rough plumbing failed inspection)

    Borne by the builder: 150.00
      lot 9  2026-03-31 08:00  150.00  of  150.00  plumbing trim, Reyes Plumbing: rework (no recorded problem)

The plumber bears the repainting, since the plumbing failed. Nothing in the records explains the return to lot 9, so the builder bears that.

To run it on your own houses, copy example/ and replace its rows, as [The records](#the-records) describes. With no options, it reports on every lot.

| Option | What it does |
|-|-|
| `--lot LOT` | Reports on that lot alone. |
| `--timeline` | Also lists all that happened on each lot. It doesn't go with `--csv` or `--charges`. |
| `--csv` | Prints a row for each visit, or with `--charges` for each share of a cost, in place of the report. |
| `--charges` | Prints who bears the cost of wasted trips and rework, in place of the report. |
| `--from DATE`, `--to DATE` | Limit `--charges` to the visits in a period. |
| `--window DAYS` | Sets how long after it's mended a problem can still explain a visit. The default is 30 days. |

The command exits with 1 for a mistake in the records, and names the file and line. A missing rate or an amount that's too large also exits with 1. It exits with 2 for a wrong option or a file that can't be read, with 3 if output was lost, and quietly with 141 if its reader went away, as `head` does.

## The words it uses
- A **lot** is one house. The **plan** lists the pieces of **work** that go into every house, such as wiring or drywall.
- Work **covers** the work that it hides, as drywall covers pipes.
- A **visit** is one crew's day at one piece of work, so the check-ins before and after a lunch break are **joined** into one. Its **crew hours** are its time on site times its workers.
- A **sign-off** is a completion notice or a passed inspection. Work is **finished** from a sign-off until it fails an inspection, is damaged or is reworked.
- A **problem** is a failed inspection or a damage report. It's **mended** when a later sign-off shows that the work has been put right.
- A problem **explains** a return if it could be why the crew had to come back.
- A **chain** is an **original problem**, together with the later problems and the extra visits that it led to.
- A visit's **verdict** is its kind, such as rework, and any problem that it's charged to.
- An **idle day** is a weekday during a chain on which no crew worked on the lot.
- A crew or the builder **bears** a cost if it's the one that should pay.

## The records
The folder has five CSV files in UTF-8, and a sixth, rates.csv, that only `--charges` reads. A file with nothing to report has just its headings. Rows and columns can be in any order, and other columns are ignored. The order of plan.csv breaks ties between records with the same time.

| File | Columns | What they mean |
|-|-|-|
| plan.csv | work, visits, after, covers | `visits` is how many days of work are planned. `after` lists work that has to be finished first, and `covers` the work that this one hides, with `;` between names. |
| checkins.csv | lot, work, crew, arrived, left, workers, worked | `worked` is yes, or no if the crew left without working. |
| completions.csv | lot, work, finished | Each row is a completion notice. Repairs need one too. |
| inspections.csv | lot, work, inspected, result, note, crew_at_fault | `result` is pass or fail. `note` and `crew_at_fault` are optional. |
| damage.csv | lot, work, found, caused_by, note, crew_at_fault | `work` is what was damaged. `caused_by` is the work that did it, or blank. `note` and `crew_at_fault` are optional. |
| rates.csv | crew, hourly, minimum | `hourly` is for one crew hour, and `minimum` for one visit. Amounts are digits with at most two decimals, such as 55, 55.5 or 0.00. A crew is listed once, ignoring case, and keeps its spelling from the check-ins. |

Give each of a trade's stages its own row in the plan, such as rough plumbing and plumbing trim.

**Times** are the site's own, written as `2026-03-02 07:30`. The hour may have one digit, as in `7:30`, and is printed with two. One-digit minutes, AM and PM are mistakes.

**Check-ins** of two kinds are refused as mistakes, whether the crew worked or not:
- Two check-ins with the same lot, work and crew can't overlap, with each arriving before the other leaves. Leaving at noon and arriving at noon is fine. So two teams from one firm need different crew names.
- A stay can't be longer than 24 hours. Exactly 24 is fine.

**The crew at fault** is blank, or names the one crew that should bear a problem's cost. It matches whatever its case, and the crew keeps its spelling from the check-ins. On a passed inspection it's ignored. Anywhere else, a name that's nowhere in the check-ins is a mistake, with or without `--charges`. Rows that are the same apart from this column are one problem. Among them a name beats a blank, and two different names are a mistake at the later line.

**Notes** match and sort whatever their case, as crews' names do. So rows whose notes differ only in case can be one problem, and its note is printed as the first of those rows spells it. Rows with different notes are different problems, and may name different crews.

## How visits are judged
Every visit is of one of four kinds:
- **First work** is the earliest working visit for a piece of work.
- **Continuation** is a later visit that was planned. So is an extra one that no problem explains, on work that had never been signed off.
- **A wasted trip** is a visit with no work done. It's *premature* if work that it comes after, or covers, wasn't finished when the crew arrived. It's never *already finished* while a planned day of its work is still to come.
- **Rework** is a visit beyond the plan that a problem explains. If none does, it's *rework (no recorded cause)* if its work had any sign-off at or before its arrival, so every day of a long redo counts.

The plan counts days of work. A *day of work* is all the working visits to one piece of work on a lot that arrive on one date, whoever came. A problem with that work, or with what it covers, splits the day between arrivals. Each crew keeps its own visit and hours.

The records can't always say which days were the planned ones. So for each piece of work on a lot, days are taken as planned in this order, each going by its earliest visit, until the plan's number is reached:

1. The first day is always planned.
2. Next come the days that no problem explains, earliest first.
3. Last come the days that a problem explains, earliest first.

Every visit in those days is planned, and the rest are beyond the plan. A repair therefore shows as planned until the records hold more days than the plan has. That choice is the only way in which later records change how an earlier visit is judged.

## How chains are traced
**What a problem explains.** A problem explains returns to the faulty work, and to each layer that covered it until that layer is signed off after the repair. It stops explaining visits 30 days after it's mended, and `--window` changes that number. It's also charged for premature trips that it held up. Extra visits that no problem explains are listed separately.

**When it's mended.** Damage is mended by any later sign-off of its work. A failed inspection is always mended by a later pass. A notice mends it only if some working visit to that work left after the failure, and either arrived before the notice or had left by then. An earlier notice still makes the work finished. The report calls a chain *not signed off yet* while any of its damage isn't mended, or one of its failed inspections hasn't passed.

**Which of several problems pays.** If several problems explain a return, the latest with that work itself pays, or else the latest for which the covering was already opened. If there's neither, each is passed over if its work is covered, through any number of layers, by another one's work, and the latest of the rest pays. So repainting goes to damage to the wall, and not to pipes that were repaired without opening it.

**When a problem joins another's chain.** A failed inspection joins a chain by the first of these rules that fits:
1. It joins an earlier failure of the same work that it repeats.
2. It joins the latest damage to that work that was reported strictly earlier and wasn't yet mended.
3. If the work had passed, and fails after a repair, it joins that repair's chain.

Damage that was done during a repair joins that repair's chain. Damage with a blank `caused_by`, such as a report of "still leaking", joins the latest problem with that same work, failure or damage, that was reported strictly earlier and wasn't yet mended. A report that gives a cause doesn't join in that way.

A problem that's mended at the very time of the new failure or report counts as mended. `--window` limits how long after a repair new damage or a failure joins that repair's chain, counting from when its crew left. The other ways of joining don't depend on it.

**Idle days.** A chain's idle days are the weekdays between the days of its first and last records on which no crew worked on the lot. Its records are its problems, its visits, the pass that follows a failed inspection, and the sign-off that mends damage. A day that's in several chains goes to the one that began first.

## Back-charges
`--charges` prices each wasted trip and each visit of rework, and says who bears it.

**Cost.** A visit costs its exact crew hours times its own crew's hourly rate, to the nearest cent with halves going up, or that crew's minimum if that's more. Joined check-ins are one visit. Only a crew with a visit to be priced needs a rate. First work, continuation and idle days aren't priced.

**Who bears it.** A chain's original problem decides for all of its visits, whether or not it's signed off yet. The work at fault is the work that failed inspection, or for damage, its `caused_by`. Take that lot's working visits to that work, planned or not, that arrived strictly before the original problem. Unless one of them is named, their crews share each cost in proportion to those visits' full crew hours. Each share is rounded down to a cent, and the cents left over go one each to the largest remainders, with ties in order of name. The builder bears the whole cost if the visit is in no chain, the original problem's `caused_by` is blank, or there are no such hours.

**Naming a crew.** If the original problem's `crew_at_fault` names one of those crews, that crew bears the whole cost of each priced visit in the chain, even if its own visits had no length. A name on a later problem in the chain makes no difference.

No crew bears anything unless it did the work at fault on that lot before the original problem, even if it's named. So any other crew's name is set aside, as is any name on damage that starts a chain with a blank `caused_by`, and the costs are borne as if the cell were blank. If that chain has shares in the period, `--charges` says so on standard error, and still exits with 0.

**Period.** `--from DATE` and `--to DATE`, written as 2026-03-02, price only the visits that arrived on those dates or between them. Either may be left out. Verdicts, chains and fault still come from all the records, and `--lot` and `--window` work as they do for the report. A bad date, `--from` after `--to`, either without `--charges`, and `--charges` with `--timeline` all exit with 2.

**Output.** Shares of 0.00 are dropped, and if there are no others, only the first line is printed. Crews are in order of name, ignoring case, and visits are in the order of `--csv`. The table has each crew with a figure that isn't zero:
- *Owed* is what other crews and the builder bear of its visits.
- *Charged* is what it bears of other crews' visits.
- *Net* is Owed less Charged.
- *Absorbed* is what it bears of its own visits.

`--charges --csv` prints a row for each share instead, by visit and then by name. `borne_by` is blank for the builder.

## Limits
The program only knows what the records say. These are the known ways in which it can give an answer that you wouldn't.

**In the records**
- A mistyped lot makes a new lot, and a mistyped crew in the check-ins makes a new crew. So a failure that's typed as lot `01` explains nothing on lot `1`.
- A misspelled optional heading, such as `crew at fault`, is ignored like any other unknown column.
- Unlikely records are believed, such as a far-off date, or one crew at two lots or two pieces of work at once.
- A note's wording can decide who pays. If nothing else tells two problems apart, the one whose note sorts first is the earlier.

**In telling planned work from rework**
- Planned days that the work didn't need can hide repairs for good. If a wall is planned for three days and takes one, opening it and patching it both show as planned, and are never priced.
- A planned visit made while a problem was open can be taken for a repair, unless it has its own row in the plan.
- A repair made by another crew on a planned day can show as planned.
- Checking out for lunch on the day of a problem can use up a planned day, since a problem between the two arrivals splits the day.
- A notice that's sent too early makes the remaining extra visits rework, and a redo of work that was never signed off is continuation.

**In tracing chains**
- A repair that began before its problem was reported isn't charged to it, even if the crew found the problem on that visit.
- A repair with no check-in leaves a failed inspection unmended until it passes.
- A crew that was still at work when an inspection failed counts as repairing it.
- Opening a covering only counts if it's recorded as rework on that covering.
- An unrelated failure can join the chain of unmended damage, and unrelated damage with no cause can join the chain of any unmended problem with that work.

**In back-charges**
- If several crews did the work at fault, the records can't say which made the mistake. They share by their hours, unless one is named in `crew_at_fault`.
- Damage done during a repair is borne by whoever started the chain.
- Later records can change an earlier period's charges, as when a repair that showed as planned turns out to be rework.
- Rates have no dates, so editing rates.csv reprices earlier periods.

There are also two limits on what it can read:
- A file can't be a link to one outside its folder, so several sites can't share a plan or their rates that way. The command exits with 2, and says that access is denied.
- One crowded lot is slow, since its time grows much faster than its records do. That begins at hundreds of problems. `--charges` takes about a second on one lot with 600 problems and 6,000 check-ins, and several seconds with twice as many. Having many lots is no trouble.

## What's proved and what's tested
A rule is *proved* if Stet's prover has shown that the code keeps it for every input. One that's *only tested* has been tried on examples or on random records. To check them all, run `stet prove --thorough` and then `stet test --thorough --scripts`.

In short, it's proved that planned work is never called rework, that no visit is charged to two original problems, and that a trip is only called premature if required work was unfinished. It's also proved that the shares of a cost add up to it, and that no crew bears a cost unless it did the work at fault. Reading the files, most of the choice among several problems, and all that's printed are only tested.

The proofs start once the files and options have been read, and stop before anything is printed. They don't rule out a crash. Two gaps apply to several of the rules below:
- A crew's joined check-ins are one visit, timed by the first arrival. So afternoon work can count as coming before a sign-off or a problem at noon.
- If several problems could be charged for a visit, the choice among them is only tested, apart from the rule below about a problem that opened nothing. It can decide which crews pay.

### Proved of a lot's records
- If two different check-ins overlap, an overlap is found, and any that's found is real. No stay longer than 24 hours is accepted.
- Its visits, sign-offs and problems are in time order. Sorting them and joining a day's check-ins loses no hours, sign-offs, problems or names of crews at fault, and adds none. No hours move to other work or another crew, or between working visits and wasted trips.

### Proved of its visits
- Every visit gets one verdict, and it's a wasted trip exactly when no work was done.
- Work has exactly as many planned days as its plan gives, or all its days of work if it had fewer, and they're chosen in the order above. No visit in one is rework, or is charged to a problem, however many crews came.
- A working visit beyond the plan is charged exactly when a problem explains it, and then to one that does. If none does, it's rework exactly when its work had a sign-off at or before its arrival. `needs_return` in src/returns.stet says what "explains" means, from the records and the plan.
- A problem that has opened nothing isn't charged for rework on a covering if another problem, whose work covers its own, explains that visit.
- A notice that comes before any work on a failure's repair makes no difference to which visits that failure explains.
- Once work has been signed off, every later working visit to it is planned or rework.
- A wasted trip is called premature exactly when the records show required work unfinished on arrival. It's said to be waiting for all of that work, and for no other.
- A trip is only charged to a problem that explains a return to its work, or to work that it was waiting for. If any problem held it up, it's charged to one that did.
- No trip is called already finished unless its work was, and all of that work's planned days had begun.

### Proved of its chains
- Every problem is in exactly one chain, and a chain has just the visits that its own problems caused.
- A problem only joins a chain if it repeats one of that chain's failed inspections, if it's a failure of work with that chain's damage still unmended, if it's damage with no cause to work with one of that chain's problems still unmended, or if the chain had brought a crew back for the work that then failed or did the damage.
- A failed inspection that repeats another is in that one's chain. Any other, if its work had earlier damage that wasn't yet mended, is in the chain of the latest such report.
- Damage with no cause, if its work had an earlier problem that wasn't yet mended, is in the chain of the latest such problem.
- No visit is charged to two original problems, or twice to one, and the problems' hours add up to the hours of the visits that have a cause.
- A chain has only wasted trips and rework, and none that began before its direct cause or the original problem was reported.
- A chain's idle days are exactly the weekdays between its first and last records on which no crew worked, apart from those inside an earlier chain. So none is charged twice or missed.
- A chain is not signed off exactly while one of its failed inspections hasn't passed, or some of its damage isn't mended.

### Proved of its back-charges
- Exactly the wasted trips and rework that arrived in the period are priced, once each, at the cost given above. Pricing a lot is refused exactly when one of them has no rate, or costs too much to work out exactly.
- Each priced visit's shares add up to its cost exactly, and each is above 0.00.
- No crew bears anything unless it did the work at fault on that lot before the chain's original problem, named or not. If that problem names a crew that did, it bears each cost alone. Otherwise a crew's share is less than a cent from its exact proportion of the cost, by its hours on that work before the problem. The builder has a share only if the visit is in no chain, or there are no such hours.
- The total is the sum of the costs. The builder's part and each crew's Owed, Charged and Absorbed are the sums of the shares that they stand for, and the crews' Net figures add up to the builder's part.
- On the same records, splitting a period in two changes no share, and loses or repeats none. If records are added between two pay runs, a share can still be changed or missed.
- Verdicts and chains are worked out without looking up any named crew. Given the same visits, problems and chains, a name changes no cost, and no share outside the chain that its problem started.

### Only tested
- Reading the options, and applying `--lot`, are tested by examples.
- Reading the files is tested by examples and damaged files. That includes putting each row in its lot and working out a check-in's crew hours. Random check-ins test that a file is refused for an overlap or a long stay, at the right lines, and accepted if it has no mistake. Random records test that a zero in front of an hour changes nothing in any file.
- Reading `crew_at_fault`, merging a problem's rows and reporting a name that's set aside are tested by examples. On random records, taking a name out of the files has to change no verdict, chain or cost, and no share outside its chain.
- A plain model of the rules, src/model.tests, has to agree with the program on random plans and records. That tests which work covers or waits for which, which check-ins are joined, each visit's times, just when a problem is charged for a trip that it called for, that no "already finished" is missed, and just when a repair links two problems.
- The same model tests which crews get the cents left over, that no crew's share is left out or given twice, and the order of a visit's shares. Reading rates.csv, and refusing a total that's too large, are tested by examples.
- Random records test that outside plan.csv the order and case of the rows change only how names and notes are spelled. They test that later days' records change a verdict only through the choice of planned days. They also test that giving each working crew a helper crew, with the same times, changes none of the other verdicts.
- All that's printed is only tested. On random records, the summary, each lot's chains, the timelines and `--csv` are read back, and have to agree on visits, hours, original problems and idle days. The totals, the table and the statements of `--charges` have to agree with its `--csv`.
- A script runs the built program on 300,000 visits to 5,000 lots. That takes about two seconds, with or without `--charges`, and dates that are far apart take no longer.
