# Reviews

Each review describes the program at its own commit. The three bugs in the first two are fixed, and so are question 5 and the note's case in question 4. For the rest of questions 1 to 22, the owner has decided to keep what the program does.

## 2027-01-08, at bb2ea7e
One small bug was found. The first three questions for the owner are likely to matter more.

### What was tried
- 300 drawn sites of 10 lots, with many ties, stays of no length, repeated rows and named crews. Given the program's verdicts and chains, all 29,277 shares matched a separate working of README.md's rules. The totals added up, and splitting the period or shuffling the rows changed nothing.
- Odd files: byte-order marks, each line ending, quotes and line breaks in notes, control characters, names like formulas, Latin-1, a file cut short, a linked folder, and the program's output as its input.
- Edges: odd times and counts of workers, the years 0000 and 9999, the largest amount, `--window` from 0 to the largest, bad periods, a full disk and a closed pipe.
- Size: 360,000 check-ins on a plan of 150 layers, and 24,000 on one of 1,000, each took 3 seconds or less.

### Bug: a capital letter in a note changes which crew pays
Run `comeback FOLDER --charges` on these files, with just headings in completions.csv and inspections.csv:

    plan.csv      work,visits,after,covers
                  pipes,1,,
                  wall,1,,pipes
    checkins.csv  lot,work,crew,arrived,left,workers,worked
                  1,pipes,Ann,2026-03-02 08:00,2026-03-02 10:00,1,yes
                  1,wall,Wal,2026-03-03 08:00,2026-03-03 10:00,1,yes
                  1,wall,Bob,2026-03-03 08:00,2026-03-03 10:00,1,yes
                  1,pipes,Ann,2026-03-05 08:00,2026-03-05 10:00,1,yes
    damage.csv    lot,work,found,caused_by,note,crew_at_fault
                  1,pipes,2026-03-04 12:00,wall,nail in bath,Bob
                  1,pipes,2026-03-04 12:00,wall,screw in kitchen,Wal
    rates.csv     crew,hourly,minimum
                  Ann,100,0

Then change `screw` to `Screw`, and run it again.

- **The right answer:** the same crew bears the repair both times. README.md says that the case of the rows changes only how names are spelled.
- **What it did:** it printed `Borne by Wal: 200.00`, and then `Borne by Bob: 200.00`, with no warning. Two failed inspections with the same time do likewise: `leak at tub` naming Ann and `vent loose` naming Bob charge Ann, but `Vent loose` charges Bob.

### For the owner to decide
Each of these was seen. Each follows the written rules, but can put a cost on the wrong party or lose it. Only the first gives a warning.

1. **Should naming the drywaller on a failed pipe test charge the drywaller?** The pipes fail, and opening the wall, the repair and the patch cost 600.00. The inspection names the drywaller, whose screw it was. The name is set aside, and the plumber bears all 600.00. A name on damage with a blank `caused_by` is set aside too, and the builder pays. The ticket says that a named crew bears the whole cost. This is the open question in NOTES.md.
2. **Should damage that's found once the wall is open take over the chain?** In the same story, the screw is reported the next day as damage, caused by the drywall and naming the drywaller. It's taken for damage done during the repair, so the plumber still bears 600.00. The drywaller pays only if the report is dated back to before the wall was opened.
3. **Should a pay run show charges that have since appeared in an earlier period?** Pipes are planned for two days. They fail, and another crew repairs them on March 4. The run `--to 2026-03-15` charges nothing, since the repair shows as planned. The real second day, March 16, makes it 200.00 of rework, but the next run, `--from 2026-03-16`, leaves it out. It's never charged unless the old period is run again.
4. **Should a name that does nothing be reported?** A failure with the note `Leak` is entered again as `leak`, naming Bob. That's a later problem, so the cost is still split by hours. It's also split if the column is headed `Crew at fault`, which is ignored as an unknown column.
5. **Should a second report of unmended damage take the repair from the first?** Damage is reported at 12:00 with its cause and crew. At 15:00 someone adds "still leaking", with neither. The latest report pays, so the builder bears the repair, and the named crew nothing.
6. **Should a problem on a lot with no check-ins be a mistake?** A failure typed as lot `01`, for lot `1`, makes a lot of its own, which `--charges` never shows. The builder bears the plumber's 600.00.
7. **Should a problem with no sign-off ever expire?** If a March repair has no notice and no pass, the plumber bears a drywall visit in November. If it has just a pass, dated after the patch was signed off, the plumber bears another drywall visit 15 days later.
8. **Should work after a problem count toward the fault?** Two crews each work 08:00 to 10:00, and at 12:00 they're found to have damaged other work. One goes on from 13:00 to 19:00. That's joined to its morning, so it bears 80% and not 50%.
9. **Should two failures behind one wall share it?** Pipes and wiring fail at the same time. The electrician, being lower in plan.csv, bears the whole opening and patch. The owner accepted this tie for hours, before it moved money.
10. **Who should pay to close a wall that was opened for nothing?** If the pipes then pass with no repair, the plumber bears the opening, but the builder bears the patch.

## 2027-01-08, at fb73919
The review above took the verdicts and chains as given, so this one looked at those. Two bugs were found. Each puts a visit's cost on the wrong party, with no warning.

### What was tried
- 2,000 lots built from a known answer, on 200 drawn plans, with one fully recorded chain at a time. All 57,134 visits had the right kind, hours and chain, and all 6,877 chains the right idle days.
- About 40 stories by hand: problems that overlap, early and missing notices, lunch breaks, night shifts, and the limits that README.md names.
- Files: one that's a link, a pipe or a folder, UTF-16, semicolons, an export pasted in twice, inch marks, invisible characters in names, odd folder names and repeated options.
- One crowded lot. An apartment block entered as one lot, with 12,576 check-ins and 666 problems, took 16 seconds. With 100 layers and records at random, 10,000 check-ins and 1,000 problems took 62 seconds, and 20,000 and 3,000 were stopped at 150. No house is that large, so it isn't counted as a bug, but README.md says that it takes thousands of problems to show.

### Bug 1: a pipe repair that opened no wall pays for repainting another crew's hole
Run `comeback FOLDER --charges` on these files:

    plan.csv         work,visits,after,covers
                     pipes,1,,
                     wall,1,,pipes
                     paint,1,,wall
                     trim,1,paint,
    checkins.csv     lot,work,crew,arrived,left,workers,worked
                     1,pipes,Ann,2026-03-02 08:00,2026-03-02 10:00,1,yes
                     1,wall,Wal,2026-03-03 08:00,2026-03-03 10:00,1,yes
                     1,paint,Pat,2026-03-04 08:00,2026-03-04 10:00,1,yes
                     1,trim,Tim,2026-03-05 08:00,2026-03-05 10:00,1,yes
                     1,wall,Wal,2026-03-09 08:00,2026-03-09 10:00,1,yes
                     1,pipes,Ann,2026-03-10 08:00,2026-03-10 10:00,1,yes
                     1,paint,Pat,2026-03-11 08:00,2026-03-11 10:00,1,yes
    completions.csv  lot,work,finished
                     1,paint,2026-03-04 10:00
                     1,wall,2026-03-09 10:00
                     1,pipes,2026-03-10 10:00
    inspections.csv  lot,work,inspected,result
                     1,pipes,2026-03-09 12:00,fail
                     1,pipes,2026-03-10 12:00,pass
    damage.csv       lot,work,found,caused_by
                     1,wall,2026-03-06 12:00,trim
    rates.csv        crew,hourly,minimum
                     Ann,100,0
                     Pat,100,0
                     Wal,100,0

- **The right answer:** Tim bears the patch and the repainting, 400.00, and Ann her own repair, 200.00. The wall was patched for Tim's damage before the pipes failed, and nobody touched it afterward. NOTES.md puts a problem "for which the covering was already opened" ahead of the latest. It doesn't say whether mending the wall itself counts, but if Tim damages wiring behind the wall instead, the same patch does make him pay for the paint.
- **What it did:** it printed `Borne by Ann: 400.00` and `Borne by Tim: 200.00`. The report shows `pipes failed inspection -> pipes -> paint`.

### Bug 2: a notice that comes before the repair drops the wall from the chain
The pipes fail on March 5, and a notice for them is entered that evening. The wall is opened, the pipes are repaired and pass, and the wall is patched. Use the same plan.csv and rates.csv, with these:

    checkins.csv     lot,work,crew,arrived,left,workers,worked
                     1,pipes,Ann,2026-03-02 08:00,2026-03-02 10:00,1,yes
                     1,wall,Wal,2026-03-03 08:00,2026-03-03 10:00,1,yes
                     1,wall,Wal,2026-03-06 08:00,2026-03-06 10:00,1,yes
                     1,pipes,Ann,2026-03-09 08:00,2026-03-09 10:00,1,yes
                     1,wall,Wal,2026-03-11 08:00,2026-03-11 10:00,1,yes
    completions.csv  lot,work,finished
                     1,wall,2026-03-03 10:00
                     1,pipes,2026-03-05 17:00
                     1,pipes,2026-03-09 10:00
    inspections.csv  lot,work,inspected,result
                     1,pipes,2026-03-05 12:00,fail
                     1,pipes,2026-03-10 12:00,pass
    damage.csv       lot,work,found,caused_by

- **The right answer:** Ann bears at least the repair and the patch, and an owner would expect all 600.00. README.md says that a problem explains each covering layer "until that layer is signed off after the repair". NOTES.md's conditions hold too: a crew worked on the repair, and the wall was begun before the problem was mended.
- **What it did:** it called March 9 `rework (repair)`, but both returns to the wall `rework (no recorded cause)`. It printed `Borne by Ann: 200.00` and `Borne by the builder: 400.00`. Without the March 5 notice, Ann bears 600.00.

### For the owner to decide
These go on from the ten above. Each was seen, and only the last gives a warning. Visits cost 100.00 an hour.

11. **Should a lunch break make a planned day rework?** Drywall is planned for two days, and comes on March 3 and 5. The pipes fail at 10:00 on the 3rd, and are repaired and pass on the 4th. If the drywaller checked out for lunch on the 3rd, that uses up both days, and the plumber bears March 5, 800.00. With no break, it's planned. SPEC.md says that a planned second visit is never rework. A night shift that's split at midnight uses up two days too.
12. **Should a problem pay for a slow first job?** In the same story with no break, the drywaller takes four days to its first sign-off. The plumber bears the last two, 1,600.00, though the pipes had passed.
13. **Should days that the plan didn't need hide repairs for good?** Pipes are planned for two days and the wall for three, and each is signed off after one. The pipes then fail. The opening, repair and patch all show as planned, and the 600.00 is never priced.
14. **Should two crews that damage the same work each pay?** Two reports, an hour apart, name different crews for damage to the paint. The later crew bears both repairs, and the earlier nothing. If the first repair has its own notice, the builder bears the second.
15. **Should a dent pay for opening a wall?** The trim crew dents the wall, and the pipes behind it fail an hour later. The trim crew bears the opening and the patch, 400.00, even if the inspection names the plumber.
16. **How long after a repair is damage "done during" it?** A drywall screw is found in a cable 29 days after an unrelated patch for the pipes was signed off. The plumber bears it, though the report names the drywaller. At 31 days, the drywaller does. `--window` sets this limit, and the one for work that fails after a repair, which neither README.md nor NOTES.md says.
17. **Who pays for a bad repair?** The drywaller damages wiring, and the electrician's repair fails an inspection that names the electrician. If the wiring had passed before, the drywaller bears the second repair too. Otherwise the electrician does.
18. **Should a crew that finds the cause on site be charged to it?** The plumber returns at 08:00, reports the drywaller's screw at 08:15, and repairs it until 16:00. The builder bears the 800.00.
19. **Which wasted trips did a problem cause?** A painter comes before the drywall is even begun, and the electrician bears it, because the wiring has failed. But a drywaller who's sent away because repaired pipes await their inspection is borne by the builder.
20. **Should a minimum be paid more than once a day?** A crew checks in twice without working and then works, all between 08:00 and 09:00. With a minimum of 150.00, that hour costs the plumber 450.00.
21. **Should a crew that's charged but has no rate be reported?** In example/, type two spaces in `Reyes Plumbing` on March 4. That new crew is charged 1,483.50, and the real one's Net goes from -673.50 to 810.00.
22. **Should a file be allowed to link outside its folder?** A rates.csv or plan.csv that several sites share by a link exits with 2, as "access is denied", with advice to edit package.stet.
