# Reviews

## 2027-01-08, at bb2ea7e
One small bug was found. The first three questions for the owner are likely to matter more.

### What was tried
- 300 drawn sites of 10 lots, with many ties, stays of no length, repeated rows and named crews. Given the program's verdicts and chains, all 29,277 shares matched a separate working of README.md's rules. The totals added up, and splitting the period or shuffling the rows changed nothing.
- Odd files: byte-order marks, each line ending, quotes and line breaks in notes, control characters, names like formulas, Latin-1, a file cut short, a linked folder, and the program's output as its input.
- Edges: odd times and counts of workers, the years 0000 and 9999, the largest amount, `--window` from 0 to the largest, bad periods, a full disk and a closed pipe.
- Size: 360,000 check-ins on a plan of 150 layers, and 24,000 on one of 1,000, each took 3 seconds or less.

### Bug: a capital letter in a note changes which crew pays
Run `comeback FOLDER --charges` on these files, with just headings in completions.csv and inspections.csv:

    plan.csv      work,visits,after,covers
                  pipes,1,,
                  wall,1,,pipes
    checkins.csv  lot,work,crew,arrived,left,workers,worked
                  1,pipes,Ann,2026-03-02 08:00,2026-03-02 10:00,1,yes
                  1,wall,Wal,2026-03-03 08:00,2026-03-03 10:00,1,yes
                  1,wall,Bob,2026-03-03 08:00,2026-03-03 10:00,1,yes
                  1,pipes,Ann,2026-03-05 08:00,2026-03-05 10:00,1,yes
    damage.csv    lot,work,found,caused_by,note,crew_at_fault
                  1,pipes,2026-03-04 12:00,wall,nail in bath,Bob
                  1,pipes,2026-03-04 12:00,wall,screw in kitchen,Wal
    rates.csv     crew,hourly,minimum
                  Ann,100,0

Then change `screw` to `Screw`, and run it again.

- **The right answer:** the same crew bears the repair both times. README.md says that the case of the rows changes only how names are spelled.
- **What it did:** it printed `Borne by Wal: 200.00`, and then `Borne by Bob: 200.00`, with no warning. Two failed inspections with the same time do likewise: `leak at tub` naming Ann and `vent loose` naming Bob charge Ann, but `Vent loose` charges Bob.

### For the owner to decide
Each of these was seen. Each follows the written rules, but can put a cost on the wrong party or lose it. Only the first gives a warning.

1. **Should naming the drywaller on a failed pipe test charge the drywaller?** The pipes fail, and opening the wall, the repair and the patch cost 600.00. The inspection names the drywaller, whose screw it was. The name is set aside, and the plumber bears all 600.00. A name on damage with a blank `caused_by` is set aside too, and the builder pays. The ticket says that a named crew bears the whole cost. This is the open question in NOTES.md.
2. **Should damage that's found once the wall is open take over the chain?** In the same story, the screw is reported the next day as damage, caused by the drywall and naming the drywaller. It's taken for damage done during the repair, so the plumber still bears 600.00. The drywaller pays only if the report is dated back to before the wall was opened.
3. **Should a pay run show charges that have since appeared in an earlier period?** Pipes are planned for two days. They fail, and another crew repairs them on March 4. The run `--to 2026-03-15` charges nothing, since the repair shows as planned. The real second day, March 16, makes it 200.00 of rework, but the next run, `--from 2026-03-16`, leaves it out. It's never charged unless the old period is run again.
4. **Should a name that does nothing be reported?** A failure with the note `Leak` is entered again as `leak`, naming Bob. That's a later problem, so the cost is still split by hours. It's also split if the column is headed `Crew at fault`, which is ignored as an unknown column.
5. **Should a second report of unmended damage take the repair from the first?** Damage is reported at 12:00 with its cause and crew. At 15:00 someone adds "still leaking", with neither. The latest report pays, so the builder bears the repair, and the named crew nothing.
6. **Should a problem on a lot with no check-ins be a mistake?** A failure typed as lot `01`, for lot `1`, makes a lot of its own, which `--charges` never shows. The builder bears the plumber's 600.00.
7. **Should a problem with no sign-off ever expire?** If a March repair has no notice and no pass, the plumber bears a drywall visit in November. If it has just a pass, dated after the patch was signed off, the plumber bears another drywall visit 15 days later.
8. **Should work after a problem count toward the fault?** Two crews each work 08:00 to 10:00, and at 12:00 they're found to have damaged other work. One goes on from 13:00 to 19:00. That's joined to its morning, so it bears 80% and not 50%.
9. **Should two failures behind one wall share it?** Pipes and wiring fail at the same time. The electrician, being lower in plan.csv, bears the whole opening and patch. The owner accepted this tie for hours, before it moved money.
10. **Who should pay to close a wall that was opened for nothing?** If the pipes then pass with no repair, the plumber bears the opening, but the builder bears the patch.
