// What a name in crew_at_fault does.
import server/scenarios { CommandResult, run_command, write_file }
import ../diary
import ../folders { Folder }
import ../main { failure, run_on, success, with_folder }
import ./samples { combined, pipes_to_trim }

const shared_work_plan: List<Text> = ["plumbing,2,,", "drywall,1,,plumbing", "paint,1,,drywall"]

const shared_work_rates: List<Text> = [
  "Reyes Plumbing,85,150",
  "Ace Pipe,80,100",
  "Flat Walls,55.50,0",
  "Board Bros,50,0",
  "True Coat,48,75",
]

// Two crews did the plumbing, which then had these inspections.
fn shared_plumbing(inspections: [Text]) -> Folder {
  Folder {
    plan: shared_work_plan,
    rates: shared_work_rates,
    check_ins: [
      "7,plumbing,Reyes Plumbing,2026-03-02 08:00,2026-03-02 14:00,2,yes",
      "7,plumbing,Ace Pipe,2026-03-03 08:00,2026-03-03 12:00,1,yes",
      "7,drywall,Flat Walls,2026-03-04 08:00,2026-03-04 16:00,1,yes",
      "7,drywall,Flat Walls,2026-03-09 08:00,2026-03-09 10:00,1,yes",
      "7,plumbing,Reyes Plumbing,2026-03-10 08:00,2026-03-10 11:00,1,yes",
    ],
    completions: ["7,plumbing,2026-03-03 16:00", "7,drywall,2026-03-04 16:00"],
    inspections,
  }
}

// Two crews hung the drywall, and a screw hit a pipe. Its report has a row for each of `names`.
fn shared_drywall(names: [Text]) -> Folder {
  Folder {
    plan: shared_work_plan,
    rates: shared_work_rates,
    check_ins: [
      "7,plumbing,Reyes Plumbing,2026-03-02 08:00,2026-03-02 16:00,1,yes",
      "7,plumbing,Reyes Plumbing,2026-03-03 08:00,2026-03-03 16:00,1,yes",
      "7,drywall,Flat Walls,2026-03-04 08:00,2026-03-04 16:00,3,yes",
      "7,drywall,Board Bros,2026-03-04 08:00,2026-03-04 16:00,1,yes",
      "7,drywall,Flat Walls,2026-03-06 08:00,2026-03-06 10:00,1,yes",
      "7,paint,True Coat,2026-03-09 08:00,2026-03-09 09:00,1,no",
      "7,plumbing,Reyes Plumbing,2026-03-10 08:00,2026-03-10 09:00,1,yes",
      "7,drywall,Board Bros,2026-03-11 08:00,2026-03-11 11:00,1,yes",
    ],
    completions: [
      "7,plumbing,2026-03-03 16:00",
      "7,drywall,2026-03-04 16:00",
      "7,plumbing,2026-03-10 16:00",
      "7,drywall,2026-03-11 16:00",
    ],
    damage: names.map(name => "7,plumbing,2026-03-05 09:00,drywall,screw through a pipe,{name}"),
  }
}

test "rows that differ only in the crew at fault are one problem in the report" with scenarios {
  output = """
    8 visits to 1 lot

      Kind          Visits  Crew hours
      first work         2       16.00
      continuation       2       32.00
      wasted trip        1        1.00
      rework             3        6.00

    What started the wasted trips and rework

      Cause                            Visits  Crew hours  Idle days  Times
      plumbing damaged during drywall       4        7.00          1      1

    Lot 7: first work 2, continuation 2, wasted trip 1, rework 3

      Problem 1: plumbing damaged during drywall -> drywall -> plumbing -> drywall
      4 visits, 7.00 crew hours, 1 idle day
        2026-03-05 09:00          plumbing damaged during drywall: screw through a pipe
        2026-03-06 08:00  2.00 h  drywall, Flat Walls: rework (covers plumbing)
        2026-03-09 08:00  1.00 h  paint, True Coat: wasted trip (premature, waiting for plumbing and drywall)
        2026-03-10 08:00  1.00 h  plumbing, Reyes Plumbing: rework (repair)
        2026-03-11 08:00  3.00 h  drywall, Board Bros: rework (covers plumbing)

    """
  expect run_on(shared_drywall(["Flat Walls", ""]), "site") == success(output)
}

test "two names for one problem exit with 1, with or without --charges" with scenarios {
  folder = shared_plumbing([
    "7,plumbing,2026-03-06 10:00,fail,lost pressure,Ace Pipe",
    "7,plumbing,2026-03-11 10:00,pass,,",
    "7,plumbing,2026-03-06 10:00,fail,lost pressure,Reyes Plumbing",
  ])
  message =
    `inspections.csv, line 4: crew_at_fault: an earlier row for this problem names "Ace Pipe"`
  with_folder(folder, () => {
    expect run_command("site --charges") == failure(1, message)
    expect run_command("site") == failure(1, message)
  })
}

test "a mistyped crew at fault exits with 1, with or without --charges" with scenarios {
  message = `damage.csv, line 2: crew_at_fault: "Bord Bros" isn't in the check-ins`
  with_folder(shared_drywall(["Bord Bros"]), () => {
    expect run_command("site --charges") == failure(1, message)
    expect run_command("site") == failure(1, message)
  })
}

test "the crew that a failed inspection names bears its whole chain" with scenarios {
  folder = shared_plumbing([
    "7,plumbing,2026-03-06 10:00,fail,lost pressure,ACE pipe",
    "7,plumbing,2026-03-11 10:00,pass,,n/a",
  ])
  output = """
    Wasted trips and rework cost 366.00, of which the builder bears 0.00

      Crew              Owed  Charged      Net  Absorbed
      Ace Pipe          0.00   366.00  -366.00      0.00
      Flat Walls      111.00     0.00   111.00      0.00
      Reyes Plumbing  255.00     0.00   255.00      0.00

    Borne by Ace Pipe: 366.00
      lot 7  2026-03-09 08:00  111.00  of  111.00  drywall, Flat Walls: rework (plumbing failed inspection)
      lot 7  2026-03-10 08:00  255.00  of  255.00  plumbing, Reyes Plumbing: rework (plumbing failed inspection)

    """
  expect run_on(folder, "site --charges") == success(output)
}

test "a name on one lot leaves the same problem on another split by hours" with scenarios {
  named = shared_plumbing([
    "7,plumbing,2026-03-06 10:00,fail,lost pressure,Reyes Plumbing",
    "7,plumbing,2026-03-11 10:00,pass,,",
  ])
  blank = shared_plumbing([
    "8,plumbing,2026-03-06 10:00,fail,lost pressure,",
    "8,plumbing,2026-03-11 10:00,pass,,",
  ])
  folder = combined(named, Folder {
    ..blank,
    check_ins: blank.check_ins.map(row => "8{row[1..]}"),
    completions: blank.completions.map(row => "8{row[1..]}"),
  })

  output = """
    lot,arrived,work,crew,crew_hours,kind,cost,borne_by,share,problem_number,problem
    7,2026-03-09 08:00,drywall,Flat Walls,2.00,rework,111.00,Reyes Plumbing,111.00,1,plumbing failed inspection
    7,2026-03-10 08:00,plumbing,Reyes Plumbing,3.00,rework,255.00,Reyes Plumbing,255.00,1,plumbing failed inspection
    8,2026-03-09 08:00,drywall,Flat Walls,2.00,rework,111.00,Ace Pipe,27.75,1,plumbing failed inspection
    8,2026-03-09 08:00,drywall,Flat Walls,2.00,rework,111.00,Reyes Plumbing,83.25,1,plumbing failed inspection
    8,2026-03-10 08:00,plumbing,Reyes Plumbing,3.00,rework,255.00,Ace Pipe,63.75,1,plumbing failed inspection
    8,2026-03-10 08:00,plumbing,Reyes Plumbing,3.00,rework,255.00,Reyes Plumbing,191.25,1,plumbing failed inspection

    """
  expect run_on(folder, "site --charges --csv") == success(output)
}

test "the crew that a damage report names bears its chain's visits in the period" with scenarios {
  output = """
    Wasted trips and rework cost 375.00, of which the builder bears 0.00

      Crew              Owed  Charged      Net  Absorbed
      Board Bros        0.00   225.00  -225.00    150.00
      Reyes Plumbing  150.00     0.00   150.00      0.00
      True Coat        75.00     0.00    75.00      0.00

    Borne by Board Bros: 375.00
      lot 7  2026-03-09 08:00   75.00  of   75.00  paint, True Coat: wasted trip (plumbing damaged during drywall)
      lot 7  2026-03-10 08:00  150.00  of  150.00  plumbing, Reyes Plumbing: rework (plumbing damaged during drywall)
      lot 7  2026-03-11 08:00  150.00  of  150.00  drywall, Board Bros: rework (plumbing damaged during drywall)

    """
  expect run_on(shared_drywall(["Board Bros"]), "site --charges --from 2026-03-09")
    == success(output)
}

test "a name on a later problem in the chain makes no difference" with scenarios {
  var folder = shared_plumbing([
    "7,plumbing,2026-03-06 10:00,fail,lost pressure,",
    "7,plumbing,2026-03-11 10:00,fail,lost pressure,Reyes Plumbing",
    "7,plumbing,2026-03-13 10:00,pass,,",
  ])
  folder.check_ins.push("7,plumbing,Reyes Plumbing,2026-03-12 08:00,2026-03-12 10:00,1,yes")
  output = """
    lot,arrived,work,crew,crew_hours,kind,cost,borne_by,share,problem_number,problem
    7,2026-03-09 08:00,drywall,Flat Walls,2.00,rework,111.00,Ace Pipe,27.75,1,plumbing failed inspection
    7,2026-03-09 08:00,drywall,Flat Walls,2.00,rework,111.00,Reyes Plumbing,83.25,1,plumbing failed inspection
    7,2026-03-10 08:00,plumbing,Reyes Plumbing,3.00,rework,255.00,Ace Pipe,63.75,1,plumbing failed inspection
    7,2026-03-10 08:00,plumbing,Reyes Plumbing,3.00,rework,255.00,Reyes Plumbing,191.25,1,plumbing failed inspection
    7,2026-03-12 08:00,plumbing,Reyes Plumbing,2.00,rework,170.00,Ace Pipe,42.50,1,plumbing failed inspection
    7,2026-03-12 08:00,plumbing,Reyes Plumbing,2.00,rework,170.00,Reyes Plumbing,127.50,1,plumbing failed inspection

    """
  expect run_on(folder, "site --charges --csv") == success(output)
}

test "a name beats a blank, and may be repeated in any case" with scenarios {
  output = """
    lot,arrived,work,crew,crew_hours,kind,cost,borne_by,share,problem_number,problem
    7,2026-03-06 08:00,drywall,Flat Walls,2.00,rework,111.00,Flat Walls,111.00,1,plumbing damaged during drywall
    7,2026-03-09 08:00,paint,True Coat,1.00,wasted trip,75.00,Flat Walls,75.00,1,plumbing damaged during drywall
    7,2026-03-10 08:00,plumbing,Reyes Plumbing,1.00,rework,150.00,Flat Walls,150.00,1,plumbing damaged during drywall
    7,2026-03-11 08:00,drywall,Board Bros,3.00,rework,150.00,Flat Walls,150.00,1,plumbing damaged during drywall

    """
  expect run_on(shared_drywall(["", "flat walls", "Flat Walls"]), "site --charges --csv")
    == success(output)
}

test "a name that's set aside changes no output, and is reported once if its chain has shares"
    with scenarios {
  var (named, blank) = (shared_drywall(["true coat"]), shared_drywall([""]))
  (caused_by, why) =
    each(("drywall", "it hadn't done the work at fault on that lot"), ("", "caused_by is blank"))
  named.damage = named.damage.map(row => row.replace("drywall", caused_by))
  blank.damage = blank.damage.map(row => row.replace("drywall", caused_by))
  title = if caused_by == "" { "plumbing damaged" } else { "plumbing damaged during drywall" }
  warning = "comeback: lot 7, 2026-03-05 09:00, {title}: \"True Coat\" is named but not charged, since {why}\n"
  (options, is_reported) = each(
    ("--charges", true),
    ("--charges --csv", true),
    ("--charges --from 2026-03-12", false),
    ("", false),
  )
  with_folder(blank, () => {
    stdout = run_command("site {options}").stdout
    write_file("site/damage.csv", named.sheets().damage)
    stderr = if is_reported { warning } else { "" }
    expect run_command("site {options}") == CommandResult { exit_code: 0, stdout, stderr }
  })
}

test "a name that's set aside isn't reported if its chain cost nothing" with scenarios {
  var folder = diary.folder(diary.built + "9 8 fail pipes by wall; 10 8 work wall")
  (hourly, is_reported) = each(("0", false), ("0.01", true))
  folder.rates = ["wall crew,{hourly},0"]
  result = run_on(folder, "site --charges")
  expect result.exit_code == 0 and result.stderr.contains("named but not charged") == is_reported
}

test "naming the drywaller on a failed pipe test leaves the cost with the plumber" with scenarios {
  folder = Folder {
    plan: pipes_to_trim,
    rates: ["Ann,100,0", "Wal,100,0"],
    check_ins: [
      "1,pipes,Ann,2026-03-02 08:00,2026-03-02 10:00,1,yes",
      "1,wall,Wal,2026-03-03 08:00,2026-03-03 10:00,1,yes",
      "1,wall,Wal,2026-03-06 08:00,2026-03-06 10:00,1,yes",
      "1,pipes,Ann,2026-03-09 08:00,2026-03-09 10:00,1,yes",
      "1,wall,Wal,2026-03-11 08:00,2026-03-11 10:00,1,yes",
    ],
    completions: ["1,wall,2026-03-03 10:00", "1,pipes,2026-03-09 10:00", "1,wall,2026-03-11 10:00"],
    inspections: ["1,pipes,2026-03-05 12:00,fail,,Wal", "1,pipes,2026-03-10 12:00,pass,,"],
  }

  output = """
    Wasted trips and rework cost 600.00, of which the builder bears 0.00

      Crew    Owed  Charged      Net  Absorbed
      Ann     0.00   400.00  -400.00    200.00
      Wal   400.00     0.00   400.00      0.00

    Borne by Ann: 600.00
      lot 1  2026-03-06 08:00  200.00  of  200.00  wall, Wal: rework (pipes failed inspection)
      lot 1  2026-03-09 08:00  200.00  of  200.00  pipes, Ann: rework (pipes failed inspection)
      lot 1  2026-03-11 08:00  200.00  of  200.00  wall, Wal: rework (pipes failed inspection)

    """
  stderr = "comeback: lot 1, 2026-03-05 12:00, pipes failed inspection: \"Wal\" is named but not "
    + "charged, since it hadn't done the work at fault on that lot\n"
  expect run_on(folder, "site --charges") == CommandResult { exit_code: 0, stdout: output, stderr }
}
