// Which visits are planned, and which are rework or wasted.
import server/scenarios
import ../folders { Folder }
import ../main { run_on, success }

test "a repair between two planned visits is the rework, and its problem pays" with scenarios {
  folder = Folder {
    plan: ["plumbing,2,,"],
    check_ins: [
      "7,plumbing,Reyes Plumbing,2026-03-02 08:00,2026-03-02 16:00,2,yes",
      "7,plumbing,Reyes Plumbing,2026-03-05 08:00,2026-03-05 09:00,1,yes",
      "7,plumbing,Reyes Plumbing,2026-03-16 08:00,2026-03-16 16:00,2,yes",
    ],
    completions: ["7,plumbing,2026-03-05 09:00", "7,plumbing,2026-03-16 16:00"],
    inspections: ["7,plumbing,2026-03-03 10:00,fail,,", "7,plumbing,2026-03-06 10:00,pass,,"],
  }

  output = """
    3 visits to 1 lot

      Kind          Visits  Crew hours
      first work         1       16.00
      continuation       1       16.00
      wasted trip        0        0.00
      rework             1        1.00

    What started the wasted trips and rework

      Cause                       Visits  Crew hours  Idle days  Times
      plumbing failed inspection       1        1.00          1      1

    Lot 7: first work 1, continuation 1, wasted trip 0, rework 1

      Problem 1: plumbing failed inspection -> plumbing
      1 visit, 1.00 crew hours, 1 idle day
        2026-03-03 10:00          plumbing failed inspection
        2026-03-05 08:00  1.00 h  plumbing, Reyes Plumbing: rework (repair)

    """
  expect run_on(folder, "site") == success(output)
}

test "a repair shows as planned until there are more visits than the plan has" with scenarios {
  folder = Folder {
    plan: ["plumbing,2,,"],
    check_ins: [
      "7,plumbing,Reyes Plumbing,2026-03-02 08:00,2026-03-02 16:00,2,yes",
      "7,plumbing,Reyes Plumbing,2026-03-05 08:00,2026-03-05 09:00,1,yes",
    ],
    completions: ["7,plumbing,2026-03-05 09:00"],
    inspections: ["7,plumbing,2026-03-03 10:00,fail,,", "7,plumbing,2026-03-06 10:00,pass,,"],
  }

  output = """
    lot,arrived,work,crew,crew_hours,kind,reason,problem_number,problem
    7,2026-03-02 08:00,plumbing,Reyes Plumbing,16.00,first work,planned,,
    7,2026-03-05 08:00,plumbing,Reyes Plumbing,1.00,continuation,planned,,

    """
  expect run_on(folder, "site --csv") == success(output)
}

test "opening and patching a wall don't use up its planned second visit" with scenarios {
  folder = Folder {
    plan: ["plumbing,1,,", "drywall,2,,plumbing"],
    check_ins: [
      "7,plumbing,Reyes Plumbing,2026-03-02 08:00,2026-03-02 16:00,2,yes",
      "7,drywall,Flat Walls,2026-03-03 08:00,2026-03-03 16:00,3,yes",
      "7,drywall,Flat Walls,2026-03-05 08:00,2026-03-05 09:00,2,yes",
      "7,plumbing,Reyes Plumbing,2026-03-06 08:00,2026-03-06 11:00,1,yes",
      "7,drywall,Flat Walls,2026-03-11 08:00,2026-03-11 10:00,2,yes",
      "7,drywall,Flat Walls,2026-03-17 08:00,2026-03-17 16:00,3,yes",
    ],
    completions: [
      "7,plumbing,2026-03-02 16:00",
      "7,drywall,2026-03-11 10:00",
      "7,drywall,2026-03-17 16:00",
    ],
    inspections: ["7,plumbing,2026-03-04 10:00,fail,,", "7,plumbing,2026-03-09 10:00,pass,,"],
  }

  output = """
    6 visits to 1 lot

      Kind          Visits  Crew hours
      first work         2       40.00
      continuation       1       24.00
      wasted trip        0        0.00
      rework             3        9.00

    What started the wasted trips and rework

      Cause                       Visits  Crew hours  Idle days  Times
      plumbing failed inspection       3        9.00          2      1

    Lot 7: first work 2, continuation 1, wasted trip 0, rework 3

      Problem 1: plumbing failed inspection -> drywall -> plumbing -> drywall
      3 visits, 9.00 crew hours, 2 idle days
        2026-03-04 10:00          plumbing failed inspection
        2026-03-05 08:00  2.00 h  drywall, Flat Walls: rework (covers plumbing)
        2026-03-06 08:00  3.00 h  plumbing, Reyes Plumbing: rework (repair)
        2026-03-11 08:00  4.00 h  drywall, Flat Walls: rework (covers plumbing)

      Timeline
        2026-03-02 08:00  16.00 h  plumbing, Reyes Plumbing: first work (planned)
        2026-03-02 16:00           plumbing reported complete
        2026-03-03 08:00  24.00 h  drywall, Flat Walls: first work (planned)
        2026-03-04 10:00           plumbing failed inspection
        2026-03-05 08:00   2.00 h  drywall, Flat Walls: rework (covers plumbing)
        2026-03-06 08:00   3.00 h  plumbing, Reyes Plumbing: rework (repair)
        2026-03-09 10:00           plumbing passed inspection
        2026-03-11 08:00   4.00 h  drywall, Flat Walls: rework (covers plumbing)
        2026-03-11 10:00           drywall reported complete
        2026-03-17 08:00  24.00 h  drywall, Flat Walls: continuation (planned)
        2026-03-17 16:00           drywall reported complete

    """
  expect run_on(folder, "site --timeline") == success(output)
}

test "the earliest repair fills a planned visit that nothing else does" with scenarios {
  folder = Folder {
    plan: ["plumbing,3,,"],
    check_ins: [
      "7,plumbing,Reyes Plumbing,2026-03-02 08:00,2026-03-02 16:00,2,yes",
      "7,plumbing,Reyes Plumbing,2026-03-04 08:00,2026-03-04 12:00,1,yes",
      "7,plumbing,Reyes Plumbing,2026-03-05 08:00,2026-03-05 10:00,1,yes",
      "7,plumbing,Reyes Plumbing,2026-03-16 08:00,2026-03-16 16:00,2,yes",
    ],
    inspections: ["7,plumbing,2026-03-03 10:00,fail,,", "7,plumbing,2026-03-06 10:00,pass,,"],
  }

  output = """
    lot,arrived,work,crew,crew_hours,kind,reason,problem_number,problem
    7,2026-03-02 08:00,plumbing,Reyes Plumbing,16.00,first work,planned,,
    7,2026-03-04 08:00,plumbing,Reyes Plumbing,4.00,continuation,planned,,
    7,2026-03-05 08:00,plumbing,Reyes Plumbing,2.00,rework,repair,1,plumbing failed inspection
    7,2026-03-16 08:00,plumbing,Reyes Plumbing,16.00,continuation,planned,,

    """
  expect run_on(folder, "site --csv") == success(output)
}

test "a trip isn't for finished work while a planned visit is still to come" with scenarios {
  folder = Folder {
    plan: ["paint,2,,"],
    check_ins: [
      "7,paint,True Coat,2026-03-02 08:00,2026-03-02 16:00,2,yes",
      "7,paint,True Coat,2026-03-04 08:00,2026-03-04 10:00,1,yes",
      "7,paint,True Coat,2026-03-09 08:00,2026-03-09 09:00,1,no",
      "7,paint,True Coat,2026-03-10 08:00,2026-03-10 14:00,2,yes",
      "7,paint,True Coat,2026-03-12 08:00,2026-03-12 09:00,1,no",
      "7,paint,True Coat,2026-03-16 08:00,2026-03-16 11:00,1,yes",
    ],
    completions: ["7,paint,2026-03-04 10:00", "7,paint,2026-03-10 14:00"],
    damage: ["7,paint,2026-03-03 10:00,,,"],
  }

  output = """
    lot,arrived,work,crew,crew_hours,kind,reason,problem_number,problem
    7,2026-03-02 08:00,paint,True Coat,16.00,first work,planned,,
    7,2026-03-04 08:00,paint,True Coat,2.00,rework,repair,1,paint damaged
    7,2026-03-09 08:00,paint,True Coat,1.00,wasted trip,no work done,,
    7,2026-03-10 08:00,paint,True Coat,12.00,continuation,planned,,
    7,2026-03-12 08:00,paint,True Coat,1.00,wasted trip,already finished,,
    7,2026-03-16 08:00,paint,True Coat,3.00,rework,no recorded cause,,

    """
  expect run_on(folder, "site --csv") == success(output)
}

test "two crews that share a day use up one planned visit" with scenarios {
  folder = Folder {
    plan: ["paint,2,,"],
    check_ins: [
      "7,paint,True Coat,2026-03-02 08:00,2026-03-02 16:00,2,yes",
      "7,paint,True Coat,2026-03-05 08:00,2026-03-05 09:00,1,no",
      "7,paint,True Coat,2026-03-09 08:00,2026-03-09 16:00,2,yes",
      "7,paint,True Coat,2026-03-16 08:00,2026-03-16 10:00,1,yes",
      "7,paint,Second Coat,2026-03-02 09:00,2026-03-02 16:00,2,yes",
    ],
    completions: ["7,paint,2026-03-02 16:00", "7,paint,2026-03-09 16:00"],
  }

  output = """
    lot,arrived,work,crew,crew_hours,kind,reason,problem_number,problem
    7,2026-03-02 08:00,paint,True Coat,16.00,first work,planned,,
    7,2026-03-02 09:00,paint,Second Coat,14.00,continuation,planned,,
    7,2026-03-05 08:00,paint,True Coat,1.00,wasted trip,no work done,,
    7,2026-03-09 08:00,paint,True Coat,16.00,continuation,planned,,
    7,2026-03-16 08:00,paint,True Coat,2.00,rework,no recorded cause,,

    """
  expect run_on(folder, "site --csv") == success(output)
}

test "damage between two crews' arrivals splits their day" with scenarios {
  folder = Folder {
    plan: ["paint,2,,"],
    check_ins: [
      "7,paint,True Coat,2026-03-02 08:00,2026-03-02 12:00,2,yes",
      "7,paint,True Coat,2026-03-09 08:00,2026-03-09 16:00,2,yes",
      "7,paint,Second Coat,2026-03-02 14:00,2026-03-02 16:00,1,yes",
      "7,paint,Second Coat,2026-03-09 10:00,2026-03-09 16:00,2,yes",
    ],
    completions: ["7,paint,2026-03-02 12:00", "7,paint,2026-03-02 16:00"],
    damage: ["7,paint,2026-03-02 13:00,,,"],
  }

  output = """
    lot,arrived,work,crew,crew_hours,kind,reason,problem_number,problem
    7,2026-03-02 08:00,paint,True Coat,8.00,first work,planned,,
    7,2026-03-02 14:00,paint,Second Coat,2.00,rework,repair,1,paint damaged
    7,2026-03-09 08:00,paint,True Coat,16.00,continuation,planned,,
    7,2026-03-09 10:00,paint,Second Coat,12.00,continuation,planned,,

    """
  expect run_on(folder, "site --csv") == success(output)
}

test "every day of a long redo is rework" with scenarios {
  folder = Folder {
    plan: ["drywall,1,,", "paint,1,,drywall"],
    check_ins: [
      "7,drywall,Flat Walls,2026-03-02 08:00,2026-03-02 16:00,3,yes",
      "7,drywall,Flat Walls,2026-03-03 08:00,2026-03-03 12:00,3,yes",
      "7,paint,True Coat,2026-03-04 08:00,2026-03-04 16:00,2,yes",
      "7,paint,True Coat,2026-03-09 08:00,2026-03-09 16:00,2,yes",
      "7,paint,True Coat,2026-03-10 08:00,2026-03-10 16:00,2,yes",
      "7,paint,True Coat,2026-03-11 08:00,2026-03-11 16:00,2,yes",
    ],
    completions: [
      "7,drywall,2026-03-03 12:00",
      "7,paint,2026-03-04 16:00",
      "7,paint,2026-03-11 16:00",
    ],
  }

  output = """
    6 visits to 1 lot

      Kind          Visits  Crew hours
      first work         2       40.00
      continuation       1       12.00
      wasted trip        0        0.00
      rework             3       48.00

    What started the wasted trips and rework

      Cause                        Visits  Crew hours  Idle days  Times
      no recorded problem: rework       3       48.00

    Lot 7: first work 2, continuation 1, wasted trip 0, rework 3

      No recorded problem: 3 visits, 48.00 crew hours
        2026-03-09 08:00  16.00 h  paint, True Coat: rework (no recorded cause)
        2026-03-10 08:00  16.00 h  paint, True Coat: rework (no recorded cause)
        2026-03-11 08:00  16.00 h  paint, True Coat: rework (no recorded cause)

    """
  expect run_on(folder, "site") == success(output)
}

test "planned days that the work didn't need hide its repairs" with scenarios {
  folder = Folder {
    plan: ["pipes,2,,", "wall,3,,pipes"],
    check_ins: [
      "1,pipes,Ann,2026-03-02 08:00,2026-03-02 10:00,1,yes",
      "1,wall,Wal,2026-03-03 08:00,2026-03-03 10:00,1,yes",
      "1,wall,Wal,2026-03-06 08:00,2026-03-06 10:00,1,yes",
      "1,pipes,Ann,2026-03-09 08:00,2026-03-09 10:00,1,yes",
      "1,wall,Wal,2026-03-11 08:00,2026-03-11 10:00,1,yes",
    ],
    completions: [
      "1,wall,2026-03-03 10:00",
      "1,pipes,2026-03-02 10:00",
      "1,pipes,2026-03-09 10:00",
      "1,wall,2026-03-11 10:00",
    ],
    inspections: ["1,pipes,2026-03-05 12:00,fail,,", "1,pipes,2026-03-10 12:00,pass,,"],
  }

  output = """
    5 visits to 1 lot

      Kind          Visits  Crew hours
      first work         2        4.00
      continuation       3        6.00
      wasted trip        0        0.00
      rework             0        0.00

    What started the wasted trips and rework

      Cause                    Visits  Crew hours  Idle days  Times
      pipes failed inspection       0        0.00          0      1

    Lot 1: first work 2, continuation 3, wasted trip 0, rework 0

      Problem 1: pipes failed inspection
      0 visits, 0.00 crew hours, 0 idle days
        2026-03-05 12:00    pipes failed inspection

    """
  expect run_on(folder, "site") == success(output)
}
