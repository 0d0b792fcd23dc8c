// Which records the command accepts, and which it takes to be the same.
import server/scenarios { run_command, write_file }
import ../folders { Folder }
import ../main { failure, run_on, success, with_folder }
import ./samples { equal_rates, pipes_to_trim }

test "a check-in beside its correction is refused" with scenarios {
  folder = Folder {
    plan: ["paint,1,,"],
    check_ins: [
      "7,paint,True Coat,2026-03-02 08:00,2026-03-02 16:00,2,yes",
      "7,paint,True Coat,2026-03-03 08:00,2026-03-03 16:00,2,yes",
      "7,Paint,true coat,2026-03-02 08:01,2026-03-02 16:00,2,yes",
    ],
  }

  expect run_on(folder, "site") == failure(1, "checkins.csv, line 4: this check-in overlaps line 2")
}

test "a check-out that was forgotten over a weekend is refused" with scenarios {
  folder = Folder {
    plan: ["paint,1,,"],
    check_ins: ["7,paint,True Coat,2026-03-06 08:00,2026-03-09 08:00,2,yes"],
    completions: ["7,paint,2026-03-02 16:00"],
  }

  expect run_on(folder, "site")
    == failure(1, "checkins.csv, line 2: the stay is longer than 24 hours")
}

test "stays that only touch, or are for other work, or last just 24 hours are fine" with scenarios {
  folder = Folder {
    plan: ["drywall,1,,", "paint,1,,"],
    check_ins: [
      "7,paint,True Coat,2026-03-02 08:00,2026-03-02 12:00,2,yes",
      "7,paint,True Coat,2026-03-02 12:00,2026-03-02 16:00,2,yes",
      "7,drywall,True Coat,2026-03-02 09:00,2026-03-02 10:00,1,yes",
      "8,paint,True Coat,2026-03-02 08:00,2026-03-03 08:00,1,yes",
    ],
  }

  output = """
    lot,arrived,work,crew,crew_hours,kind,reason,problem_number,problem
    7,2026-03-02 08:00,paint,True Coat,16.00,first work,planned,,
    7,2026-03-02 09:00,drywall,True Coat,1.00,first work,planned,,
    8,2026-03-02 08:00,paint,True Coat,24.00,first work,planned,,

    """
  expect run_on(folder, "site --csv") == success(output)
}

test "an hour may have one digit in every file, and is printed with two" with scenarios {
  folder = Folder {
    plan: pipes_to_trim,
    check_ins: [
      "1,pipes,Ann,2026-03-02 8:00,2026-03-02 9:00,1,yes",
      "1,pipes,Ann,2026-03-04 7:00,2026-03-04 9:00,1,yes",
    ],
    completions: ["1,pipes,2026-03-02 9:00"],
    inspections: [
      "1,pipes,2026-03-03 9:30,fail,Leak at tub,",
      "1,pipes,2026-03-03 09:30,fail,leak at tub,",
      "1,pipes,2026-03-04 9:15,pass,,",
    ],
    damage: ["1,pipes,2026-03-05 0:30,,frozen,"],
  }

  output = """
    2 visits to 1 lot

      Kind          Visits  Crew hours
      first work         1        1.00
      continuation       0        0.00
      wasted trip        0        0.00
      rework             1        2.00

    What started the wasted trips and rework

      Cause                    Visits  Crew hours  Idle days  Times
      pipes failed inspection       1        2.00          0      1
      pipes damaged                 0        0.00          0      1

    Lot 1: first work 1, continuation 0, wasted trip 0, rework 1

      Problem 1: pipes failed inspection -> pipes
      1 visit, 2.00 crew hours, 0 idle days
        2026-03-03 09:30          pipes failed inspection: Leak at tub
        2026-03-04 07:00  2.00 h  pipes, Ann: rework (repair)

      Problem 2: pipes damaged
      0 visits, 0.00 crew hours, 0 idle days, not signed off yet
        2026-03-05 00:30    pipes damaged: frozen

      Timeline
        2026-03-02 08:00  1.00 h  pipes, Ann: first work (planned)
        2026-03-02 09:00          pipes reported complete
        2026-03-03 09:30          pipes failed inspection: Leak at tub
        2026-03-04 07:00  2.00 h  pipes, Ann: rework (repair)
        2026-03-04 09:15          pipes passed inspection
        2026-03-05 00:30          pipes damaged: frozen

    """
  expect run_on(folder, "site --timeline") == success(output)
}

test "a capital letter in a note doesn't change who pays" with scenarios {
  folder = Folder {
    plan: pipes_to_trim,
    rates: equal_rates,
    check_ins: [
      "1,pipes,Ann,2026-03-02 08:00,2026-03-02 10:00,1,yes",
      "1,wall,Wal,2026-03-03 08:00,2026-03-03 10:00,1,yes",
      "1,wall,Bob,2026-03-03 08:00,2026-03-03 10:00,1,yes",
      "1,pipes,Ann,2026-03-05 08:00,2026-03-05 10:00,1,yes",
      "2,pipes,Ann,2026-03-02 08:00,2026-03-02 10:00,1,yes",
      "2,pipes,Bob,2026-03-02 08:00,2026-03-02 10:00,1,yes",
      "2,pipes,Ann,2026-03-06 08:00,2026-03-06 10:00,1,yes",
    ],
    inspections: ["2,pipes,2026-03-05 12:00,fail,Leak,", "2,pipes,2026-03-05 12:00,fail,leak,Bob"],
    damage: [
      "1,pipes,2026-03-04 12:00,wall,nail in bath,Bob",
      "1,pipes,2026-03-04 12:00,wall,Screw in kitchen,Wal",
    ],
  }

  output = """
    Wasted trips and rework cost 400.00, of which the builder bears 0.00

      Crew    Owed  Charged      Net  Absorbed
      Ann   400.00     0.00   400.00      0.00
      Bob     0.00   200.00  -200.00      0.00
      Wal     0.00   200.00  -200.00      0.00

    Borne by Bob: 200.00
      lot 2  2026-03-06 08:00  200.00  of  200.00  pipes, Ann: rework (pipes failed inspection)

    Borne by Wal: 200.00
      lot 1  2026-03-05 08:00  200.00  of  200.00  pipes, Ann: rework (pipes damaged during wall)

    """
  expect run_on(folder, "site --charges") == success(output)
}

test "a mistyped lot, a misspelled heading and a late report each go unnoticed" with scenarios {
  // Lot 1's failure is typed as lot 01, lot 2's names Bob under "crew at fault", and lot 3's damage
  // is reported a quarter of an hour after its repair began.
  folder = Folder {
    plan: pipes_to_trim,
    rates: ["Ann,100,0", "Wal,100,0", "Bob,100,0"],
    check_ins: [
      "1,pipes,Ann,2026-03-02 08:00,2026-03-02 10:00,1,yes",
      "1,wall,Wal,2026-03-03 08:00,2026-03-03 10:00,1,yes",
      "1,pipes,Ann,2026-03-06 08:00,2026-03-06 10:00,1,yes",
      "2,pipes,Ann,2026-03-02 08:00,2026-03-02 10:00,1,yes",
      "2,pipes,Bob,2026-03-02 08:00,2026-03-02 10:00,1,yes",
      "2,pipes,Ann,2026-03-06 08:00,2026-03-06 10:00,1,yes",
      "3,pipes,Ann,2026-03-02 08:00,2026-03-02 10:00,1,yes",
      "3,wall,Wal,2026-03-03 08:00,2026-03-03 10:00,1,yes",
      "3,pipes,Ann,2026-03-05 08:00,2026-03-05 16:00,1,yes",
    ],
    completions: [
      "1,wall,2026-03-03 10:00",
      "1,pipes,2026-03-02 10:00",
      "3,wall,2026-03-03 10:00",
      "3,pipes,2026-03-02 10:00",
    ],
    inspections: ["01,pipes,2026-03-05 12:00,fail,,", "2,pipes,2026-03-05 12:00,fail,leak,Bob"],
    damage: ["3,pipes,2026-03-05 08:15,wall,,"],
  }

  output = """
    lot,arrived,work,crew,crew_hours,kind,cost,borne_by,share,problem_number,problem
    1,2026-03-06 08:00,pipes,Ann,2.00,rework,200.00,,200.00,,
    2,2026-03-06 08:00,pipes,Ann,2.00,rework,200.00,Ann,100.00,1,pipes failed inspection
    2,2026-03-06 08:00,pipes,Ann,2.00,rework,200.00,Bob,100.00,1,pipes failed inspection
    3,2026-03-05 08:00,pipes,Ann,8.00,rework,800.00,,800.00,,

    """
  with_folder(folder, () => {
    write_file("site/inspections.csv", folder.sheets().inspections.replace("_", " "))
    expect run_command("site --charges --csv") == success(output)
  })
}

test "a plan that goes in a circle through both after and covers is refused" with scenarios {
  folder = Folder {
    plan: ["pipes,1,paint,", "wall,1,,pipes", "paint,1,,wall"],
    check_ins: ["1,pipes,Ann,2026-03-02 08:00,2026-03-02 10:00,1,yes"],
  }

  message = "plan.csv, line 2: the order goes in a circle: pipes needs paint needs wall needs pipes"
  expect run_on(folder, "site") == failure(1, message)
}
