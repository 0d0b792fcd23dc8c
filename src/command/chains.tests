// Which problems join another's chain.
import server/scenarios
import ../folders { Folder }
import ../main { run_on, success }
import ./samples { equal_rates, pipes_to_trim }

test "damage from a repair between planned visits joins the repair's chain" with scenarios {
  folder = Folder {
    plan: ["plumbing,2,,", "wiring,1,,"],
    check_ins: [
      "7,wiring,Bright Electric,2026-03-02 09:00,2026-03-02 16:00,2,yes",
      "7,plumbing,Reyes Plumbing,2026-03-02 08:00,2026-03-02 16:00,2,yes",
      "7,plumbing,Reyes Plumbing,2026-03-05 08:00,2026-03-05 09:00,1,yes",
      "7,wiring,Bright Electric,2026-03-09 08:00,2026-03-09 10:00,1,yes",
      "7,plumbing,Reyes Plumbing,2026-03-16 08:00,2026-03-16 16:00,2,yes",
    ],
    completions: [
      "7,wiring,2026-03-02 16:00",
      "7,plumbing,2026-03-05 09:00",
      "7,wiring,2026-03-09 10:00",
    ],
    inspections: ["7,plumbing,2026-03-03 10:00,fail,,", "7,plumbing,2026-03-06 10:00,pass,,"],
    damage: ["7,wiring,2026-03-05 12:00,plumbing,,"],
  }

  output = """
    lot,arrived,work,crew,crew_hours,kind,reason,problem_number,problem
    7,2026-03-02 08:00,plumbing,Reyes Plumbing,16.00,first work,planned,,
    7,2026-03-02 09:00,wiring,Bright Electric,14.00,first work,planned,,
    7,2026-03-05 08:00,plumbing,Reyes Plumbing,1.00,rework,repair,1,plumbing failed inspection
    7,2026-03-09 08:00,wiring,Bright Electric,2.00,rework,repair,1,plumbing failed inspection
    7,2026-03-16 08:00,plumbing,Reyes Plumbing,16.00,continuation,planned,,

    """
  expect run_on(folder, "site --csv") == success(output)
}

test "a failure on unmended damage is one chain, started by the damage" with scenarios {
  folder = Folder {
    plan: ["wiring,1,,", "drywall,1,,wiring"],
    check_ins: [
      "7,wiring,Bright Electric,2026-03-02 08:00,2026-03-02 16:00,2,yes",
      "7,drywall,Flat Walls,2026-03-03 08:00,2026-03-03 16:00,3,yes",
      "7,wiring,Bright Electric,2026-03-09 08:00,2026-03-09 11:00,1,yes",
      "7,drywall,Flat Walls,2026-03-11 08:00,2026-03-11 10:00,2,yes",
    ],
    completions: [
      "7,wiring,2026-03-02 16:00",
      "7,drywall,2026-03-03 16:00",
      "7,wiring,2026-03-09 11:00",
      "7,drywall,2026-03-11 10:00",
    ],
    inspections: ["7,wiring,2026-03-05 10:00,fail,,", "7,wiring,2026-03-10 10:00,pass,,"],
    damage: ["7,wiring,2026-03-04 09:00,drywall,,"],
  }

  output = """
    4 visits to 1 lot

      Kind          Visits  Crew hours
      first work         2       40.00
      continuation       0        0.00
      wasted trip        0        0.00
      rework             2        7.00

    What started the wasted trips and rework

      Cause                          Visits  Crew hours  Idle days  Times
      wiring damaged during drywall       2        7.00          3      1

    Lot 7: first work 2, continuation 0, wasted trip 0, rework 2

      Problem 1: wiring damaged during drywall -> wiring -> drywall
      2 visits, 7.00 crew hours, 3 idle days
        2026-03-04 09:00          wiring damaged during drywall
        2026-03-05 10:00          wiring failed inspection
        2026-03-09 08:00  3.00 h  wiring, Bright Electric: rework (repair)
        2026-03-11 08:00  4.00 h  drywall, Flat Walls: rework (covers wiring)

    """
  expect run_on(folder, "site") == success(output)
}

test "a failure joins the latest unmended damage, and none that was mended" with scenarios {
  folder = Folder {
    plan: ["plumbing,1,,", "wiring,1,,", "drywall,1,,"],
    check_ins: [
      "7,wiring,Bright Electric,2026-03-02 08:00,2026-03-02 16:00,2,yes",
      "7,wiring,Bright Electric,2026-03-06 08:00,2026-03-06 11:00,1,yes",
      "7,plumbing,Reyes Plumbing,2026-03-10 08:00,2026-03-10 16:00,2,yes",
      "7,plumbing,Reyes Plumbing,2026-03-12 08:00,2026-03-12 09:00,1,yes",
      "7,plumbing,Reyes Plumbing,2026-03-16 08:00,2026-03-16 10:00,1,yes",
    ],
    completions: [
      "7,wiring,2026-03-02 16:00",
      "7,wiring,2026-03-06 11:00",
      "7,plumbing,2026-03-10 16:00",
      "7,plumbing,2026-03-12 09:00",
    ],
    inspections: [
      "7,wiring,2026-03-05 10:00,fail,,",
      "7,wiring,2026-03-09 10:00,pass,,",
      "7,plumbing,2026-03-13 10:00,fail,,",
    ],
    damage: [
      "7,wiring,2026-03-03 09:00,plumbing,,",
      "7,wiring,2026-03-04 09:00,drywall,,",
      "7,plumbing,2026-03-11 09:00,,,",
    ],
  }

  output = """
    lot,arrived,work,crew,crew_hours,kind,reason,problem_number,problem
    7,2026-03-02 08:00,wiring,Bright Electric,16.00,first work,planned,,
    7,2026-03-06 08:00,wiring,Bright Electric,3.00,rework,repair,2,wiring damaged during drywall
    7,2026-03-10 08:00,plumbing,Reyes Plumbing,16.00,first work,planned,,
    7,2026-03-12 08:00,plumbing,Reyes Plumbing,1.00,rework,repair,3,plumbing damaged
    7,2026-03-16 08:00,plumbing,Reyes Plumbing,2.00,rework,repair,4,plumbing failed inspection

    """
  expect run_on(folder, "site --csv") == success(output)
}

test "reporting damage again with no cause leaves its cost with the crew that did it"
    with scenarios {
  folder = Folder {
    plan: pipes_to_trim,
    rates: equal_rates,
    check_ins: [
      "1,pipes,Ann,2026-03-02 08:00,2026-03-02 10:00,1,yes",
      "1,wall,Wal,2026-03-03 08:00,2026-03-03 10:00,1,yes",
      "1,pipes,Ann,2026-03-05 08:00,2026-03-05 10:00,1,yes",
    ],
    completions: ["1,wall,2026-03-03 10:00", "1,pipes,2026-03-05 10:00"],
    damage: ["1,pipes,2026-03-04 12:00,wall,screw,Wal", "1,pipes,2026-03-04 15:00,,still leaking,"],
  }

  output = """
    Wasted trips and rework cost 200.00, of which the builder bears 0.00

      Crew    Owed  Charged      Net  Absorbed
      Ann   200.00     0.00   200.00      0.00
      Wal     0.00   200.00  -200.00      0.00

    Borne by Wal: 200.00
      lot 1  2026-03-05 08:00  200.00  of  200.00  pipes, Ann: rework (pipes damaged during wall)

    """
  expect run_on(folder, "site --charges") == success(output)
}

test "damage with no cause joins the latest unmended problem, and none that was mended"
    with scenarios {
  folder = Folder {
    plan: pipes_to_trim,
    check_ins: [
      "1,pipes,Ann,2026-03-02 08:00,2026-03-02 10:00,1,yes",
      "1,pipes,Ann,2026-03-04 08:00,2026-03-04 10:00,1,yes",
      "2,pipes,Ann,2026-03-02 08:00,2026-03-02 10:00,1,yes",
      "2,wall,Wal,2026-03-03 08:00,2026-03-03 10:00,1,yes",
      "2,pipes,Ann,2026-03-05 08:00,2026-03-05 10:00,1,yes",
      "2,pipes,Ann,2026-03-06 08:00,2026-03-06 10:00,1,yes",
      "3,pipes,Ann,2026-03-02 08:00,2026-03-02 10:00,1,yes",
      "3,wall,Wal,2026-03-03 08:00,2026-03-03 10:00,1,yes",
      "3,paint,Pat,2026-03-04 08:00,2026-03-04 10:00,1,yes",
      "3,trim,Tim,2026-03-05 08:00,2026-03-05 10:00,1,yes",
      "3,pipes,Ann,2026-03-09 08:00,2026-03-09 10:00,1,yes",
    ],
    completions: [
      "2,wall,2026-03-03 10:00",
      "2,pipes,2026-03-05 10:00",
      "2,pipes,2026-03-06 10:00",
      "3,paint,2026-03-04 10:00",
      "3,pipes,2026-03-09 10:00",
    ],
    inspections: ["1,pipes,2026-03-03 12:00,fail,,", "1,pipes,2026-03-04 12:00,pass,,"],
    damage: [
      "1,pipes,2026-03-03 15:00,,wet floor,",
      "2,pipes,2026-03-04 12:00,wall,screw,",
      "2,pipes,2026-03-05 10:00,,drip,",
      "3,pipes,2026-03-06 11:00,wall,screw,",
      "3,pipes,2026-03-06 12:00,trim,nail,",
      "3,pipes,2026-03-06 13:00,,still leaking,",
    ],
  }

  output = """
    11 visits to 3 lots

      Kind          Visits  Crew hours
      first work         7       14.00
      continuation       0        0.00
      wasted trip        0        0.00
      rework             4        8.00

    What started the wasted trips and rework

      Cause                      Visits  Crew hours  Idle days  Times
      pipes damaged                   1        2.00          0      1
      pipes damaged during trim       1        2.00          0      1
      pipes damaged during wall       1        2.00          0      2
      pipes failed inspection         1        2.00          0      1

    Lot 1: first work 1, continuation 0, wasted trip 0, rework 1

      Problem 1: pipes failed inspection -> pipes
      1 visit, 2.00 crew hours, 0 idle days
        2026-03-03 12:00          pipes failed inspection
        2026-03-03 15:00          pipes damaged: wet floor
        2026-03-04 08:00  2.00 h  pipes, Ann: rework (repair)

    Lot 2: first work 2, continuation 0, wasted trip 0, rework 2

      Problem 1: pipes damaged during wall -> pipes
      1 visit, 2.00 crew hours, 0 idle days
        2026-03-04 12:00          pipes damaged during wall: screw
        2026-03-05 08:00  2.00 h  pipes, Ann: rework (repair)

      Problem 2: pipes damaged -> pipes
      1 visit, 2.00 crew hours, 0 idle days
        2026-03-05 10:00          pipes damaged: drip
        2026-03-06 08:00  2.00 h  pipes, Ann: rework (repair)

    Lot 3: first work 4, continuation 0, wasted trip 0, rework 1

      Problem 1: pipes damaged during wall
      0 visits, 0.00 crew hours, 0 idle days
        2026-03-06 11:00    pipes damaged during wall: screw

      Problem 2: pipes damaged during trim -> pipes
      1 visit, 2.00 crew hours, 0 idle days
        2026-03-06 12:00          pipes damaged during trim: nail
        2026-03-06 13:00          pipes damaged: still leaking
        2026-03-09 08:00  2.00 h  pipes, Ann: rework (repair)

    """
  expect run_on(folder, "site") == success(output)
}

test "chains that overlap share no idle day, and a night shift works on both of its days"
    with scenarios {
  folder = Folder {
    plan: ["pipes,1,,", "wires,1,,", "wall,1,,pipes;wires", "paint,1,,wall", "trim,1,paint,"],
    check_ins: [
      "10,pipes,Ann,2026-03-02 08:00,2026-03-02 10:00,1,yes",
      "10,wires,Eli,2026-03-02 08:00,2026-03-02 10:00,1,yes",
      "10,wall,Wal,2026-03-03 08:00,2026-03-03 10:00,1,yes",
      "10,pipes,Ann,2026-03-10 22:00,2026-03-11 02:00,1,yes",
      "10,wires,Eli,2026-03-16 22:00,2026-03-17 00:00,1,yes",
      "9,pipes,Ann,2026-03-02 08:00,2026-03-02 10:00,1,yes",
    ],
    completions: ["10,wall,2026-03-03 10:00"],
    inspections: [
      "10,pipes,2026-03-05 12:00,fail,,",
      "10,wires,2026-03-09 12:00,fail,,",
      "10,pipes,2026-03-13 12:00,pass,,",
      "10,wires,2026-03-19 12:00,pass,,",
    ],
  }

  output = """
    6 visits to 2 lots

      Kind          Visits  Crew hours
      first work         4        8.00
      continuation       0        0.00
      wasted trip        0        0.00
      rework             2        6.00

    What started the wasted trips and rework

      Cause                    Visits  Crew hours  Idle days  Times
      pipes failed inspection       1        4.00          3      1
      wires failed inspection       1        2.00          3      1

    Lot 9: first work 1, continuation 0, wasted trip 0, rework 0

    Lot 10: first work 3, continuation 0, wasted trip 0, rework 2

      Problem 1: pipes failed inspection -> pipes
      1 visit, 4.00 crew hours, 3 idle days
        2026-03-05 12:00          pipes failed inspection
        2026-03-10 22:00  4.00 h  pipes, Ann: rework (repair)

      Problem 2: wires failed inspection -> wires
      1 visit, 2.00 crew hours, 3 idle days
        2026-03-09 12:00          wires failed inspection
        2026-03-16 22:00  2.00 h  wires, Eli: rework (repair)

    """
  expect run_on(folder, "site") == success(output)
}
