// Which returns a problem explains, and which of several problems pays.
import server/scenarios
import ../folders { Folder }
import ../main { run_on, success }
import ./samples { equal_rates, pipes_to_trim }

test "the plumber bears the wall, though a notice came before the repair" with scenarios {
  folder = Folder {
    plan: pipes_to_trim,
    rates: equal_rates,
    check_ins: [
      "1,pipes,Ann,2026-03-02 08:00,2026-03-02 10:00,1,yes",
      "1,wall,Wal,2026-03-03 08:00,2026-03-03 10:00,1,yes",
      "1,wall,Wal,2026-03-06 08:00,2026-03-06 10:00,1,yes",
      "1,pipes,Ann,2026-03-09 08:00,2026-03-09 10:00,1,yes",
      "1,wall,Wal,2026-03-11 08:00,2026-03-11 10:00,1,yes",
    ],
    completions: [
      "1,wall,2026-03-03 10:00",
      "1,pipes,2026-03-05 17:00",
      "1,pipes,2026-03-09 10:00",
      "1,wall,2026-03-11 10:00",
    ],
    inspections: ["1,pipes,2026-03-05 12:00,fail,,", "1,pipes,2026-03-10 12:00,pass,,"],
  }

  output = """
    Wasted trips and rework cost 600.00, of which the builder bears 0.00

      Crew    Owed  Charged      Net  Absorbed
      Ann     0.00   400.00  -400.00    200.00
      Wal   400.00     0.00   400.00      0.00

    Borne by Ann: 600.00
      lot 1  2026-03-06 08:00  200.00  of  200.00  wall, Wal: rework (pipes failed inspection)
      lot 1  2026-03-09 08:00  200.00  of  200.00  pipes, Ann: rework (pipes failed inspection)
      lot 1  2026-03-11 08:00  200.00  of  200.00  wall, Wal: rework (pipes failed inspection)

    """
  expect run_on(folder, "site --charges") == success(output)
}

test "an early notice finishes work and mends damage, but mends no failure" with scenarios {
  folder = Folder {
    plan: pipes_to_trim,
    check_ins: [
      "1,pipes,Ann,2026-03-02 08:00,2026-03-02 10:00,1,yes",
      "1,pipes,Ann,2026-03-04 08:00,2026-03-04 10:00,1,yes",
      "1,wall,Wal,2026-03-05 08:00,2026-03-05 10:00,1,yes",
      "1,wall,Wal,2026-03-06 08:00,2026-03-06 10:00,1,yes",
      "2,pipes,Ann,2026-03-02 08:00,2026-03-02 10:00,1,yes",
      "2,wall,Wal,2026-03-03 08:00,2026-03-03 10:00,1,yes",
      "2,wall,Wal,2026-03-06 08:00,2026-03-06 10:00,1,yes",
      "3,pipes,Ann,2026-03-02 08:00,2026-03-02 10:00,1,yes",
      "3,wall,Wal,2026-03-03 08:00,2026-03-03 10:00,1,yes",
      "3,wall,Wal,2026-03-06 08:00,2026-03-06 10:00,1,yes",
      "4,pipes,Ann,2026-03-02 08:00,2026-03-02 10:00,1,yes",
      "4,wall,Wal,2026-03-03 08:00,2026-03-03 10:00,1,yes",
      "4,pipes,Ann,2026-03-05 13:00,2026-03-05 14:00,1,no",
      "4,wall,Wal,2026-03-06 07:00,2026-03-06 08:00,1,no",
      "4,wall,Wal,2026-03-09 08:00,2026-03-09 10:00,1,yes",
    ],
    completions: [
      "1,pipes,2026-03-04 10:00",
      "2,wall,2026-03-03 10:00",
      "3,wall,2026-03-03 10:00",
      "3,pipes,2026-03-05 17:00",
      "4,wall,2026-03-03 10:00",
      "4,pipes,2026-03-05 17:00",
    ],
    inspections: [
      "1,pipes,2026-03-03 12:00,fail,,",
      "2,pipes,2026-03-05 12:00,fail,,",
      "2,pipes,2026-03-05 17:00,pass,,",
      "4,pipes,2026-03-05 12:00,fail,,",
    ],
    damage: ["3,pipes,2026-03-05 12:00,wall,,"],
  }

  output = """
    lot,arrived,work,crew,crew_hours,kind,reason,problem_number,problem
    1,2026-03-02 08:00,pipes,Ann,2.00,first work,planned,,
    1,2026-03-04 08:00,pipes,Ann,2.00,rework,repair,1,pipes failed inspection
    1,2026-03-05 08:00,wall,Wal,2.00,first work,planned,,
    1,2026-03-06 08:00,wall,Wal,2.00,continuation,more visits than planned,,
    2,2026-03-02 08:00,pipes,Ann,2.00,first work,planned,,
    2,2026-03-03 08:00,wall,Wal,2.00,first work,planned,,
    2,2026-03-06 08:00,wall,Wal,2.00,rework,no recorded cause,,
    3,2026-03-02 08:00,pipes,Ann,2.00,first work,planned,,
    3,2026-03-03 08:00,wall,Wal,2.00,first work,planned,,
    3,2026-03-06 08:00,wall,Wal,2.00,rework,no recorded cause,,
    4,2026-03-02 08:00,pipes,Ann,2.00,first work,planned,,
    4,2026-03-03 08:00,wall,Wal,2.00,first work,planned,,
    4,2026-03-05 13:00,pipes,Ann,1.00,wasted trip,no work done,1,pipes failed inspection
    4,2026-03-06 07:00,wall,Wal,1.00,wasted trip,no work done,1,pipes failed inspection
    4,2026-03-09 08:00,wall,Wal,2.00,rework,covers pipes,1,pipes failed inspection

    """
  expect run_on(folder, "site --csv") == success(output)
}

test "a pipe repair that opened no wall doesn't pay to repaint another crew's hole" with scenarios {
  folder = Folder {
    plan: pipes_to_trim,
    rates: equal_rates,
    check_ins: [
      "1,pipes,Ann,2026-03-02 08:00,2026-03-02 10:00,1,yes",
      "1,wall,Wal,2026-03-03 08:00,2026-03-03 10:00,1,yes",
      "1,paint,Pat,2026-03-04 08:00,2026-03-04 10:00,1,yes",
      "1,trim,Tim,2026-03-05 08:00,2026-03-05 10:00,1,yes",
      "1,wall,Wal,2026-03-09 08:00,2026-03-09 10:00,1,yes",
      "1,pipes,Ann,2026-03-10 08:00,2026-03-10 10:00,1,yes",
      "1,paint,Pat,2026-03-11 08:00,2026-03-11 10:00,1,yes",
    ],
    completions: [
      "1,paint,2026-03-04 10:00",
      "1,wall,2026-03-09 10:00",
      "1,pipes,2026-03-10 10:00",
    ],
    inspections: ["1,pipes,2026-03-09 12:00,fail,,", "1,pipes,2026-03-10 12:00,pass,,"],
    damage: ["1,wall,2026-03-06 12:00,trim,,"],
  }

  output = """
    Wasted trips and rework cost 600.00, of which the builder bears 0.00

      Crew    Owed  Charged      Net  Absorbed
      Ann     0.00     0.00     0.00    200.00
      Pat   200.00     0.00   200.00      0.00
      Tim     0.00   400.00  -400.00      0.00
      Wal   200.00     0.00   200.00      0.00

    Borne by Ann: 200.00
      lot 1  2026-03-10 08:00  200.00  of  200.00  pipes, Ann: rework (pipes failed inspection)

    Borne by Tim: 400.00
      lot 1  2026-03-09 08:00  200.00  of  200.00  wall, Wal: rework (wall damaged during trim)
      lot 1  2026-03-11 08:00  200.00  of  200.00  paint, Pat: rework (wall damaged during trim)

    """
  expect run_on(folder, "site --charges") == success(output)
}

test "a pipe repair that opened the wall again pays for the repainting" with scenarios {
  folder = Folder {
    plan: pipes_to_trim,
    rates: equal_rates,
    check_ins: [
      "1,pipes,Ann,2026-03-02 08:00,2026-03-02 10:00,1,yes",
      "1,wall,Wal,2026-03-03 08:00,2026-03-03 10:00,1,yes",
      "1,paint,Pat,2026-03-04 08:00,2026-03-04 10:00,1,yes",
      "1,trim,Tim,2026-03-05 08:00,2026-03-05 10:00,1,yes",
      "1,wall,Wal,2026-03-09 08:00,2026-03-09 10:00,1,yes",
      "1,wall,Wal,2026-03-10 08:00,2026-03-10 10:00,1,yes",
      "1,pipes,Ann,2026-03-11 08:00,2026-03-11 10:00,1,yes",
      "1,wall,Wal,2026-03-12 08:00,2026-03-12 10:00,1,yes",
      "1,paint,Pat,2026-03-13 08:00,2026-03-13 10:00,1,yes",
    ],
    completions: ["1,paint,2026-03-04 10:00", "1,wall,2026-03-09 10:00", "1,wall,2026-03-12 10:00"],
    inspections: ["1,pipes,2026-03-09 12:00,fail,,", "1,pipes,2026-03-11 12:00,pass,,"],
    damage: ["1,wall,2026-03-06 12:00,trim,,"],
  }

  output = """
    Wasted trips and rework cost 1000.00, of which the builder bears 0.00

      Crew    Owed  Charged      Net  Absorbed
      Ann     0.00   600.00  -600.00    200.00
      Pat   200.00     0.00   200.00      0.00
      Tim     0.00   200.00  -200.00      0.00
      Wal   600.00     0.00   600.00      0.00

    Borne by Ann: 800.00
      lot 1  2026-03-10 08:00  200.00  of  200.00  wall, Wal: rework (pipes failed inspection)
      lot 1  2026-03-11 08:00  200.00  of  200.00  pipes, Ann: rework (pipes failed inspection)
      lot 1  2026-03-12 08:00  200.00  of  200.00  wall, Wal: rework (pipes failed inspection)
      lot 1  2026-03-13 08:00  200.00  of  200.00  paint, Pat: rework (pipes failed inspection)

    Borne by Tim: 200.00
      lot 1  2026-03-09 08:00  200.00  of  200.00  wall, Wal: rework (wall damaged during trim)

    """
  expect run_on(folder, "site --charges") == success(output)
}

test "the window runs from the very time that a problem is mended" with scenarios {
  folder = Folder {
    plan: pipes_to_trim,
    rates: ["Ann,100,0", "Pat,100,0", "Tim,100,0", "Wal,100,0"],
    check_ins: [
      "1,pipes,Ann,2026-03-02 08:00,2026-03-02 10:00,1,yes",
      "1,wall,Wal,2026-03-03 08:00,2026-03-03 10:00,1,yes",
      "1,paint,Pat,2026-03-04 08:00,2026-03-04 10:00,1,yes",
      "1,trim,Tim,2026-03-05 08:00,2026-03-05 10:00,1,yes",
      "1,pipes,Ann,2026-03-09 08:00,2026-03-09 10:00,1,yes",
      "1,wall,Wal,2026-03-12 10:00,2026-03-12 12:00,1,yes",
      "1,paint,Pat,2026-03-12 11:00,2026-03-12 13:00,1,yes",
      "2,pipes,Ann,2026-03-02 08:00,2026-03-02 16:00,1,yes",
      "2,pipes,Ann,2026-03-05 17:00,2026-03-05 19:00,1,yes",
      "2,pipes,Ann,2026-03-06 08:00,2026-03-06 10:00,1,yes",
      "3,pipes,Ann,2026-03-02 08:00,2026-03-02 12:00,1,yes",
      "3,pipes,Ann,2026-03-06 08:00,2026-03-06 10:00,1,yes",
    ],
    completions: [
      "1,paint,2026-03-04 10:00",
      "1,pipes,2026-03-09 10:00",
      "2,pipes,2026-03-02 17:00",
      "3,pipes,2026-03-02 17:00",
    ],
    inspections: [
      "1,pipes,2026-03-06 12:00,fail,,",
      "1,pipes,2026-03-10 12:00,pass,,",
      "2,pipes,2026-03-02 12:00,fail,,",
      "3,pipes,2026-03-02 12:00,fail,,",
    ],
  }

  output = """
    lot,arrived,work,crew,crew_hours,kind,reason,problem_number,problem
    1,2026-03-02 08:00,pipes,Ann,2.00,first work,planned,,
    1,2026-03-03 08:00,wall,Wal,2.00,first work,planned,,
    1,2026-03-04 08:00,paint,Pat,2.00,first work,planned,,
    1,2026-03-05 08:00,trim,Tim,2.00,first work,planned,,
    1,2026-03-09 08:00,pipes,Ann,2.00,rework,repair,1,pipes failed inspection
    1,2026-03-12 10:00,wall,Wal,2.00,rework,covers pipes,1,pipes failed inspection
    1,2026-03-12 11:00,paint,Pat,2.00,rework,no recorded cause,,
    2,2026-03-02 08:00,pipes,Ann,8.00,first work,planned,,
    2,2026-03-05 17:00,pipes,Ann,2.00,rework,repair,1,pipes failed inspection
    2,2026-03-06 08:00,pipes,Ann,2.00,rework,no recorded cause,,
    3,2026-03-02 08:00,pipes,Ann,4.00,first work,planned,,
    3,2026-03-06 08:00,pipes,Ann,2.00,rework,repair,1,pipes failed inspection

    """
  expect run_on(folder, "site --csv --window 3") == success(output)
}

test "of two failures at one time behind a wall, the one that's lower in the plan pays"
    with scenarios {
  folder = Folder {
    plan: ["pipes,1,,", "wires,1,,", "wall,1,,pipes;wires", "paint,1,,wall", "trim,1,paint,"],
    rates: ["Ann,100,0", "Eli,100,0", "Wal,100,0"],
    check_ins: [
      "1,pipes,Ann,2026-03-02 08:00,2026-03-02 10:00,1,yes",
      "1,wires,Eli,2026-03-02 08:00,2026-03-02 10:00,1,yes",
      "1,wall,Wal,2026-03-03 08:00,2026-03-03 10:00,1,yes",
      "1,wires,Eli,2026-03-09 08:00,2026-03-09 10:00,1,yes",
      "1,wall,Wal,2026-03-06 08:00,2026-03-06 10:00,1,yes",
      "1,pipes,Ann,2026-03-09 08:00,2026-03-09 10:00,1,yes",
      "1,wall,Wal,2026-03-11 08:00,2026-03-11 10:00,1,yes",
    ],
    completions: ["1,wall,2026-03-03 10:00", "1,pipes,2026-03-09 10:00", "1,wall,2026-03-11 10:00"],
    inspections: [
      "1,pipes,2026-03-05 12:00,fail,,",
      "1,wires,2026-03-05 12:00,fail,,",
      "1,wires,2026-03-10 12:00,pass,,",
      "1,pipes,2026-03-10 12:00,pass,,",
    ],
  }

  output = """
    Wasted trips and rework cost 800.00, of which the builder bears 0.00

      Crew    Owed  Charged      Net  Absorbed
      Ann     0.00     0.00     0.00    200.00
      Eli     0.00   400.00  -400.00    200.00
      Wal   400.00     0.00   400.00      0.00

    Borne by Ann: 200.00
      lot 1  2026-03-09 08:00  200.00  of  200.00  pipes, Ann: rework (pipes failed inspection)

    Borne by Eli: 600.00
      lot 1  2026-03-06 08:00  200.00  of  200.00  wall, Wal: rework (wires failed inspection)
      lot 1  2026-03-09 08:00  200.00  of  200.00  wires, Eli: rework (wires failed inspection)
      lot 1  2026-03-11 08:00  200.00  of  200.00  wall, Wal: rework (wires failed inspection)

    """
  expect run_on(folder, "site --charges") == success(output)
}
