// What's printed: that its parts agree, and that names from the records are safe to show.
import server/scenarios { run_command }
import ../diary
import ../folders { Folder }
import ../history
import ../main { run_on, success, with_folder }
import ../printed
import ./samples { pipes_to_trim }

test "--timeline adds every record, in order" with scenarios {
  entries = "4 8 pass pipes; 3 8 work pipes; 2 8 work pipes; 2 12 fail pipes; 2 12 done pipes"
  with_folder(diary.folder(entries), () => {
    timeline = """

        Timeline
          2026-03-02 08:00  2.00 h  pipes, pipes crew: first work (planned)
          2026-03-02 12:00          pipes reported complete
          2026-03-02 12:00          pipes failed inspection
          2026-03-03 08:00  2.00 h  pipes, pipes crew: rework (repair)
          2026-03-04 08:00          pipes passed inspection

      """
    expect run_command("site --timeline").stdout == run_command("site").stdout + timeline
  })
}

test "--csv gives each visit with its original problem" with scenarios {
  entries = "2 8 work pipes; 2 9 work wires; 3 7 damage taps; 3 8 fail pipes; 4 8 work pipes;"
    + "4 9 damage wires pipes; 5 8 work wires"
  with_folder(diary.folder(entries), () => {
    expect run_command("site --csv").stdout == """
      lot,arrived,work,crew,crew_hours,kind,reason,problem_number,problem
      1,2026-03-02 08:00,pipes,pipes crew,2.00,first work,planned,,
      1,2026-03-02 09:00,wires,wires crew,2.00,first work,planned,,
      1,2026-03-04 08:00,pipes,pipes crew,2.00,rework,repair,2,pipes failed inspection
      1,2026-03-05 08:00,wires,wires crew,2.00,rework,repair,2,pipes failed inspection

      """
    expect run_command("site --csv --timeline").exit_code == 2
  })
}

test "the summary, the stories, the timelines and --csv agree" (seed: u64) with scenarios {
  drawn = history.draw(seed, each(2, 15, 50), lot_count: 3)
  with_folder(drawn.folder(), () => {
    command = "site --window {drawn.window_days}"
    rows = run_command("{command} --csv").stdout
    printed.expect_agreement(drawn, run_command("{command} --timeline").stdout, rows)
    expect run_command("{command} --csv --lot 2").stdout.lines()[1..]
      == rows.lines().filter(row => row.starts_with("2,"))
  })
}

test "the totals, the table, the statements and --charges --csv agree" (seed: u64) with scenarios {
  var drawn = history.draw(seed, each(2, 40), lot_count: 3)
  for edit lot in drawn.lots {
    for edit stay in lot.check_ins { stay.crew = stay.crew.replace("Ames", "ames") }
  }

  with_folder(Folder { ..drawn.folder(), rates: history.rate_rows(drawn.draw_pay(seed)) }, () => {
    command = "site --charges --window {drawn.window_days}"
    rows = run_command("{command} --csv").stdout
    printed.expect_charges_agree(run_command(command).stdout, rows)
    expect run_command("{command} --csv --lot 2").stdout.lines()[1..]
      == rows.lines().filter(row => row.starts_with("2,"))
  })
}

test "a crew's name can't run as a formula" with scenarios {
  var folder = diary.folder("2 8 work pipes")
  folder.check_ins = folder.check_ins.map(row => row.replace("pipes crew", "=1+1"))
  expect run_on(folder, "site --csv").stdout.contains("'=1+1")
}

test "a bearer's name can't pass for the builder, run as a formula or control a terminal"
    with scenarios {
  (name, heading, cell) = each(
    ("the builder", "the builder", "the builder"),
    ("=1+1", "=1+1", "'=1+1"),
    ("z\u{1b}[2J", "z\u{fffd}[2J", "z\u{fffd}[2J"),
  )
  var folder = diary.folder(diary.built + "6 8 trip wall; 9 8 fail pipes; 10 8 work wall")
  folder.check_ins = folder.check_ins.map(row => row.replace("pipes crew", name))
  folder.rates = ["wall crew,5,0"]
  with_folder(folder, () => {
    expect run_command("site --charges").stdout
        .lines()
        .filter(line => line.starts_with("Borne"))
        .join("\n")
      == "Borne by {heading}: 10.00\nBorne by the builder: 5.00"
    expect run_command("site --charges --csv").stdout.lines()[2].contains(cell)
  })
}

test "--charges --csv quotes a name with a comma, and disarms one like a formula" with scenarios {
  folder = Folder {
    plan: pipes_to_trim,
    rates: ["=Ann,100,0", `"Walls, Inc",100,0`],
    check_ins: [
      "1,pipes,=Ann,2026-03-02 08:00,2026-03-02 10:00,1,yes",
      `1,wall,"Walls, Inc",2026-03-03 08:00,2026-03-03 10:00,1,yes`,
      `1,wall,"Walls, Inc",2026-03-06 08:00,2026-03-06 10:00,1,yes`,
      "1,pipes,=Ann,2026-03-09 08:00,2026-03-09 10:00,1,yes",
      `1,wall,"Walls, Inc",2026-03-11 08:00,2026-03-11 10:00,1,yes`,
    ],
    completions: ["1,wall,2026-03-03 10:00", "1,pipes,2026-03-09 10:00", "1,wall,2026-03-11 10:00"],
    inspections: ["1,pipes,2026-03-05 12:00,fail,,", "1,pipes,2026-03-10 12:00,pass,,"],
  }

  output = """
    lot,arrived,work,crew,crew_hours,kind,cost,borne_by,share,problem_number,problem
    "1","2026-03-06 08:00","wall","Walls, Inc","2.00","rework","200.00","'=Ann","200.00","1","pipes failed inspection"
    "1","2026-03-09 08:00","pipes","'=Ann","2.00","rework","200.00","'=Ann","200.00","1","pipes failed inspection"
    "1","2026-03-11 08:00","wall","Walls, Inc","2.00","rework","200.00","'=Ann","200.00","1","pipes failed inspection"

    """
  expect run_on(folder, "site --charges --csv") == success(output)
}
