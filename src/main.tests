// These tests run the real main on a simulated machine.
import random { Rng }
import server/scenarios { CommandResult, run_command, start_command, write_file }
import ./diary
import ./folders { Folder, text_of }
import ./history
import ./printed

// Runs a test's commands on a machine that has these files in the folder `site`.
pub fn with_folder(folder: Folder, scene: fn()) {
  (plan, sheets) = (text_of(:plan, folder.plan), folder.sheets())
  files: List<(Str, [u8])> = [
    ("site/plan.csv", plan),
    ("site/checkins.csv", sheets.check_ins),
    ("site/completions.csv", sheets.completions),
    ("site/inspections.csv", sheets.inspections),
    ("site/damage.csv", sheets.damage),
  ]
  scenarios.run(main, autostart: false, files: files, () => {
    if folder.rates is some(rows) { write_file("site/rates.csv", text_of(:rates, rows)) }
    scene()
  })
}

// The same, for a test of just one command.
pub fn run_on(folder: Folder, command: Str) -> CommandResult {
  var result: CommandResult? = none
  with_folder(folder, () => { result = run_command(command) })
  result else panic("the scene always runs")
}

pub fn success(stdout: Str) -> CommandResult { CommandResult { exit_code: 0, stdout } }

pub fn failure(exit_code: u8, message: Str) -> CommandResult {
  CommandResult { exit_code, stderr: "comeback: {message}\n" }
}

test "files with only their headings give an empty report" with scenarios {
  expect run_on(diary.folder(""), "site").stdout.starts_with("0 visits to 0 lots\n")
}

test "a mistake in the records exits with 1, and prints no report" with scenarios {
  expect run_on(diary.folder(diary.built + "9 8 fail roof"), "site")
    == failure(1, "inspections.csv, line 2: \"roof\" isn't in the plan")
}

test "a wrong option or a file that can't be read exits with 2" with scenarios {
  with_folder(diary.folder(""), () => {
    expect run_command("nowhere") == failure(2, "\"nowhere/plan.csv\": no such file or folder")

    expect run_command("site --window=-1").exit_code == 2
  })
}

test "a reader that goes away ends the tool with 141" with scenarios {
  with_folder(diary.folder(diary.built), () => {
    process = start_command("site")
    process.close_output()
    expect process.wait_for_exit(1m) == 141
  })
}

test "--lot narrows the whole report to one lot" with scenarios {
  var folder = diary.folder(diary.built)
  folder.damage.push("B2,wall,2026-03-09 08:00,,,")
  with_folder(folder, () => {
    expect run_command("site").stdout.starts_with("5 visits to 2 lots\n")
    report = run_command("site --lot b2").stdout
    expect report.starts_with("0 visits to 1 lot\n") and report.contains("Lot B2:")
    expect not report.contains("Lot 1:")
    expect run_command("site --lot 7") == failure(2, "there are no records for lot 7")
  })
}

test "--window sets how long a mended problem explains visits" with scenarios {
  entries = diary.built + "9 8 fail pipes; 10 8 work pipes; 11 8 pass pipes; 20 8 work wall"
  with_folder(diary.folder(entries), () => {
    for option in ["", "--window 9", "--window 9223372036854775807"] {
      expect run_command("site {option}").stdout.contains("rework (covers pipes)")
    }

    expect run_command("site --window 8").stdout.contains("rework (no recorded cause)")
  })
}

test "--timeline adds every record, in order" with scenarios {
  entries = "4 8 pass pipes; 3 8 work pipes; 2 8 work pipes; 2 12 fail pipes; 2 12 done pipes"
  with_folder(diary.folder(entries), () => {
    timeline = """

        Timeline
          2026-03-02 08:00  2.00 h  pipes, pipes crew: first work (planned)
          2026-03-02 12:00          pipes reported complete
          2026-03-02 12:00          pipes failed inspection
          2026-03-03 08:00  2.00 h  pipes, pipes crew: rework (repair)
          2026-03-04 08:00          pipes passed inspection

      """
    expect run_command("site --timeline").stdout == run_command("site").stdout + timeline
  })
}

test "--csv gives each visit with its original problem" with scenarios {
  entries = "2 8 work pipes; 2 9 work wires; 3 7 damage taps; 3 8 fail pipes; 4 8 work pipes;"
    + "4 9 damage wires pipes; 5 8 work wires"
  with_folder(diary.folder(entries), () => {
    expect run_command("site --csv").stdout == """
      lot,arrived,work,crew,crew_hours,kind,reason,problem_number,problem
      1,2026-03-02 08:00,pipes,pipes crew,2.00,first work,planned,,
      1,2026-03-02 09:00,wires,wires crew,2.00,first work,planned,,
      1,2026-03-04 08:00,pipes,pipes crew,2.00,rework,repair,2,pipes failed inspection
      1,2026-03-05 08:00,wires,wires crew,2.00,rework,repair,2,pipes failed inspection

      """
    expect run_command("site --csv --timeline").exit_code == 2
  })
}

test "the summary, the stories, the timelines and --csv agree" (seed: u64) with scenarios {
  drawn = history.draw(seed, each(2, 15, 50), lot_count: 3)
  with_folder(drawn.folder(), () => {
    command = "site --window {drawn.window_days}"
    rows = run_command("{command} --csv").stdout
    printed.expect_agreement(drawn, run_command("{command} --timeline").stdout, rows)
    expect run_command("{command} --csv --lot 2").stdout.lines()[1..]
      == rows.lines().filter(row => row.starts_with("2,"))
  })
}

// Shuffles a file's rows, and puts each of them in capitals or in small letters.
fn jumbled(edit rng: Rng, file: Str) -> Text {
  var rows = List<Text>()
  for row in file.replace("T", " ").lines() {
    rows.push(if rng.chance(0.5) { row.upper_ascii() } else { row.lower_ascii() })
  }

  rng.shuffle(edit rows[1..])
  rows.join("\n")
}

fn all_output(plan: Plan, sheets: Sheets, rates_text: Str) -> Text {
  built = records.read_lots(plan, sheets).map(lot => houses.rebuild(plan, lot, 30 * 24h))
  priced = built.flat_map(house => charges.price(house, Rates.read(rates_text), charges.Period {}))
  report(plan, built, true)
    + export.visits_csv(plan, built)
    + statements.report(plan, priced)
    + export.shares_csv(plan, priced)
}

test "the records' order and case change nothing but the case of what's printed" (seed: u64) {
  var drawn = history.draw(seed, 60, lot_count: 3), rng = random.new(seed)
  for at, name in ["a", "b", "c"] { drawn.lots[at].name = name }
  (plan, tidy) = (drawn.plan(), drawn.folder().sheets())
  untidy = Sheets {
    check_ins: jumbled(edit rng, tidy.check_ins),
    completions: jumbled(edit rng, tidy.completions),
    inspections: jumbled(edit rng, tidy.inspections),
    damage: jumbled(edit rng, tidy.damage),
  }

  pay = text_of(:rates, history.rate_rows(drawn.draw_pay(seed)))
  expect all_output(plan, untidy, jumbled(edit rng, pay)).lower_ascii()
    == all_output(plan, tidy, pay).lower_ascii()
}

test "a crew's name can't run as a formula" with scenarios {
  var folder = diary.folder("2 8 work pipes")
  folder.check_ins = folder.check_ins.map(row => row.replace("pipes crew", "=1+1"))
  expect run_on(folder, "site --csv").stdout.contains("'=1+1")
}

test "a damaged file gives a report or a mistake, and never a crash" (
  position: u16,
  new_byte: Ascii?,
) {
  good = diary.folder(
    diary.built + "9 8 fail pipes; 10 8 work wall; 10 9 damage wires wall; 11 8 trip paint"
  ).sheets()
  var texts: List<Text> = [
    text_of(:plan, diary.plan_rows),
    good.check_ins,
    good.completions,
    good.inspections,
    good.damage,
  ]
  edit damaged = texts[each(0..5)]
  var bytes = copy damaged.bytes
  at = Int(position) % bytes.size
  if new_byte is some(byte) { bytes[at] = byte } else { bytes.truncate(at) }
  damaged = bytes.into_text() else panic("it's all ASCII")

  plan = Plan.read(texts[0]) catch _ { return }
  sheets = Sheets {
    check_ins: texts[1],
    completions: texts[2],
    inspections: texts[3],
    damage: texts[4],
  }

  lots = records.read_lots(plan, sheets) catch _ { return }
  expect report(plan, lots.map(lot => houses.rebuild(plan, lot, 30 * 24h)), true)
    .contains("Timeline")
}

test "a repair between two planned visits is the rework, and its problem pays" with scenarios {
  folder = Folder {
    plan: ["plumbing,2,,"],
    check_ins: [
      "7,plumbing,Reyes Plumbing,2026-03-02 08:00,2026-03-02 16:00,2,yes",
      "7,plumbing,Reyes Plumbing,2026-03-05 08:00,2026-03-05 09:00,1,yes",
      "7,plumbing,Reyes Plumbing,2026-03-16 08:00,2026-03-16 16:00,2,yes",
    ],
    completions: ["7,plumbing,2026-03-05 09:00", "7,plumbing,2026-03-16 16:00"],
    inspections: ["7,plumbing,2026-03-03 10:00,fail,,", "7,plumbing,2026-03-06 10:00,pass,,"],
  }

  output = """
    3 visits to 1 lot

      Kind          Visits  Crew hours
      first work         1       16.00
      continuation       1       16.00
      wasted trip        0        0.00
      rework             1        1.00

    What started the wasted trips and rework

      Cause                       Visits  Crew hours  Idle days  Times
      plumbing failed inspection       1        1.00          1      1

    Lot 7: first work 1, continuation 1, wasted trip 0, rework 1

      Problem 1: plumbing failed inspection -> plumbing
      1 visit, 1.00 crew hours, 1 idle day
        2026-03-03 10:00          plumbing failed inspection
        2026-03-05 08:00  1.00 h  plumbing, Reyes Plumbing: rework (repair)

    """
  expect run_on(folder, "site") == success(output)
}

test "a repair shows as planned until there are more visits than the plan has" with scenarios {
  folder = Folder {
    plan: ["plumbing,2,,"],
    check_ins: [
      "7,plumbing,Reyes Plumbing,2026-03-02 08:00,2026-03-02 16:00,2,yes",
      "7,plumbing,Reyes Plumbing,2026-03-05 08:00,2026-03-05 09:00,1,yes",
    ],
    completions: ["7,plumbing,2026-03-05 09:00"],
    inspections: ["7,plumbing,2026-03-03 10:00,fail,,", "7,plumbing,2026-03-06 10:00,pass,,"],
  }

  output = """
    lot,arrived,work,crew,crew_hours,kind,reason,problem_number,problem
    7,2026-03-02 08:00,plumbing,Reyes Plumbing,16.00,first work,planned,,
    7,2026-03-05 08:00,plumbing,Reyes Plumbing,1.00,continuation,planned,,

    """
  expect run_on(folder, "site --csv") == success(output)
}

test "opening and patching a wall don't use up its planned second visit" with scenarios {
  folder = Folder {
    plan: ["plumbing,1,,", "drywall,2,,plumbing"],
    check_ins: [
      "7,plumbing,Reyes Plumbing,2026-03-02 08:00,2026-03-02 16:00,2,yes",
      "7,drywall,Flat Walls,2026-03-03 08:00,2026-03-03 16:00,3,yes",
      "7,drywall,Flat Walls,2026-03-05 08:00,2026-03-05 09:00,2,yes",
      "7,plumbing,Reyes Plumbing,2026-03-06 08:00,2026-03-06 11:00,1,yes",
      "7,drywall,Flat Walls,2026-03-11 08:00,2026-03-11 10:00,2,yes",
      "7,drywall,Flat Walls,2026-03-17 08:00,2026-03-17 16:00,3,yes",
    ],
    completions: [
      "7,plumbing,2026-03-02 16:00",
      "7,drywall,2026-03-11 10:00",
      "7,drywall,2026-03-17 16:00",
    ],
    inspections: ["7,plumbing,2026-03-04 10:00,fail,,", "7,plumbing,2026-03-09 10:00,pass,,"],
  }

  output = """
    6 visits to 1 lot

      Kind          Visits  Crew hours
      first work         2       40.00
      continuation       1       24.00
      wasted trip        0        0.00
      rework             3        9.00

    What started the wasted trips and rework

      Cause                       Visits  Crew hours  Idle days  Times
      plumbing failed inspection       3        9.00          2      1

    Lot 7: first work 2, continuation 1, wasted trip 0, rework 3

      Problem 1: plumbing failed inspection -> drywall -> plumbing -> drywall
      3 visits, 9.00 crew hours, 2 idle days
        2026-03-04 10:00          plumbing failed inspection
        2026-03-05 08:00  2.00 h  drywall, Flat Walls: rework (covers plumbing)
        2026-03-06 08:00  3.00 h  plumbing, Reyes Plumbing: rework (repair)
        2026-03-11 08:00  4.00 h  drywall, Flat Walls: rework (covers plumbing)

      Timeline
        2026-03-02 08:00  16.00 h  plumbing, Reyes Plumbing: first work (planned)
        2026-03-02 16:00           plumbing reported complete
        2026-03-03 08:00  24.00 h  drywall, Flat Walls: first work (planned)
        2026-03-04 10:00           plumbing failed inspection
        2026-03-05 08:00   2.00 h  drywall, Flat Walls: rework (covers plumbing)
        2026-03-06 08:00   3.00 h  plumbing, Reyes Plumbing: rework (repair)
        2026-03-09 10:00           plumbing passed inspection
        2026-03-11 08:00   4.00 h  drywall, Flat Walls: rework (covers plumbing)
        2026-03-11 10:00           drywall reported complete
        2026-03-17 08:00  24.00 h  drywall, Flat Walls: continuation (planned)
        2026-03-17 16:00           drywall reported complete

    """
  expect run_on(folder, "site --timeline") == success(output)
}

test "the earliest repair fills a planned visit that nothing else does" with scenarios {
  folder = Folder {
    plan: ["plumbing,3,,"],
    check_ins: [
      "7,plumbing,Reyes Plumbing,2026-03-02 08:00,2026-03-02 16:00,2,yes",
      "7,plumbing,Reyes Plumbing,2026-03-04 08:00,2026-03-04 12:00,1,yes",
      "7,plumbing,Reyes Plumbing,2026-03-05 08:00,2026-03-05 10:00,1,yes",
      "7,plumbing,Reyes Plumbing,2026-03-16 08:00,2026-03-16 16:00,2,yes",
    ],
    inspections: ["7,plumbing,2026-03-03 10:00,fail,,", "7,plumbing,2026-03-06 10:00,pass,,"],
  }

  output = """
    lot,arrived,work,crew,crew_hours,kind,reason,problem_number,problem
    7,2026-03-02 08:00,plumbing,Reyes Plumbing,16.00,first work,planned,,
    7,2026-03-04 08:00,plumbing,Reyes Plumbing,4.00,continuation,planned,,
    7,2026-03-05 08:00,plumbing,Reyes Plumbing,2.00,rework,repair,1,plumbing failed inspection
    7,2026-03-16 08:00,plumbing,Reyes Plumbing,16.00,continuation,planned,,

    """
  expect run_on(folder, "site --csv") == success(output)
}

test "a trip isn't for finished work while a planned visit is still to come" with scenarios {
  folder = Folder {
    plan: ["paint,2,,"],
    check_ins: [
      "7,paint,True Coat,2026-03-02 08:00,2026-03-02 16:00,2,yes",
      "7,paint,True Coat,2026-03-04 08:00,2026-03-04 10:00,1,yes",
      "7,paint,True Coat,2026-03-09 08:00,2026-03-09 09:00,1,no",
      "7,paint,True Coat,2026-03-10 08:00,2026-03-10 14:00,2,yes",
      "7,paint,True Coat,2026-03-12 08:00,2026-03-12 09:00,1,no",
      "7,paint,True Coat,2026-03-16 08:00,2026-03-16 11:00,1,yes",
    ],
    completions: ["7,paint,2026-03-04 10:00", "7,paint,2026-03-10 14:00"],
    damage: ["7,paint,2026-03-03 10:00,,,"],
  }

  output = """
    lot,arrived,work,crew,crew_hours,kind,reason,problem_number,problem
    7,2026-03-02 08:00,paint,True Coat,16.00,first work,planned,,
    7,2026-03-04 08:00,paint,True Coat,2.00,rework,repair,1,paint damaged
    7,2026-03-09 08:00,paint,True Coat,1.00,wasted trip,no work done,,
    7,2026-03-10 08:00,paint,True Coat,12.00,continuation,planned,,
    7,2026-03-12 08:00,paint,True Coat,1.00,wasted trip,already finished,,
    7,2026-03-16 08:00,paint,True Coat,3.00,rework,no recorded cause,,

    """
  expect run_on(folder, "site --csv") == success(output)
}

test "damage from a repair between planned visits joins the repair's chain" with scenarios {
  folder = Folder {
    plan: ["plumbing,2,,", "wiring,1,,"],
    check_ins: [
      "7,wiring,Bright Electric,2026-03-02 09:00,2026-03-02 16:00,2,yes",
      "7,plumbing,Reyes Plumbing,2026-03-02 08:00,2026-03-02 16:00,2,yes",
      "7,plumbing,Reyes Plumbing,2026-03-05 08:00,2026-03-05 09:00,1,yes",
      "7,wiring,Bright Electric,2026-03-09 08:00,2026-03-09 10:00,1,yes",
      "7,plumbing,Reyes Plumbing,2026-03-16 08:00,2026-03-16 16:00,2,yes",
    ],
    completions: [
      "7,wiring,2026-03-02 16:00",
      "7,plumbing,2026-03-05 09:00",
      "7,wiring,2026-03-09 10:00",
    ],
    inspections: ["7,plumbing,2026-03-03 10:00,fail,,", "7,plumbing,2026-03-06 10:00,pass,,"],
    damage: ["7,wiring,2026-03-05 12:00,plumbing,,"],
  }

  output = """
    lot,arrived,work,crew,crew_hours,kind,reason,problem_number,problem
    7,2026-03-02 08:00,plumbing,Reyes Plumbing,16.00,first work,planned,,
    7,2026-03-02 09:00,wiring,Bright Electric,14.00,first work,planned,,
    7,2026-03-05 08:00,plumbing,Reyes Plumbing,1.00,rework,repair,1,plumbing failed inspection
    7,2026-03-09 08:00,wiring,Bright Electric,2.00,rework,repair,1,plumbing failed inspection
    7,2026-03-16 08:00,plumbing,Reyes Plumbing,16.00,continuation,planned,,

    """
  expect run_on(folder, "site --csv") == success(output)
}

test "two crews that share a day use up one planned visit" with scenarios {
  folder = Folder {
    plan: ["paint,2,,"],
    check_ins: [
      "7,paint,True Coat,2026-03-02 08:00,2026-03-02 16:00,2,yes",
      "7,paint,True Coat,2026-03-05 08:00,2026-03-05 09:00,1,no",
      "7,paint,True Coat,2026-03-09 08:00,2026-03-09 16:00,2,yes",
      "7,paint,True Coat,2026-03-16 08:00,2026-03-16 10:00,1,yes",
      "7,paint,Second Coat,2026-03-02 09:00,2026-03-02 16:00,2,yes",
    ],
    completions: ["7,paint,2026-03-02 16:00", "7,paint,2026-03-09 16:00"],
  }

  output = """
    lot,arrived,work,crew,crew_hours,kind,reason,problem_number,problem
    7,2026-03-02 08:00,paint,True Coat,16.00,first work,planned,,
    7,2026-03-02 09:00,paint,Second Coat,14.00,continuation,planned,,
    7,2026-03-05 08:00,paint,True Coat,1.00,wasted trip,no work done,,
    7,2026-03-09 08:00,paint,True Coat,16.00,continuation,planned,,
    7,2026-03-16 08:00,paint,True Coat,2.00,rework,no recorded cause,,

    """
  expect run_on(folder, "site --csv") == success(output)
}

test "damage between two crews' arrivals splits their day" with scenarios {
  folder = Folder {
    plan: ["paint,2,,"],
    check_ins: [
      "7,paint,True Coat,2026-03-02 08:00,2026-03-02 12:00,2,yes",
      "7,paint,True Coat,2026-03-09 08:00,2026-03-09 16:00,2,yes",
      "7,paint,Second Coat,2026-03-02 14:00,2026-03-02 16:00,1,yes",
      "7,paint,Second Coat,2026-03-09 10:00,2026-03-09 16:00,2,yes",
    ],
    completions: ["7,paint,2026-03-02 12:00", "7,paint,2026-03-02 16:00"],
    damage: ["7,paint,2026-03-02 13:00,,,"],
  }

  output = """
    lot,arrived,work,crew,crew_hours,kind,reason,problem_number,problem
    7,2026-03-02 08:00,paint,True Coat,8.00,first work,planned,,
    7,2026-03-02 14:00,paint,Second Coat,2.00,rework,repair,1,paint damaged
    7,2026-03-09 08:00,paint,True Coat,16.00,continuation,planned,,
    7,2026-03-09 10:00,paint,Second Coat,12.00,continuation,planned,,

    """
  expect run_on(folder, "site --csv") == success(output)
}

test "every day of a long redo is rework" with scenarios {
  folder = Folder {
    plan: ["drywall,1,,", "paint,1,,drywall"],
    check_ins: [
      "7,drywall,Flat Walls,2026-03-02 08:00,2026-03-02 16:00,3,yes",
      "7,drywall,Flat Walls,2026-03-03 08:00,2026-03-03 12:00,3,yes",
      "7,paint,True Coat,2026-03-04 08:00,2026-03-04 16:00,2,yes",
      "7,paint,True Coat,2026-03-09 08:00,2026-03-09 16:00,2,yes",
      "7,paint,True Coat,2026-03-10 08:00,2026-03-10 16:00,2,yes",
      "7,paint,True Coat,2026-03-11 08:00,2026-03-11 16:00,2,yes",
    ],
    completions: [
      "7,drywall,2026-03-03 12:00",
      "7,paint,2026-03-04 16:00",
      "7,paint,2026-03-11 16:00",
    ],
  }

  output = """
    6 visits to 1 lot

      Kind          Visits  Crew hours
      first work         2       40.00
      continuation       1       12.00
      wasted trip        0        0.00
      rework             3       48.00

    What started the wasted trips and rework

      Cause                        Visits  Crew hours  Idle days  Times
      no recorded problem: rework       3       48.00

    Lot 7: first work 2, continuation 1, wasted trip 0, rework 3

      No recorded problem: 3 visits, 48.00 crew hours
        2026-03-09 08:00  16.00 h  paint, True Coat: rework (no recorded cause)
        2026-03-10 08:00  16.00 h  paint, True Coat: rework (no recorded cause)
        2026-03-11 08:00  16.00 h  paint, True Coat: rework (no recorded cause)

    """
  expect run_on(folder, "site") == success(output)
}

test "a failure on unmended damage is one chain, started by the damage" with scenarios {
  folder = Folder {
    plan: ["wiring,1,,", "drywall,1,,wiring"],
    check_ins: [
      "7,wiring,Bright Electric,2026-03-02 08:00,2026-03-02 16:00,2,yes",
      "7,drywall,Flat Walls,2026-03-03 08:00,2026-03-03 16:00,3,yes",
      "7,wiring,Bright Electric,2026-03-09 08:00,2026-03-09 11:00,1,yes",
      "7,drywall,Flat Walls,2026-03-11 08:00,2026-03-11 10:00,2,yes",
    ],
    completions: [
      "7,wiring,2026-03-02 16:00",
      "7,drywall,2026-03-03 16:00",
      "7,wiring,2026-03-09 11:00",
      "7,drywall,2026-03-11 10:00",
    ],
    inspections: ["7,wiring,2026-03-05 10:00,fail,,", "7,wiring,2026-03-10 10:00,pass,,"],
    damage: ["7,wiring,2026-03-04 09:00,drywall,,"],
  }

  output = """
    4 visits to 1 lot

      Kind          Visits  Crew hours
      first work         2       40.00
      continuation       0        0.00
      wasted trip        0        0.00
      rework             2        7.00

    What started the wasted trips and rework

      Cause                          Visits  Crew hours  Idle days  Times
      wiring damaged during drywall       2        7.00          3      1

    Lot 7: first work 2, continuation 0, wasted trip 0, rework 2

      Problem 1: wiring damaged during drywall -> wiring -> drywall
      2 visits, 7.00 crew hours, 3 idle days
        2026-03-04 09:00          wiring damaged during drywall
        2026-03-05 10:00          wiring failed inspection
        2026-03-09 08:00  3.00 h  wiring, Bright Electric: rework (repair)
        2026-03-11 08:00  4.00 h  drywall, Flat Walls: rework (covers wiring)

    """
  expect run_on(folder, "site") == success(output)
}

test "a failure joins the latest unmended damage, and none that was mended" with scenarios {
  folder = Folder {
    plan: ["plumbing,1,,", "wiring,1,,", "drywall,1,,"],
    check_ins: [
      "7,wiring,Bright Electric,2026-03-02 08:00,2026-03-02 16:00,2,yes",
      "7,wiring,Bright Electric,2026-03-06 08:00,2026-03-06 11:00,1,yes",
      "7,plumbing,Reyes Plumbing,2026-03-10 08:00,2026-03-10 16:00,2,yes",
      "7,plumbing,Reyes Plumbing,2026-03-12 08:00,2026-03-12 09:00,1,yes",
      "7,plumbing,Reyes Plumbing,2026-03-16 08:00,2026-03-16 10:00,1,yes",
    ],
    completions: [
      "7,wiring,2026-03-02 16:00",
      "7,wiring,2026-03-06 11:00",
      "7,plumbing,2026-03-10 16:00",
      "7,plumbing,2026-03-12 09:00",
    ],
    inspections: [
      "7,wiring,2026-03-05 10:00,fail,,",
      "7,wiring,2026-03-09 10:00,pass,,",
      "7,plumbing,2026-03-13 10:00,fail,,",
    ],
    damage: [
      "7,wiring,2026-03-03 09:00,plumbing,,",
      "7,wiring,2026-03-04 09:00,drywall,,",
      "7,plumbing,2026-03-11 09:00,,,",
    ],
  }

  output = """
    lot,arrived,work,crew,crew_hours,kind,reason,problem_number,problem
    7,2026-03-02 08:00,wiring,Bright Electric,16.00,first work,planned,,
    7,2026-03-06 08:00,wiring,Bright Electric,3.00,rework,repair,2,wiring damaged during drywall
    7,2026-03-10 08:00,plumbing,Reyes Plumbing,16.00,first work,planned,,
    7,2026-03-12 08:00,plumbing,Reyes Plumbing,1.00,rework,repair,3,plumbing damaged
    7,2026-03-16 08:00,plumbing,Reyes Plumbing,2.00,rework,repair,4,plumbing failed inspection

    """
  expect run_on(folder, "site --csv") == success(output)
}

test "a check-in beside its correction is refused" with scenarios {
  folder = Folder {
    plan: ["paint,1,,"],
    check_ins: [
      "7,paint,True Coat,2026-03-02 08:00,2026-03-02 16:00,2,yes",
      "7,paint,True Coat,2026-03-03 08:00,2026-03-03 16:00,2,yes",
      "7,Paint,true coat,2026-03-02 08:01,2026-03-02 16:00,2,yes",
    ],
  }

  expect run_on(folder, "site") == failure(1, "checkins.csv, line 4: this check-in overlaps line 2")
}

test "a check-out that was forgotten over a weekend is refused" with scenarios {
  folder = Folder {
    plan: ["paint,1,,"],
    check_ins: ["7,paint,True Coat,2026-03-06 08:00,2026-03-09 08:00,2,yes"],
    completions: ["7,paint,2026-03-02 16:00"],
  }

  expect run_on(folder, "site")
    == failure(1, "checkins.csv, line 2: the stay is longer than 24 hours")
}

test "stays that only touch, or are for other work, or last just 24 hours are fine" with scenarios {
  folder = Folder {
    plan: ["drywall,1,,", "paint,1,,"],
    check_ins: [
      "7,paint,True Coat,2026-03-02 08:00,2026-03-02 12:00,2,yes",
      "7,paint,True Coat,2026-03-02 12:00,2026-03-02 16:00,2,yes",
      "7,drywall,True Coat,2026-03-02 09:00,2026-03-02 10:00,1,yes",
      "8,paint,True Coat,2026-03-02 08:00,2026-03-03 08:00,1,yes",
    ],
  }

  output = """
    lot,arrived,work,crew,crew_hours,kind,reason,problem_number,problem
    7,2026-03-02 08:00,paint,True Coat,16.00,first work,planned,,
    7,2026-03-02 09:00,drywall,True Coat,1.00,first work,planned,,
    8,2026-03-02 08:00,paint,True Coat,24.00,first work,planned,,

    """
  expect run_on(folder, "site --csv") == success(output)
}

const house_plan: List<Text> = [
  "plumbing,1,,", "wiring,1,,", "drywall,1,,plumbing;wiring", "paint,1,,drywall",
]

const house_rates: List<Text> = [
  "Reyes Plumbing,85,150",
  "flat walls,55.5,0",
  "True Coat,48.00,75",
  "Bright Electric,90,120",
]

fn failed_pipes() -> Folder {
  Folder {
    plan: house_plan,
    rates: house_rates,
    check_ins: [
      "14,plumbing,Reyes Plumbing,2026-03-02 08:00,2026-03-02 16:00,2,yes",
      "14,wiring,Bright Electric,2026-03-03 08:00,2026-03-03 16:00,2,yes",
      "14,drywall,Flat Walls,2026-03-04 08:00,2026-03-04 16:00,3,yes",
      "14,paint,True Coat,2026-03-05 08:00,2026-03-05 16:00,2,yes",
      "14,drywall,Flat Walls,2026-03-03 09:00,2026-03-03 10:00,2,no",
      "14,drywall,Flat Walls,2026-03-09 08:00,2026-03-09 09:00,2,yes",
      "14,plumbing,Reyes Plumbing,2026-03-10 08:00,2026-03-10 11:00,2,yes",
      "14,paint,True Coat,2026-03-12 08:00,2026-03-12 09:00,1,no",
      "14,drywall,Flat Walls,2026-03-13 08:00,2026-03-13 12:00,2,yes",
      "14,paint,True Coat,2026-03-16 08:00,2026-03-16 11:00,2,yes",
    ],
    completions: [
      "14,plumbing,2026-03-02 16:00",
      "14,wiring,2026-03-03 16:00",
      "14,drywall,2026-03-04 16:00",
      "14,paint,2026-03-05 16:00",
      "14,plumbing,2026-03-10 11:00",
      "14,drywall,2026-03-13 12:00",
      "14,paint,2026-03-16 11:00",
    ],
    inspections: ["14,plumbing,2026-03-06 10:00,fail,,", "14,plumbing,2026-03-11 10:00,pass,,"],
  }
}

fn damaged_wiring() -> Folder {
  Folder {
    plan: house_plan,
    rates: house_rates,
    check_ins: [
      "9,plumbing,Reyes Plumbing,2026-03-02 08:00,2026-03-02 16:00,2,yes",
      "9,wiring,Bright Electric,2026-03-03 08:00,2026-03-03 16:00,2,yes",
      "9,drywall,Flat Walls,2026-03-04 08:00,2026-03-04 16:00,3,yes",
      "9,wiring,Bright Electric,2026-03-09 08:00,2026-03-09 11:00,1,yes",
      "9,drywall,Flat Walls,2026-03-11 08:00,2026-03-11 10:00,2,yes",
    ],
    completions: [
      "9,plumbing,2026-03-02 16:00",
      "9,wiring,2026-03-03 16:00",
      "9,drywall,2026-03-04 16:00",
      "9,wiring,2026-03-09 11:00",
      "9,drywall,2026-03-11 10:00",
    ],
    inspections: ["9,wiring,2026-03-06 10:00,fail,,", "9,wiring,2026-03-10 10:00,pass,,"],
    damage: ["9,wiring,2026-03-05 09:00,drywall,,"],
  }
}

// Adds the records of `more` below those of `first`, which gives the plan and the rates.
fn combined(first: Folder, more: Folder) -> Folder {
  Folder {
    ..first,
    check_ins: first.check_ins + more.check_ins,
    completions: first.completions + more.completions,
    inspections: first.inspections + more.inspections,
    damage: first.damage + more.damage,
  }
}

test "--charges has the crew whose work failed bear its whole chain" with scenarios {
  output = """
    Wasted trips and rework cost 1539.00, of which the builder bears 111.00

      Crew              Owed  Charged      Net  Absorbed
      Flat Walls      666.00     0.00   666.00      0.00
      Reyes Plumbing    0.00   918.00  -918.00    510.00
      True Coat       363.00     0.00   363.00      0.00

    Borne by Reyes Plumbing: 1428.00
      lot 14  2026-03-09 08:00  111.00  of  111.00  drywall, Flat Walls: rework (plumbing failed inspection)
      lot 14  2026-03-10 08:00  510.00  of  510.00  plumbing, Reyes Plumbing: rework (plumbing failed inspection)
      lot 14  2026-03-12 08:00   75.00  of   75.00  paint, True Coat: wasted trip (plumbing failed inspection)
      lot 14  2026-03-13 08:00  444.00  of  444.00  drywall, Flat Walls: rework (plumbing failed inspection)
      lot 14  2026-03-16 08:00  288.00  of  288.00  paint, True Coat: rework (plumbing failed inspection)

    Borne by the builder: 111.00
      lot 14  2026-03-03 09:00  111.00  of  111.00  drywall, Flat Walls: wasted trip (no recorded problem)

    """
  expect run_on(failed_pipes(), "site --charges") == success(output)
}

test "damage is borne by whoever had done the work that caused it, or else the builder"
    with scenarios {
  unexplained = Folder {
    plan: house_plan,
    rates: house_rates,
    check_ins: [
      "10,plumbing,Reyes Plumbing,2026-03-02 08:00,2026-03-02 16:00,2,yes",
      "10,wiring,Bright Electric,2026-03-03 08:00,2026-03-03 16:00,2,yes",
      "10,drywall,Flat Walls,2026-03-04 08:00,2026-03-04 16:00,3,yes",
      "10,drywall,Flat Walls,2026-03-06 08:00,2026-03-06 09:00,1,yes",
      "10,paint,True Coat,2026-03-09 08:00,2026-03-09 16:00,2,yes",
      "10,drywall,Flat Walls,2026-03-10 08:00,2026-03-10 10:00,1,yes",
    ],
    completions: [
      "10,plumbing,2026-03-02 16:00",
      "10,wiring,2026-03-03 16:00",
      "10,drywall,2026-03-04 16:00",
      "10,drywall,2026-03-06 09:00",
    ],
    damage: ["10,drywall,2026-03-05 09:00,,,", "10,drywall,2026-03-09 08:00,paint,,"],
  }

  output = """
    Wasted trips and rework cost 658.50, of which the builder bears 166.50

      Crew               Owed  Charged      Net  Absorbed
      Bright Electric  270.00     0.00   270.00      0.00
      Flat Walls       166.50   270.00  -103.50    222.00

    Borne by Flat Walls: 492.00
      lot 9  2026-03-09 08:00  270.00  of  270.00  wiring, Bright Electric: rework (wiring damaged during drywall)
      lot 9  2026-03-11 08:00  222.00  of  222.00  drywall, Flat Walls: rework (wiring damaged during drywall)

    Borne by the builder: 166.50
      lot 10  2026-03-06 08:00   55.50  of   55.50  drywall, Flat Walls: rework (drywall damaged)
      lot 10  2026-03-10 08:00  111.00  of  111.00  drywall, Flat Walls: rework (drywall damaged during paint)

    """
  expect run_on(combined(unexplained, damaged_wiring()), "site --charges") == success(output)
}

test "--charges --csv has a row for each share, by visit and then by name" with scenarios {
  folder = Folder {
    plan: ["plumbing,2,,", "drywall,1,,plumbing"],
    rates: ["Cole,100,0", "Dunn,60,100.02", "Flat Walls,0.01,0"],
    check_ins: [
      "7,plumbing,Cole,2026-03-02 08:00,2026-03-02 12:00,1,yes",
      "7,plumbing,Boyd,2026-03-02 09:00,2026-03-02 11:00,1,yes",
      "7,plumbing,ames,2026-03-03 08:00,2026-03-03 10:00,1,yes",
      "7,plumbing,Dunn,2026-03-03 08:00,2026-03-03 08:30,1,no",
      "7,drywall,Flat Walls,2026-03-04 08:00,2026-03-04 16:00,2,yes",
      "7,plumbing,Dunn,2026-03-05 10:00,2026-03-05 10:20,1,yes",
      "7,plumbing,Dunn,2026-03-05 13:00,2026-03-05 13:20,1,yes",
      "7,plumbing,Cole,2026-03-06 08:00,2026-03-06 08:20,1,yes",
      "7,drywall,Flat Walls,2026-03-09 08:00,2026-03-09 09:00,1,yes",
    ],
    completions: ["7,plumbing,2026-03-03 10:00", "7,drywall,2026-03-04 16:00"],
    inspections: ["7,plumbing,2026-03-05 10:00,fail,,"],
  }

  output = """
    lot,arrived,work,crew,crew_hours,kind,cost,borne_by,share,problem_number,problem
    7,2026-03-03 08:00,plumbing,Dunn,0.50,wasted trip,100.02,,100.02,,
    7,2026-03-05 10:00,plumbing,Dunn,0.67,rework,100.02,ames,25.01,1,plumbing failed inspection
    7,2026-03-05 10:00,plumbing,Dunn,0.67,rework,100.02,Boyd,25.00,1,plumbing failed inspection
    7,2026-03-05 10:00,plumbing,Dunn,0.67,rework,100.02,Cole,50.01,1,plumbing failed inspection
    7,2026-03-06 08:00,plumbing,Cole,0.33,rework,33.33,ames,8.33,1,plumbing failed inspection
    7,2026-03-06 08:00,plumbing,Cole,0.33,rework,33.33,Boyd,8.33,1,plumbing failed inspection
    7,2026-03-06 08:00,plumbing,Cole,0.33,rework,33.33,Cole,16.67,1,plumbing failed inspection
    7,2026-03-09 08:00,drywall,Flat Walls,1.00,rework,0.01,Cole,0.01,1,plumbing failed inspection

    """
  expect run_on(folder, "site --charges --csv") == success(output)
}

const no_charges = "Wasted trips and rework cost 0.00, of which the builder bears 0.00\n"

test "with no shares, --charges prints only its first line" with scenarios {
  overrun = Folder {
    plan: ["paint,2,,"],
    rates: [],
    check_ins: [
      "7,paint,True Coat,2026-03-02 08:00,2026-03-02 16:00,2,yes",
      "7,paint,True Coat,2026-03-03 08:00,2026-03-03 16:00,2,yes",
      "7,paint,True Coat,2026-03-04 08:00,2026-03-04 16:00,2,yes",
    ],
    completions: ["7,paint,2026-03-04 16:00"],
  }

  expect run_on(overrun, "site --charges") == success(no_charges)
}

test "visits that cost nothing have no shares" with scenarios {
  free: List<Text> = ["Reyes Plumbing,0,0", "Flat Walls,0,0", "True Coat,0,0"]
  with_folder(Folder { ..failed_pipes(), rates: free }, () => {
    expect run_command("site --charges") == success(no_charges)
    expect run_command("site --charges --csv").stdout.lines().size == 1
  })
}

test "a missing rate, a bad amount or one that's too large exits with 1" with scenarios {
  too_large = "the amounts are too large to work out exactly"
  (good, bad, message) = each(
    ("True Coat,48.00,75", "", "rates.csv: there's no rate for \"True Coat\""),
    (
      "90,",
      "90.005,",
      "rates.csv, line 5: hourly: must be digits with at most two decimals, such as 55.50",
    ),
    ("85,", "90000000000000000,", too_large),
    (",75", ",90000000000000000", too_large),
  )
  folder = Folder { ..failed_pipes(), rates: house_rates.map(row => row.replace(good, bad)) }
  expect run_on(folder, "site --charges") == failure(1, message)
}

test "only --charges reads rates.csv" with scenarios {
  output = """
    lot,arrived,work,crew,crew_hours,kind,reason,problem_number,problem
    9,2026-03-02 08:00,plumbing,Reyes Plumbing,16.00,first work,planned,,
    9,2026-03-03 08:00,wiring,Bright Electric,16.00,first work,planned,,
    9,2026-03-04 08:00,drywall,Flat Walls,24.00,first work,planned,,
    9,2026-03-09 08:00,wiring,Bright Electric,3.00,rework,repair,1,wiring damaged during drywall
    9,2026-03-11 08:00,drywall,Flat Walls,4.00,rework,covers wiring,1,wiring damaged during drywall

    """
  with_folder(Folder { ..damaged_wiring(), rates: none }, () => {
    expect run_command("site --charges") == failure(2, "\"site/rates.csv\": no such file or folder")
    write_file("site/rates.csv", "not,the\nright,headings,at all\n")
    expect run_command("site --csv") == success(output)
  })
}

test "--charges doesn't go with --timeline" with scenarios {
  expect run_on(failed_pipes(), "site --charges --timeline")
    == failure(2, "choose --charges or --timeline, not both (see --help)")
}

test "a period prices just its own visits, with fault from all the records" with scenarios {
  output = """
    Wasted trips and rework cost 585.00, of which the builder bears 0.00

      Crew             Owed  Charged     Net  Absorbed
      Reyes Plumbing   0.00    75.00  -75.00    510.00
      True Coat       75.00     0.00   75.00      0.00

    Borne by Reyes Plumbing: 585.00
      lot 14  2026-03-10 08:00  510.00  of  510.00  plumbing, Reyes Plumbing: rework (plumbing failed inspection)
      lot 14  2026-03-12 08:00   75.00  of   75.00  paint, True Coat: wasted trip (plumbing failed inspection)

    """
  var folder = combined(damaged_wiring(), failed_pipes())
  folder.rates = ["Reyes Plumbing,85,150", "True Coat,48,75"]
  expect run_on(folder, "site --charges --lot 14 --from 2026-03-10 --to 2026-03-12")
    == success(output)
}

test "a visit is in the period of the date that it arrived" with scenarios {
  var folder = diary.folder("2 23 trip pipes; 3 0 trip pipes; 3 23 trip pipes; 4 0 trip pipes")
  folder.rates = ["pipes crew,1,0"]
  with_folder(folder, () => {
    for (period, trips) in [
      ("--from 2026-03-03 --to 2026-03-03", 2),
      ("--to 2026-03-02", 1),
      ("--from 2026-03-03", 3),
      ("--from 0000-01-01 --to 9999-12-31", 4),
      ("--from 9999-12-31", 0),
    ] {
      expect run_command("site --charges {period}").stdout.contains(" cost {trips}.00,")
    }
  })
}

test "a bad period, or one without --charges, exits with 2" with scenarios {
  with_folder(failed_pipes(), () => {
    expect run_command("site --charges --from 2026-03-03 --to 2026-03-02")
      == failure(2, "--from is after --to (see --help)")
    for option in ["--from", "--to"] {
      expect run_command("site {option} 2026-03-02")
        == failure(2, "--from and --to need --charges (see --help)")
      for date in ["", "2026-02-30", "2026-3-2", "20260302", "2026-03-02T08:00"] {
        result = run_command("site --charges {option}={date}")
        expect result.exit_code == 2 and result.stdout == "" and result.stderr.contains(option)
      }
    }
  })
}

test "splitting a period changes no share, and loses or repeats none" (seed: u64) with scenarios {
  drawn = history.draw(seed, 40, lot_count: 2)
  day = Int(seed % 12)
  (last, next) = (time.date(history.start_of(day)), time.date(history.start_of(day + 1)))
  with_folder(Folder { ..drawn.folder(), rates: history.rate_rows(drawn.draw_pay(seed)) }, () => {
    parts = share_rows("--to {last}") + share_rows("--from {next}")
    expect parts.sorted_by(row => row.cut(',').0) == share_rows("")
  })
}

fn share_rows(options: Str) -> List<Text> {
  run_command("site --charges --csv {options}").stdout.lines()[1..].map(row => "{row}")
}

test "the totals, the table, the statements and --charges --csv agree" (seed: u64) with scenarios {
  var drawn = history.draw(seed, each(2, 40), lot_count: 3)
  for edit lot in drawn.lots {
    for edit stay in lot.check_ins { stay.crew = stay.crew.replace("Ames", "ames") }
  }

  with_folder(Folder { ..drawn.folder(), rates: history.rate_rows(drawn.draw_pay(seed)) }, () => {
    command = "site --charges --window {drawn.window_days}"
    rows = run_command("{command} --csv").stdout
    printed.expect_charges_agree(run_command(command).stdout, rows)
    expect run_command("{command} --csv --lot 2").stdout.lines()[1..]
      == rows.lines().filter(row => row.starts_with("2,"))
  })
}

test "--window decides which visits a problem's crews bear" with scenarios {
  entries = diary.built + "9 8 fail pipes; 10 8 work pipes; 11 8 pass pipes; 20 8 work wall"
  var folder = diary.folder(entries)
  folder.rates = ["pipes crew,1,0", "wall crew,5,0"]
  with_folder(folder, () => {
    expect run_command("site --charges --window 9").stdout.contains("builder bears 0.00")
    expect run_command("site --charges --window 8").stdout.contains("builder bears 10.00")
  })
}

test "a bearer's name can't pass for the builder, run as a formula or control a terminal"
    with scenarios {
  (name, heading, cell) = each(
    ("the builder", "the builder", "the builder"),
    ("=1+1", "=1+1", "'=1+1"),
    ("z\u{1b}[2J", "z\u{fffd}[2J", "z\u{fffd}[2J"),
  )
  var folder = diary.folder(diary.built + "6 8 trip wall; 9 8 fail pipes; 10 8 work wall")
  folder.check_ins = folder.check_ins.map(row => row.replace("pipes crew", name))
  folder.rates = ["wall crew,5,0"]
  with_folder(folder, () => {
    expect run_command("site --charges").stdout
        .lines()
        .filter(line => line.starts_with("Borne"))
        .join("\n")
      == "Borne by {heading}: 10.00\nBorne by the builder: 5.00"
    expect share_rows("")[1].contains(cell)
  })
}

const shared_work_plan: List<Text> = ["plumbing,2,,", "drywall,1,,plumbing", "paint,1,,drywall"]

const shared_work_rates: List<Text> = [
  "Reyes Plumbing,85,150",
  "Ace Pipe,80,100",
  "Flat Walls,55.50,0",
  "Board Bros,50,0",
  "True Coat,48,75",
]

// Two crews did the plumbing, which then had these inspections.
fn shared_plumbing(inspections: [Text]) -> Folder {
  Folder {
    plan: shared_work_plan,
    rates: shared_work_rates,
    check_ins: [
      "7,plumbing,Reyes Plumbing,2026-03-02 08:00,2026-03-02 14:00,2,yes",
      "7,plumbing,Ace Pipe,2026-03-03 08:00,2026-03-03 12:00,1,yes",
      "7,drywall,Flat Walls,2026-03-04 08:00,2026-03-04 16:00,1,yes",
      "7,drywall,Flat Walls,2026-03-09 08:00,2026-03-09 10:00,1,yes",
      "7,plumbing,Reyes Plumbing,2026-03-10 08:00,2026-03-10 11:00,1,yes",
    ],
    completions: ["7,plumbing,2026-03-03 16:00", "7,drywall,2026-03-04 16:00"],
    inspections,
  }
}

// Two crews hung the drywall, and a screw hit a pipe. Its report has a row for each of `names`.
fn shared_drywall(names: [Text]) -> Folder {
  Folder {
    plan: shared_work_plan,
    rates: shared_work_rates,
    check_ins: [
      "7,plumbing,Reyes Plumbing,2026-03-02 08:00,2026-03-02 16:00,1,yes",
      "7,plumbing,Reyes Plumbing,2026-03-03 08:00,2026-03-03 16:00,1,yes",
      "7,drywall,Flat Walls,2026-03-04 08:00,2026-03-04 16:00,3,yes",
      "7,drywall,Board Bros,2026-03-04 08:00,2026-03-04 16:00,1,yes",
      "7,drywall,Flat Walls,2026-03-06 08:00,2026-03-06 10:00,1,yes",
      "7,paint,True Coat,2026-03-09 08:00,2026-03-09 09:00,1,no",
      "7,plumbing,Reyes Plumbing,2026-03-10 08:00,2026-03-10 09:00,1,yes",
      "7,drywall,Board Bros,2026-03-11 08:00,2026-03-11 11:00,1,yes",
    ],
    completions: [
      "7,plumbing,2026-03-03 16:00",
      "7,drywall,2026-03-04 16:00",
      "7,plumbing,2026-03-10 16:00",
      "7,drywall,2026-03-11 16:00",
    ],
    damage: names.map(name => "7,plumbing,2026-03-05 09:00,drywall,screw through a pipe,{name}"),
  }
}

test "rows that differ only in the crew at fault are one problem in the report" with scenarios {
  output = """
    8 visits to 1 lot

      Kind          Visits  Crew hours
      first work         2       16.00
      continuation       2       32.00
      wasted trip        1        1.00
      rework             3        6.00

    What started the wasted trips and rework

      Cause                            Visits  Crew hours  Idle days  Times
      plumbing damaged during drywall       4        7.00          1      1

    Lot 7: first work 2, continuation 2, wasted trip 1, rework 3

      Problem 1: plumbing damaged during drywall -> drywall -> plumbing -> drywall
      4 visits, 7.00 crew hours, 1 idle day
        2026-03-05 09:00          plumbing damaged during drywall: screw through a pipe
        2026-03-06 08:00  2.00 h  drywall, Flat Walls: rework (covers plumbing)
        2026-03-09 08:00  1.00 h  paint, True Coat: wasted trip (premature, waiting for plumbing and drywall)
        2026-03-10 08:00  1.00 h  plumbing, Reyes Plumbing: rework (repair)
        2026-03-11 08:00  3.00 h  drywall, Board Bros: rework (covers plumbing)

    """
  expect run_on(shared_drywall(["Flat Walls", ""]), "site") == success(output)
}

test "two names for one problem exit with 1, with or without --charges" with scenarios {
  folder = shared_plumbing([
    "7,plumbing,2026-03-06 10:00,fail,lost pressure,Ace Pipe",
    "7,plumbing,2026-03-11 10:00,pass,,",
    "7,plumbing,2026-03-06 10:00,fail,lost pressure,Reyes Plumbing",
  ])
  message =
    `inspections.csv, line 4: crew_at_fault: an earlier row for this problem names "Ace Pipe"`
  with_folder(folder, () => {
    expect run_command("site --charges") == failure(1, message)
    expect run_command("site") == failure(1, message)
  })
}

test "a mistyped crew at fault exits with 1, with or without --charges" with scenarios {
  message = `damage.csv, line 2: crew_at_fault: "Bord Bros" isn't in the check-ins`
  with_folder(shared_drywall(["Bord Bros"]), () => {
    expect run_command("site --charges") == failure(1, message)
    expect run_command("site") == failure(1, message)
  })
}

test "the crew that a failed inspection names bears its whole chain" with scenarios {
  folder = shared_plumbing([
    "7,plumbing,2026-03-06 10:00,fail,lost pressure,ACE pipe",
    "7,plumbing,2026-03-11 10:00,pass,,n/a",
  ])
  output = """
    Wasted trips and rework cost 366.00, of which the builder bears 0.00

      Crew              Owed  Charged      Net  Absorbed
      Ace Pipe          0.00   366.00  -366.00      0.00
      Flat Walls      111.00     0.00   111.00      0.00
      Reyes Plumbing  255.00     0.00   255.00      0.00

    Borne by Ace Pipe: 366.00
      lot 7  2026-03-09 08:00  111.00  of  111.00  drywall, Flat Walls: rework (plumbing failed inspection)
      lot 7  2026-03-10 08:00  255.00  of  255.00  plumbing, Reyes Plumbing: rework (plumbing failed inspection)

    """
  expect run_on(folder, "site --charges") == success(output)
}

test "a name on one lot leaves the same problem on another split by hours" with scenarios {
  named = shared_plumbing([
    "7,plumbing,2026-03-06 10:00,fail,lost pressure,Reyes Plumbing",
    "7,plumbing,2026-03-11 10:00,pass,,",
  ])
  blank = shared_plumbing([
    "8,plumbing,2026-03-06 10:00,fail,lost pressure,",
    "8,plumbing,2026-03-11 10:00,pass,,",
  ])
  folder = combined(named, Folder {
    ..blank,
    check_ins: blank.check_ins.map(row => "8{row[1..]}"),
    completions: blank.completions.map(row => "8{row[1..]}"),
  })

  output = """
    lot,arrived,work,crew,crew_hours,kind,cost,borne_by,share,problem_number,problem
    7,2026-03-09 08:00,drywall,Flat Walls,2.00,rework,111.00,Reyes Plumbing,111.00,1,plumbing failed inspection
    7,2026-03-10 08:00,plumbing,Reyes Plumbing,3.00,rework,255.00,Reyes Plumbing,255.00,1,plumbing failed inspection
    8,2026-03-09 08:00,drywall,Flat Walls,2.00,rework,111.00,Ace Pipe,27.75,1,plumbing failed inspection
    8,2026-03-09 08:00,drywall,Flat Walls,2.00,rework,111.00,Reyes Plumbing,83.25,1,plumbing failed inspection
    8,2026-03-10 08:00,plumbing,Reyes Plumbing,3.00,rework,255.00,Ace Pipe,63.75,1,plumbing failed inspection
    8,2026-03-10 08:00,plumbing,Reyes Plumbing,3.00,rework,255.00,Reyes Plumbing,191.25,1,plumbing failed inspection

    """
  expect run_on(folder, "site --charges --csv") == success(output)
}

test "the crew that a damage report names bears its chain's visits in the period" with scenarios {
  output = """
    Wasted trips and rework cost 375.00, of which the builder bears 0.00

      Crew              Owed  Charged      Net  Absorbed
      Board Bros        0.00   225.00  -225.00    150.00
      Reyes Plumbing  150.00     0.00   150.00      0.00
      True Coat        75.00     0.00    75.00      0.00

    Borne by Board Bros: 375.00
      lot 7  2026-03-09 08:00   75.00  of   75.00  paint, True Coat: wasted trip (plumbing damaged during drywall)
      lot 7  2026-03-10 08:00  150.00  of  150.00  plumbing, Reyes Plumbing: rework (plumbing damaged during drywall)
      lot 7  2026-03-11 08:00  150.00  of  150.00  drywall, Board Bros: rework (plumbing damaged during drywall)

    """
  expect run_on(shared_drywall(["Board Bros"]), "site --charges --from 2026-03-09")
    == success(output)
}

test "a name on a later problem in the chain makes no difference" with scenarios {
  var folder = shared_plumbing([
    "7,plumbing,2026-03-06 10:00,fail,lost pressure,",
    "7,plumbing,2026-03-11 10:00,fail,lost pressure,Reyes Plumbing",
    "7,plumbing,2026-03-13 10:00,pass,,",
  ])
  folder.check_ins.push("7,plumbing,Reyes Plumbing,2026-03-12 08:00,2026-03-12 10:00,1,yes")
  output = """
    lot,arrived,work,crew,crew_hours,kind,cost,borne_by,share,problem_number,problem
    7,2026-03-09 08:00,drywall,Flat Walls,2.00,rework,111.00,Ace Pipe,27.75,1,plumbing failed inspection
    7,2026-03-09 08:00,drywall,Flat Walls,2.00,rework,111.00,Reyes Plumbing,83.25,1,plumbing failed inspection
    7,2026-03-10 08:00,plumbing,Reyes Plumbing,3.00,rework,255.00,Ace Pipe,63.75,1,plumbing failed inspection
    7,2026-03-10 08:00,plumbing,Reyes Plumbing,3.00,rework,255.00,Reyes Plumbing,191.25,1,plumbing failed inspection
    7,2026-03-12 08:00,plumbing,Reyes Plumbing,2.00,rework,170.00,Ace Pipe,42.50,1,plumbing failed inspection
    7,2026-03-12 08:00,plumbing,Reyes Plumbing,2.00,rework,170.00,Reyes Plumbing,127.50,1,plumbing failed inspection

    """
  expect run_on(folder, "site --charges --csv") == success(output)
}

test "a name beats a blank, and may be repeated in any case" with scenarios {
  output = """
    lot,arrived,work,crew,crew_hours,kind,cost,borne_by,share,problem_number,problem
    7,2026-03-06 08:00,drywall,Flat Walls,2.00,rework,111.00,Flat Walls,111.00,1,plumbing damaged during drywall
    7,2026-03-09 08:00,paint,True Coat,1.00,wasted trip,75.00,Flat Walls,75.00,1,plumbing damaged during drywall
    7,2026-03-10 08:00,plumbing,Reyes Plumbing,1.00,rework,150.00,Flat Walls,150.00,1,plumbing damaged during drywall
    7,2026-03-11 08:00,drywall,Board Bros,3.00,rework,150.00,Flat Walls,150.00,1,plumbing damaged during drywall

    """
  expect run_on(shared_drywall(["", "flat walls", "Flat Walls"]), "site --charges --csv")
    == success(output)
}

test "a name that's set aside changes no output, and is reported once if its chain has shares"
    with scenarios {
  var (named, blank) = (shared_drywall(["true coat"]), shared_drywall([""]))
  (caused_by, why) =
    each(("drywall", "it hadn't done the work at fault on that lot"), ("", "caused_by is blank"))
  named.damage = named.damage.map(row => row.replace("drywall", caused_by))
  blank.damage = blank.damage.map(row => row.replace("drywall", caused_by))
  title = if caused_by == "" { "plumbing damaged" } else { "plumbing damaged during drywall" }
  warning = "comeback: lot 7, 2026-03-05 09:00, {title}: \"True Coat\" is named but not charged, since {why}\n"
  (options, is_reported) = each(
    ("--charges", true),
    ("--charges --csv", true),
    ("--charges --from 2026-03-12", false),
    ("", false),
  )
  with_folder(blank, () => {
    stdout = run_command("site {options}").stdout
    write_file("site/damage.csv", named.sheets().damage)
    stderr = if is_reported { warning } else { "" }
    expect run_command("site {options}") == CommandResult { exit_code: 0, stdout, stderr }
  })
}

const pipes_to_trim: List<Text> = ["pipes,1,,", "wall,1,,pipes", "paint,1,,wall", "trim,1,paint,"]

// Every crew costs 100.00 an hour.
const equal_rates: List<Text> = ["Ann,100,0", "Bob,100,0", "Pat,100,0", "Tim,100,0", "Wal,100,0"]

test "the plumber bears the wall, though a notice came before the repair" with scenarios {
  folder = Folder {
    plan: pipes_to_trim,
    rates: equal_rates,
    check_ins: [
      "1,pipes,Ann,2026-03-02 08:00,2026-03-02 10:00,1,yes",
      "1,wall,Wal,2026-03-03 08:00,2026-03-03 10:00,1,yes",
      "1,wall,Wal,2026-03-06 08:00,2026-03-06 10:00,1,yes",
      "1,pipes,Ann,2026-03-09 08:00,2026-03-09 10:00,1,yes",
      "1,wall,Wal,2026-03-11 08:00,2026-03-11 10:00,1,yes",
    ],
    completions: [
      "1,wall,2026-03-03 10:00",
      "1,pipes,2026-03-05 17:00",
      "1,pipes,2026-03-09 10:00",
      "1,wall,2026-03-11 10:00",
    ],
    inspections: ["1,pipes,2026-03-05 12:00,fail,,", "1,pipes,2026-03-10 12:00,pass,,"],
  }

  output = """
    Wasted trips and rework cost 600.00, of which the builder bears 0.00

      Crew    Owed  Charged      Net  Absorbed
      Ann     0.00   400.00  -400.00    200.00
      Wal   400.00     0.00   400.00      0.00

    Borne by Ann: 600.00
      lot 1  2026-03-06 08:00  200.00  of  200.00  wall, Wal: rework (pipes failed inspection)
      lot 1  2026-03-09 08:00  200.00  of  200.00  pipes, Ann: rework (pipes failed inspection)
      lot 1  2026-03-11 08:00  200.00  of  200.00  wall, Wal: rework (pipes failed inspection)

    """
  expect run_on(folder, "site --charges") == success(output)
}

test "an early notice finishes work and mends damage, but mends no failure" with scenarios {
  folder = Folder {
    plan: pipes_to_trim,
    check_ins: [
      "1,pipes,Ann,2026-03-02 08:00,2026-03-02 10:00,1,yes",
      "1,pipes,Ann,2026-03-04 08:00,2026-03-04 10:00,1,yes",
      "1,wall,Wal,2026-03-05 08:00,2026-03-05 10:00,1,yes",
      "1,wall,Wal,2026-03-06 08:00,2026-03-06 10:00,1,yes",
      "2,pipes,Ann,2026-03-02 08:00,2026-03-02 10:00,1,yes",
      "2,wall,Wal,2026-03-03 08:00,2026-03-03 10:00,1,yes",
      "2,wall,Wal,2026-03-06 08:00,2026-03-06 10:00,1,yes",
      "3,pipes,Ann,2026-03-02 08:00,2026-03-02 10:00,1,yes",
      "3,wall,Wal,2026-03-03 08:00,2026-03-03 10:00,1,yes",
      "3,wall,Wal,2026-03-06 08:00,2026-03-06 10:00,1,yes",
      "4,pipes,Ann,2026-03-02 08:00,2026-03-02 10:00,1,yes",
      "4,wall,Wal,2026-03-03 08:00,2026-03-03 10:00,1,yes",
      "4,pipes,Ann,2026-03-05 13:00,2026-03-05 14:00,1,no",
      "4,wall,Wal,2026-03-06 07:00,2026-03-06 08:00,1,no",
      "4,wall,Wal,2026-03-09 08:00,2026-03-09 10:00,1,yes",
    ],
    completions: [
      "1,pipes,2026-03-04 10:00",
      "2,wall,2026-03-03 10:00",
      "3,wall,2026-03-03 10:00",
      "3,pipes,2026-03-05 17:00",
      "4,wall,2026-03-03 10:00",
      "4,pipes,2026-03-05 17:00",
    ],
    inspections: [
      "1,pipes,2026-03-03 12:00,fail,,",
      "2,pipes,2026-03-05 12:00,fail,,",
      "2,pipes,2026-03-05 17:00,pass,,",
      "4,pipes,2026-03-05 12:00,fail,,",
    ],
    damage: ["3,pipes,2026-03-05 12:00,wall,,"],
  }

  output = """
    lot,arrived,work,crew,crew_hours,kind,reason,problem_number,problem
    1,2026-03-02 08:00,pipes,Ann,2.00,first work,planned,,
    1,2026-03-04 08:00,pipes,Ann,2.00,rework,repair,1,pipes failed inspection
    1,2026-03-05 08:00,wall,Wal,2.00,first work,planned,,
    1,2026-03-06 08:00,wall,Wal,2.00,continuation,more visits than planned,,
    2,2026-03-02 08:00,pipes,Ann,2.00,first work,planned,,
    2,2026-03-03 08:00,wall,Wal,2.00,first work,planned,,
    2,2026-03-06 08:00,wall,Wal,2.00,rework,no recorded cause,,
    3,2026-03-02 08:00,pipes,Ann,2.00,first work,planned,,
    3,2026-03-03 08:00,wall,Wal,2.00,first work,planned,,
    3,2026-03-06 08:00,wall,Wal,2.00,rework,no recorded cause,,
    4,2026-03-02 08:00,pipes,Ann,2.00,first work,planned,,
    4,2026-03-03 08:00,wall,Wal,2.00,first work,planned,,
    4,2026-03-05 13:00,pipes,Ann,1.00,wasted trip,no work done,1,pipes failed inspection
    4,2026-03-06 07:00,wall,Wal,1.00,wasted trip,no work done,1,pipes failed inspection
    4,2026-03-09 08:00,wall,Wal,2.00,rework,covers pipes,1,pipes failed inspection

    """
  expect run_on(folder, "site --csv") == success(output)
}

test "reporting damage again with no cause leaves its cost with the crew that did it"
    with scenarios {
  folder = Folder {
    plan: pipes_to_trim,
    rates: equal_rates,
    check_ins: [
      "1,pipes,Ann,2026-03-02 08:00,2026-03-02 10:00,1,yes",
      "1,wall,Wal,2026-03-03 08:00,2026-03-03 10:00,1,yes",
      "1,pipes,Ann,2026-03-05 08:00,2026-03-05 10:00,1,yes",
    ],
    completions: ["1,wall,2026-03-03 10:00", "1,pipes,2026-03-05 10:00"],
    damage: ["1,pipes,2026-03-04 12:00,wall,screw,Wal", "1,pipes,2026-03-04 15:00,,still leaking,"],
  }

  output = """
    Wasted trips and rework cost 200.00, of which the builder bears 0.00

      Crew    Owed  Charged      Net  Absorbed
      Ann   200.00     0.00   200.00      0.00
      Wal     0.00   200.00  -200.00      0.00

    Borne by Wal: 200.00
      lot 1  2026-03-05 08:00  200.00  of  200.00  pipes, Ann: rework (pipes damaged during wall)

    """
  expect run_on(folder, "site --charges") == success(output)
}

test "damage with no cause joins the latest unmended problem, and none that was mended"
    with scenarios {
  folder = Folder {
    plan: pipes_to_trim,
    check_ins: [
      "1,pipes,Ann,2026-03-02 08:00,2026-03-02 10:00,1,yes",
      "1,pipes,Ann,2026-03-04 08:00,2026-03-04 10:00,1,yes",
      "2,pipes,Ann,2026-03-02 08:00,2026-03-02 10:00,1,yes",
      "2,wall,Wal,2026-03-03 08:00,2026-03-03 10:00,1,yes",
      "2,pipes,Ann,2026-03-05 08:00,2026-03-05 10:00,1,yes",
      "2,pipes,Ann,2026-03-06 08:00,2026-03-06 10:00,1,yes",
      "3,pipes,Ann,2026-03-02 08:00,2026-03-02 10:00,1,yes",
      "3,wall,Wal,2026-03-03 08:00,2026-03-03 10:00,1,yes",
      "3,paint,Pat,2026-03-04 08:00,2026-03-04 10:00,1,yes",
      "3,trim,Tim,2026-03-05 08:00,2026-03-05 10:00,1,yes",
      "3,pipes,Ann,2026-03-09 08:00,2026-03-09 10:00,1,yes",
    ],
    completions: [
      "2,wall,2026-03-03 10:00",
      "2,pipes,2026-03-05 10:00",
      "2,pipes,2026-03-06 10:00",
      "3,paint,2026-03-04 10:00",
      "3,pipes,2026-03-09 10:00",
    ],
    inspections: ["1,pipes,2026-03-03 12:00,fail,,", "1,pipes,2026-03-04 12:00,pass,,"],
    damage: [
      "1,pipes,2026-03-03 15:00,,wet floor,",
      "2,pipes,2026-03-04 12:00,wall,screw,",
      "2,pipes,2026-03-05 10:00,,drip,",
      "3,pipes,2026-03-06 11:00,wall,screw,",
      "3,pipes,2026-03-06 12:00,trim,nail,",
      "3,pipes,2026-03-06 13:00,,still leaking,",
    ],
  }

  output = """
    11 visits to 3 lots

      Kind          Visits  Crew hours
      first work         7       14.00
      continuation       0        0.00
      wasted trip        0        0.00
      rework             4        8.00

    What started the wasted trips and rework

      Cause                      Visits  Crew hours  Idle days  Times
      pipes damaged                   1        2.00          0      1
      pipes damaged during trim       1        2.00          0      1
      pipes damaged during wall       1        2.00          0      2
      pipes failed inspection         1        2.00          0      1

    Lot 1: first work 1, continuation 0, wasted trip 0, rework 1

      Problem 1: pipes failed inspection -> pipes
      1 visit, 2.00 crew hours, 0 idle days
        2026-03-03 12:00          pipes failed inspection
        2026-03-03 15:00          pipes damaged: wet floor
        2026-03-04 08:00  2.00 h  pipes, Ann: rework (repair)

    Lot 2: first work 2, continuation 0, wasted trip 0, rework 2

      Problem 1: pipes damaged during wall -> pipes
      1 visit, 2.00 crew hours, 0 idle days
        2026-03-04 12:00          pipes damaged during wall: screw
        2026-03-05 08:00  2.00 h  pipes, Ann: rework (repair)

      Problem 2: pipes damaged -> pipes
      1 visit, 2.00 crew hours, 0 idle days
        2026-03-05 10:00          pipes damaged: drip
        2026-03-06 08:00  2.00 h  pipes, Ann: rework (repair)

    Lot 3: first work 4, continuation 0, wasted trip 0, rework 1

      Problem 1: pipes damaged during wall
      0 visits, 0.00 crew hours, 0 idle days
        2026-03-06 11:00    pipes damaged during wall: screw

      Problem 2: pipes damaged during trim -> pipes
      1 visit, 2.00 crew hours, 0 idle days
        2026-03-06 12:00          pipes damaged during trim: nail
        2026-03-06 13:00          pipes damaged: still leaking
        2026-03-09 08:00  2.00 h  pipes, Ann: rework (repair)

    """
  expect run_on(folder, "site") == success(output)
}

test "a pipe repair that opened no wall doesn't pay to repaint another crew's hole" with scenarios {
  folder = Folder {
    plan: pipes_to_trim,
    rates: equal_rates,
    check_ins: [
      "1,pipes,Ann,2026-03-02 08:00,2026-03-02 10:00,1,yes",
      "1,wall,Wal,2026-03-03 08:00,2026-03-03 10:00,1,yes",
      "1,paint,Pat,2026-03-04 08:00,2026-03-04 10:00,1,yes",
      "1,trim,Tim,2026-03-05 08:00,2026-03-05 10:00,1,yes",
      "1,wall,Wal,2026-03-09 08:00,2026-03-09 10:00,1,yes",
      "1,pipes,Ann,2026-03-10 08:00,2026-03-10 10:00,1,yes",
      "1,paint,Pat,2026-03-11 08:00,2026-03-11 10:00,1,yes",
    ],
    completions: [
      "1,paint,2026-03-04 10:00",
      "1,wall,2026-03-09 10:00",
      "1,pipes,2026-03-10 10:00",
    ],
    inspections: ["1,pipes,2026-03-09 12:00,fail,,", "1,pipes,2026-03-10 12:00,pass,,"],
    damage: ["1,wall,2026-03-06 12:00,trim,,"],
  }

  output = """
    Wasted trips and rework cost 600.00, of which the builder bears 0.00

      Crew    Owed  Charged      Net  Absorbed
      Ann     0.00     0.00     0.00    200.00
      Pat   200.00     0.00   200.00      0.00
      Tim     0.00   400.00  -400.00      0.00
      Wal   200.00     0.00   200.00      0.00

    Borne by Ann: 200.00
      lot 1  2026-03-10 08:00  200.00  of  200.00  pipes, Ann: rework (pipes failed inspection)

    Borne by Tim: 400.00
      lot 1  2026-03-09 08:00  200.00  of  200.00  wall, Wal: rework (wall damaged during trim)
      lot 1  2026-03-11 08:00  200.00  of  200.00  paint, Pat: rework (wall damaged during trim)

    """
  expect run_on(folder, "site --charges") == success(output)
}

test "a pipe repair that opened the wall again pays for the repainting" with scenarios {
  folder = Folder {
    plan: pipes_to_trim,
    rates: equal_rates,
    check_ins: [
      "1,pipes,Ann,2026-03-02 08:00,2026-03-02 10:00,1,yes",
      "1,wall,Wal,2026-03-03 08:00,2026-03-03 10:00,1,yes",
      "1,paint,Pat,2026-03-04 08:00,2026-03-04 10:00,1,yes",
      "1,trim,Tim,2026-03-05 08:00,2026-03-05 10:00,1,yes",
      "1,wall,Wal,2026-03-09 08:00,2026-03-09 10:00,1,yes",
      "1,wall,Wal,2026-03-10 08:00,2026-03-10 10:00,1,yes",
      "1,pipes,Ann,2026-03-11 08:00,2026-03-11 10:00,1,yes",
      "1,wall,Wal,2026-03-12 08:00,2026-03-12 10:00,1,yes",
      "1,paint,Pat,2026-03-13 08:00,2026-03-13 10:00,1,yes",
    ],
    completions: ["1,paint,2026-03-04 10:00", "1,wall,2026-03-09 10:00", "1,wall,2026-03-12 10:00"],
    inspections: ["1,pipes,2026-03-09 12:00,fail,,", "1,pipes,2026-03-11 12:00,pass,,"],
    damage: ["1,wall,2026-03-06 12:00,trim,,"],
  }

  output = """
    Wasted trips and rework cost 1000.00, of which the builder bears 0.00

      Crew    Owed  Charged      Net  Absorbed
      Ann     0.00   600.00  -600.00    200.00
      Pat   200.00     0.00   200.00      0.00
      Tim     0.00   200.00  -200.00      0.00
      Wal   600.00     0.00   600.00      0.00

    Borne by Ann: 800.00
      lot 1  2026-03-10 08:00  200.00  of  200.00  wall, Wal: rework (pipes failed inspection)
      lot 1  2026-03-11 08:00  200.00  of  200.00  pipes, Ann: rework (pipes failed inspection)
      lot 1  2026-03-12 08:00  200.00  of  200.00  wall, Wal: rework (pipes failed inspection)
      lot 1  2026-03-13 08:00  200.00  of  200.00  paint, Pat: rework (pipes failed inspection)

    Borne by Tim: 200.00
      lot 1  2026-03-09 08:00  200.00  of  200.00  wall, Wal: rework (wall damaged during trim)

    """
  expect run_on(folder, "site --charges") == success(output)
}

test "a capital letter in a note doesn't change who pays" with scenarios {
  folder = Folder {
    plan: pipes_to_trim,
    rates: equal_rates,
    check_ins: [
      "1,pipes,Ann,2026-03-02 08:00,2026-03-02 10:00,1,yes",
      "1,wall,Wal,2026-03-03 08:00,2026-03-03 10:00,1,yes",
      "1,wall,Bob,2026-03-03 08:00,2026-03-03 10:00,1,yes",
      "1,pipes,Ann,2026-03-05 08:00,2026-03-05 10:00,1,yes",
      "2,pipes,Ann,2026-03-02 08:00,2026-03-02 10:00,1,yes",
      "2,pipes,Bob,2026-03-02 08:00,2026-03-02 10:00,1,yes",
      "2,pipes,Ann,2026-03-06 08:00,2026-03-06 10:00,1,yes",
    ],
    inspections: ["2,pipes,2026-03-05 12:00,fail,Leak,", "2,pipes,2026-03-05 12:00,fail,leak,Bob"],
    damage: [
      "1,pipes,2026-03-04 12:00,wall,nail in bath,Bob",
      "1,pipes,2026-03-04 12:00,wall,Screw in kitchen,Wal",
    ],
  }

  output = """
    Wasted trips and rework cost 400.00, of which the builder bears 0.00

      Crew    Owed  Charged      Net  Absorbed
      Ann   400.00     0.00   400.00      0.00
      Bob     0.00   200.00  -200.00      0.00
      Wal     0.00   200.00  -200.00      0.00

    Borne by Bob: 200.00
      lot 2  2026-03-06 08:00  200.00  of  200.00  pipes, Ann: rework (pipes failed inspection)

    Borne by Wal: 200.00
      lot 1  2026-03-05 08:00  200.00  of  200.00  pipes, Ann: rework (pipes damaged during wall)

    """
  expect run_on(folder, "site --charges") == success(output)
}

test "an hour may have one digit in every file, and is printed with two" with scenarios {
  folder = Folder {
    plan: pipes_to_trim,
    check_ins: [
      "1,pipes,Ann,2026-03-02 8:00,2026-03-02 9:00,1,yes",
      "1,pipes,Ann,2026-03-04 7:00,2026-03-04 9:00,1,yes",
    ],
    completions: ["1,pipes,2026-03-02 9:00"],
    inspections: [
      "1,pipes,2026-03-03 9:30,fail,Leak at tub,",
      "1,pipes,2026-03-03 09:30,fail,leak at tub,",
      "1,pipes,2026-03-04 9:15,pass,,",
    ],
    damage: ["1,pipes,2026-03-05 0:30,,frozen,"],
  }

  output = """
    2 visits to 1 lot

      Kind          Visits  Crew hours
      first work         1        1.00
      continuation       0        0.00
      wasted trip        0        0.00
      rework             1        2.00

    What started the wasted trips and rework

      Cause                    Visits  Crew hours  Idle days  Times
      pipes failed inspection       1        2.00          0      1
      pipes damaged                 0        0.00          0      1

    Lot 1: first work 1, continuation 0, wasted trip 0, rework 1

      Problem 1: pipes failed inspection -> pipes
      1 visit, 2.00 crew hours, 0 idle days
        2026-03-03 09:30          pipes failed inspection: Leak at tub
        2026-03-04 07:00  2.00 h  pipes, Ann: rework (repair)

      Problem 2: pipes damaged
      0 visits, 0.00 crew hours, 0 idle days, not signed off yet
        2026-03-05 00:30    pipes damaged: frozen

      Timeline
        2026-03-02 08:00  1.00 h  pipes, Ann: first work (planned)
        2026-03-02 09:00          pipes reported complete
        2026-03-03 09:30          pipes failed inspection: Leak at tub
        2026-03-04 07:00  2.00 h  pipes, Ann: rework (repair)
        2026-03-04 09:15          pipes passed inspection
        2026-03-05 00:30          pipes damaged: frozen

    """
  expect run_on(folder, "site --timeline") == success(output)
}

const example = embed "../example/"
const readme: [u8] = embed "../README.md"

test "the example's report ends as the README shows" with scenarios {
  with_folder(diary.folder(""), () => {
    for (name, contents) in example { write_file("site/{name}", contents) }
    ending = run_command("site").stdout.lines().last_items(8).map(line => "  {line}\n").join("")
    expect ending.contains("5 visits, 24.00 crew hours, 6 idle days") and readme.contains(ending)
  })
}

test "the example has the rates that it needs, and its charges are as the README shows"
    with scenarios {
  with_folder(diary.folder(""), () => {
    for (name, contents) in example { write_file("site/{name}", contents) }
    expect run_command("site --charges").stdout.contains(" cost 2119.50,")
    shown = run_command("site --charges --from 2026-03-26").stdout
      .lines()
      .map(line => if line == "" { "\n" } else { "    {line}\n" })
      .join("")
    expect shown.contains(" cost 438.00,") and readme.contains(shown)
  })
}
