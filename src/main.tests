// These tests run the real main on a simulated machine.
import server/scenarios { CommandResult, run_command, start_command, write_file }
import ./diary

// Runs a test's commands on a machine whose folder `site` has these records.
fn with_site(entries: Str, scene: fn()) {
  sheets = diary.sheets(entries)
  scenarios.run(
    main,
    autostart: false,
    files: [
      ("site/plan.csv", diary.plan_text),
      ("site/checkins.csv", sheets.check_ins),
      ("site/completions.csv", sheets.completions),
      ("site/inspections.csv", sheets.inspections),
      ("site/damage.csv", sheets.damage),
    ],
    scene,
  )
}

test "files with only their headings give an empty report" with scenarios {
  with_site("", () => {
    expect run_command("site").stdout.starts_with("0 visits to 0 lots\n")
  })
}

test "a mistake in the records exits with 1, and prints no report" with scenarios {
  with_site(diary.built + "9 8 fail roof", () => {
    expect run_command("site") == CommandResult {
      exit_code: 1,
      stderr: "comeback: inspections.csv, line 2: \"roof\" isn't in the plan\n",
    }
  })
}

test "a wrong option or a file that can't be read exits with 2" with scenarios {
  with_site("", () => {
    expect run_command("nowhere") == CommandResult {
      exit_code: 2,
      stderr: "comeback: \"nowhere/plan.csv\": no such file or folder\n",
    }

    expect run_command("site --window=-1").exit_code == 2
  })
}

test "a reader that goes away ends the tool with 141" with scenarios {
  with_site(diary.built, () => {
    process = start_command("site")
    process.close_output()
    expect process.wait_for_exit(1m) == 141
  })
}

test "--lot narrows the whole report to one lot" with scenarios {
  with_site(diary.built, () => {
    write_file("site/damage.csv", "lot,work,found,caused_by\nB2,wall,2026-03-09 08:00,\n")
    expect run_command("site").stdout.starts_with("5 visits to 2 lots\n")
    report = run_command("site --lot b2").stdout
    expect report.starts_with("0 visits to 1 lot\n") and report.contains("Lot B2:")
    expect not report.contains("Lot 1:")
    expect run_command("site --lot 7")
      == CommandResult { exit_code: 2, stderr: "comeback: there are no records for lot 7\n" }
  })
}

test "--window sets how long a mended problem explains visits" with scenarios {
  with_site(
    diary.built + "9 8 fail pipes; 10 8 work pipes; 11 8 pass pipes; 20 8 work wall",
    () => {
      for option in ["", "--window 9", "--window 9223372036854775807"] {
        expect run_command("site {option}").stdout.contains("rework (covers pipes)")
      }

      expect run_command("site --window 8").stdout.contains("rework (no recorded cause)")
    },
  )
}

test "--timeline adds every record, in order" with scenarios {
  with_site(
    "4 8 pass pipes; 3 8 work pipes; 2 8 work pipes; 2 12 fail pipes; 2 12 done pipes",
    () => {
      timeline = """

          Timeline
            2026-03-02 08:00  2.00 h  pipes, pipes crew: first work (planned)
            2026-03-02 12:00          pipes reported complete
            2026-03-02 12:00          pipes failed inspection
            2026-03-03 08:00  2.00 h  pipes, pipes crew: rework (repair)
            2026-03-04 08:00          pipes passed inspection

        """
      expect run_command("site --timeline").stdout == run_command("site").stdout + timeline
    },
  )
}

test "--csv gives each visit with its original problem" with scenarios {
  entries = "2 8 work pipes; 2 9 work wires; 3 7 damage taps; 3 8 fail pipes; 4 8 work pipes;"
    + "4 9 damage wires pipes; 5 8 work wires"
  with_site(entries, () => {
    expect run_command("site --csv").stdout == """
      lot,arrived,work,crew,crew_hours,kind,reason,problem_number,problem
      1,2026-03-02 08:00,pipes,pipes crew,2.00,first work,planned,,
      1,2026-03-02 09:00,wires,wires crew,2.00,first work,planned,,
      1,2026-03-04 08:00,pipes,pipes crew,2.00,rework,repair,2,pipes failed inspection
      1,2026-03-05 08:00,wires,wires crew,2.00,rework,repair,2,pipes failed inspection

      """
    expect run_command("site --csv --timeline").exit_code == 2
  })
}

test "a crew's name can't run as a formula" with scenarios {
  with_site("", () => {
    write_file(
      "site/checkins.csv",
      diary.sheets("2 8 work pipes").check_ins.replace("pipes crew", "=1+1"),
    )
    expect run_command("site --csv").stdout.contains("'=1+1")
  })
}

test "a damaged file gives a report or a mistake, and never a crash" (
  position: u16,
  new_byte: Ascii?,
) {
  good = diary.sheets(
    diary.built + "9 8 fail pipes; 10 8 work wall; 10 9 damage wires wall; 11 8 trip paint"
  )
  var texts: List<Text> = [
    diary.plan_text,
    good.check_ins,
    good.completions,
    good.inspections,
    good.damage,
  ]
  edit damaged = texts[each(0..5)]
  var bytes = copy damaged.bytes
  at = Int(position) % bytes.size
  if new_byte is some(byte) { bytes[at] = byte } else { bytes.truncate(at) }
  damaged = bytes.into_text() else panic("it's all ASCII")

  plan = Plan.read(texts[0]) catch _ { return }
  sheets = Sheets {
    check_ins: texts[1],
    completions: texts[2],
    inspections: texts[3],
    damage: texts[4],
  }

  lots = records.read_lots(plan, sheets) catch _ { return }
  expect report(plan, lots.map(lot => houses.rebuild(plan, lot, 30 * 24h)), true)
    .contains("Timeline")
}

const example = embed "../example/"
const readme: [u8] = embed "../README.md"

test "the example's report ends as the README shows" with scenarios {
  with_site("", () => {
    for (name, contents) in example { write_file("site/{name}", contents) }
    ending = run_command("site").stdout.lines().last_items(8).map(line => "  {line}\n").join("")
    expect ending.contains("5 visits, 24.00 crew hours, 6 idle days") and readme.contains(ending)
  })
}
