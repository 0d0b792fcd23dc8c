// These tests run the real main on a simulated machine.
import server/scenarios { CommandResult, run_command, start_command, write_file }
import ./diary

// Runs a test's commands on a machine whose folder `site` has these records.
fn with_site(entries: Str, scene: fn()) {
  sheets = diary.sheets(entries)
  scenarios.run(
    main,
    autostart: false,
    files: [
      ("site/plan.csv", diary.plan_text),
      ("site/checkins.csv", sheets.check_ins),
      ("site/completions.csv", sheets.completions),
      ("site/inspections.csv", sheets.inspections),
      ("site/damage.csv", sheets.damage),
    ],
    scene,
  )
}

test "files with only their headings give an empty report" with scenarios {
  with_site("", () => {
    expect run_command("site").stdout.starts_with("0 visits to 0 lots\n")
  })
}

test "a mistake in the records exits with 1, and prints no report" with scenarios {
  with_site(diary.built + "9 8 fail roof", () => {
    expect run_command("site") == CommandResult {
      exit_code: 1,
      stderr: "comeback: inspections.csv, line 2: \"roof\" isn't in the plan\n",
    }
  })
}

test "a wrong option or a file that can't be read exits with 2" with scenarios {
  with_site("", () => {
    expect run_command("nowhere") == CommandResult {
      exit_code: 2,
      stderr: "comeback: \"nowhere/plan.csv\": no such file or folder\n",
    }

    expect run_command("site --window=-1").exit_code == 2
  })
}

test "a reader that goes away ends the tool with 141" with scenarios {
  with_site(diary.built, () => {
    process = start_command("site")
    process.close_output()
    expect process.wait_for_exit(1m) == 141
  })
}
