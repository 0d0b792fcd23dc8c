// These tests run the real main on a simulated machine. Here are its exit codes, its options and
// what has to hold for any input. The tests in command/ take one subject to a file.
import random { Rng }
import server/scenarios { CommandResult, run_command, start_command, write_file }
import ./diary
import ./folders { Folder, text_of }
import ./history

// Runs a test's commands on a machine that has these files in the folder `site`.
pub fn with_folder(folder: Folder, scene: fn()) {
  (plan, sheets) = (text_of(:plan, folder.plan), folder.sheets())
  files: List<(Str, [u8])> = [
    ("site/plan.csv", plan),
    ("site/checkins.csv", sheets.check_ins),
    ("site/completions.csv", sheets.completions),
    ("site/inspections.csv", sheets.inspections),
    ("site/damage.csv", sheets.damage),
  ]
  scenarios.run(main, autostart: false, files: files, () => {
    if folder.rates is some(rows) { write_file("site/rates.csv", text_of(:rates, rows)) }
    scene()
  })
}

// The same, for a test of just one command.
pub fn run_on(folder: Folder, command: Str) -> CommandResult {
  var result: CommandResult? = none
  with_folder(folder, () => { result = run_command(command) })
  result else panic("the scene always runs")
}

pub fn success(stdout: Str) -> CommandResult { CommandResult { exit_code: 0, stdout } }

pub fn failure(exit_code: u8, message: Str) -> CommandResult {
  CommandResult { exit_code, stderr: "comeback: {message}\n" }
}

test "files with only their headings give an empty report" with scenarios {
  expect run_on(diary.folder(""), "site").stdout.starts_with("0 visits to 0 lots\n")
}

test "a mistake in the records exits with 1, and prints no report" with scenarios {
  expect run_on(diary.folder(diary.built + "9 8 fail roof"), "site")
    == failure(1, "inspections.csv, line 2: \"roof\" isn't in the plan")
}

test "a wrong option or a file that can't be read exits with 2" with scenarios {
  with_folder(diary.folder(""), () => {
    expect run_command("nowhere") == failure(2, "\"nowhere/plan.csv\": no such file or folder")

    expect run_command("site --window=-1").exit_code == 2
  })
}

test "a reader that goes away ends the tool with 141" with scenarios {
  with_folder(diary.folder(diary.built), () => {
    process = start_command("site")
    process.close_output()
    expect process.wait_for_exit(1m) == 141
  })
}

test "--lot narrows the whole report to one lot" with scenarios {
  var folder = diary.folder(diary.built)
  folder.damage.push("B2,wall,2026-03-09 08:00,,,")
  with_folder(folder, () => {
    expect run_command("site").stdout.starts_with("5 visits to 2 lots\n")
    report = run_command("site --lot b2").stdout
    expect report.starts_with("0 visits to 1 lot\n") and report.contains("Lot B2:")
    expect not report.contains("Lot 1:")
    expect run_command("site --lot 7") == failure(2, "there are no records for lot 7")
  })
}

test "--window sets how long a mended problem explains visits" with scenarios {
  entries = diary.built + "9 8 fail pipes; 10 8 work pipes; 11 8 pass pipes; 20 8 work wall"
  with_folder(diary.folder(entries), () => {
    for option in ["", "--window 9", "--window 9223372036854775807"] {
      expect run_command("site {option}").stdout.contains("rework (covers pipes)")
    }

    expect run_command("site --window 8").stdout.contains("rework (no recorded cause)")
  })
}

// Shuffles a file's rows, and puts each of them in capitals or in small letters.
fn jumbled(edit rng: Rng, file: Str) -> Text {
  var rows = List<Text>()
  for row in file.replace("T", " ").lines() {
    rows.push(if rng.chance(0.5) { row.upper_ascii() } else { row.lower_ascii() })
  }

  rng.shuffle(edit rows[1..])
  rows.join("\n")
}

fn all_output(plan: Plan, sheets: Sheets, rates_text: Str) -> Text {
  built = records.read_lots(plan, sheets).map(lot => houses.rebuild(plan, lot, 30 * 24h))
  priced = built.flat_map(house => charges.price(house, Rates.read(rates_text), charges.Period {}))
  report(plan, built, true)
    + export.visits_csv(plan, built)
    + statements.report(plan, priced)
    + export.shares_csv(plan, priced)
}

test "the records' order and case change nothing but the case of what's printed" (seed: u64) {
  var drawn = history.draw(seed, 60, lot_count: 3), rng = random.new(seed)
  for at, name in ["a", "b", "c"] { drawn.lots[at].name = name }
  (plan, tidy) = (drawn.plan(), drawn.folder().sheets())
  untidy = Sheets {
    check_ins: jumbled(edit rng, tidy.check_ins),
    completions: jumbled(edit rng, tidy.completions),
    inspections: jumbled(edit rng, tidy.inspections),
    damage: jumbled(edit rng, tidy.damage),
  }

  pay = text_of(:rates, history.rate_rows(drawn.draw_pay(seed)))
  expect all_output(plan, untidy, jumbled(edit rng, pay)).lower_ascii()
    == all_output(plan, tidy, pay).lower_ascii()
}

test "a damaged file gives a report or a mistake, and never a crash" (
  position: u16,
  new_byte: Ascii?,
) {
  good = diary.folder(
    diary.built + "9 8 fail pipes; 10 8 work wall; 10 9 damage wires wall; 11 8 trip paint"
  ).sheets()
  var texts: List<Text> = [
    text_of(:plan, diary.plan_rows),
    good.check_ins,
    good.completions,
    good.inspections,
    good.damage,
  ]
  edit damaged = texts[each(0..5)]
  var bytes = copy damaged.bytes
  at = Int(position) % bytes.size
  if new_byte is some(byte) { bytes[at] = byte } else { bytes.truncate(at) }
  damaged = bytes.into_text() else panic("it's all ASCII")

  plan = Plan.read(texts[0]) catch _ { return }
  sheets = Sheets {
    check_ins: texts[1],
    completions: texts[2],
    inspections: texts[3],
    damage: texts[4],
  }

  lots = records.read_lots(plan, sheets) catch _ { return }
  expect report(plan, lots.map(lot => houses.rebuild(plan, lot, 30 * 24h)), true)
    .contains("Timeline")
}
