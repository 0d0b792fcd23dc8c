import random
import ./folders { Folder, mistake_in }
import ./history

const plan_rows: List<Text> = ["pipes,1,,", "wall,1,,pipes", "wires,1,,", "paint,1,,"]

// Each argument is a file's rows, one to a line.
fn read(
  check_ins: Str = "",
  completions: Str = "",
  inspections: Str = "",
  damage: Str = "",
) -> List<Lot> {
  Folder {
    plan: plan_rows,
    check_ins: [check_ins],
    completions: [completions],
    inspections: [inspections],
    damage: [damage],
  }.read_lots()
}

test "check-ins are sorted by lot and time, however the names are typed" {
  lots = read("""
    A10,wall,Dee,2026-03-03 08:00,2026-03-03 09:30,2,No
    A9,pipes,Pat,2026-03-02T22:00:00,2026-03-03T01:00:30,1,yes
    a10 ,PIPES,pat,2026-03-02 08:00,2026-03-02 09:00,1,YES
    """)
  expect lots.map(lot => lot.name) == ["A9", "A10"]
  expect lots[0].visits[0].labor == 3 * 3600 + 30
  expect lots[1].visits.map(visit => "{visit.work} {visit.crew} {visit.labor} {visit.worked}")
    == ["0 Pat 3600 true", "1 Dee 10800 false"]
}

test "how another row spells a crew's name doesn't decide which of two crews came first" {
  stay = "2026-03-02 08:00,2026-03-02 16:00"
  lots = read("""
    2,pipes,{each("Ames", "ames")},{stay},1,yes
    1,pipes,Ames,{stay},1,yes
    1,pipes,Boyd,{stay},5,yes
    """)
  expect lots[0].visits.map(visit => visit.labor / 3600) == [8, 40]
}

test "lots are listed by the length of their names and then by letter, whatever the case" {
  rows = ["A10", "É1", "B1", "a1"].map(lot => "{lot},pipes,2026-03-02 16:00")
  expect read(completions: rows.join("\n")).map(lot => lot.name) == ["a1", "B1", "É1", "A10"]
}

test "notices and passes are sign-offs, failures and damage are problems, and repeats count once" {
  lots = read(
    completions: "1,pipes,2026-03-02 16:00\n1,pipes,2026-03-02 16:00",
    inspections: "1,pipes,2026-03-05 10:00,Pass,,\n1,pipes,2026-03-04 10:00,FAIL,,",
    damage: "1,pipes,2026-03-09 10:00,wall,nail,\n1,wall,2026-03-03 10:00,,,\n".repeat(2),
  )
  expect lots[0].sign_offs.map(sign_off => sign_off.kind) == [:notice, :passed_inspection]
  expect lots[0].problems.map(problem => problem.kind)
    == [:damage(none), :failed_inspection, :damage(1)]
  expect lots[0].problems[2].note == "nail"
}

test "a record that makes no sense is refused, with its file and line" {
  stay = "1,pipes,Pat,2026-03-02 08:00,2026-03-02 09:00"
  expect mistake_in(() => read("{stay},0,yes"))
    == "checkins.csv, line 2: workers: must be at least 1"
  expect mistake_in(() => read("{stay},1,")) == "checkins.csv, line 2: worked: must be yes or no"
  expect mistake_in(() => read("{stay},1,yes\n{stay},1,yes"))
    == "checkins.csv, line 3: this check-in repeats line 2"
  expect mistake_in(() => read("{stay},{Int.max_value()},yes"))
    == "checkins.csv, line 2: {too_many_hours}"
  expect mistake_in(() => read("{stay},2000000000000000,yes\n{stay},2000000000000000,no"))
    == "checkins.csv, line 3: {too_many_hours}"
  expect mistake_in(() => read("1,pipes,Pat,2026-03-02 08:00,2026-03-02 07:00,1,yes"))
    == "checkins.csv, line 2: the crew left before it arrived"
  expect mistake_in(
    () => read(completions: "1,pipes,{each("2026-03-02", "2026-02-30 08:00", "2026-03-02 08:00Z")}")
  ) == "completions.csv, line 2: finished: must be a date and time, such as 2026-03-02 07:30"
  expect mistake_in(() => read(inspections: "1,pipes,2026-03-02 08:00,partial,,"))
    == "inspections.csv, line 2: result: must be pass or fail"
  expect mistake_in(() => read(damage: "1,pipes,2026-03-02 08:00,roof,,"))
    == `damage.csv, line 2: "roof" isn't in the plan`
}

// Drops the zero from the front of about half of a drawn file's hours.
fn with_short_hours(edit rng: random.Rng, file: Str) -> Text {
  pieces = file.split_text("T0").list()
  var text = "{pieces[0]}"
  for piece in pieces[1..] { text.add("{["T0", " 0", "T", " "][rng.below(4)]}{piece}") }
  text
}

test "a zero in front of an hour changes nothing that's read from any file" (seed: u64) {
  var rng = random.new(seed)
  drawn = history.draw(seed, 40, lot_count: 2)
  (plan, padded) = (drawn.plan(), drawn.folder().sheets())
  short = Sheets {
    check_ins: with_short_hours(edit rng, padded.check_ins),
    completions: with_short_hours(edit rng, padded.completions),
    inspections: with_short_hours(edit rng, padded.inspections),
    damage: with_short_hours(edit rng, padded.damage),
  }

  expect read_lots(plan, short) == read_lots(plan, padded)
}

test "an hour of one digit may have seconds, and repeats a check-in that has two" {
  stay = "1,pipes,Pat,2026-03-02 08:00:30,2026-03-02 09:00,1,yes\n"
  expect mistake_in(() => read(stay + stay.replace(" 0", " ")))
    == "checkins.csv, line 3: this check-in repeats line 2"
}

test "only the hour may have one digit, and AM and PM are mistakes" {
  clock = each("8:0", "08:5", "8:00:5", "8:00 AM", "8:00pm", "8", "800", ":00", " 8:00", "008:00")
  expect mistake_in(() => read(completions: "1,pipes,2026-03-02 {clock}"))
    == "completions.csv, line 2: finished: must be a date and time, such as 2026-03-02 07:30"
}

test "a stay is refused from a second over 24 hours, worked or not" {
  expect mistake_in(
    () => read("1,pipes,Pat,2026-03-02 08:00,2026-03-03 08:00:01,1,{each("yes", "no")}")
  ) == "checkins.csv, line 2: the stay is longer than 24 hours"
}

test "an exact repeat keeps its message, even below an overlap" {
  stay = "1,pipes,Pat,2026-03-02 08:00,2026-03-02 09:00"
  expect mistake_in(() => read("{stay},1,yes\n{stay},2,yes\n{stay},1,yes"))
    == "checkins.csv, line 4: this check-in repeats line 2"
}

// A check-in whose times are in hours. Its names are in small letters.
data Stay { lot: Text, work: Text, crew: Text, from: Int, to: Int, worked: Bool }

fn draw_stay(edit rng: random.Rng) -> Stay {
  from = rng.below(8) * 4
  Stay {
    lot: if rng.chance(0.8) { "a" } else { "b" },
    work: if rng.chance(0.8) { "pipes" } else { "wall" },
    crew: if rng.chance(0.8) { "pat" } else { "dee" },
    from,
    to: from + if rng.chance(0.03) { 25 } else { [0, 0, 1, 4, 4, 5, 8, 24][rng.below(8)] },
    worked: rng.chance(0.7),
  }
}

fn Stay.row(self) -> Text {
  times = [@from, @to].map(hour => "{SiteTime { moment: history.start_of(0) + hour * 1h }}")
  "{@lot},{@work},{@crew},{times.join(",")},1,{if @worked { "yes" } else { "no" }}"
}

test "check-ins are refused exactly when they're impossible, at lines that show it" (seed: u64) {
  var rng = random.new(seed)
  for round in 0..60 {
    stays = List.filled_by(2 + round % 6, _ => draw_stay(edit rng))
    var rows = List<Text>(), faults = List<Text>()
    for at, stay in stays {
      rows.push(if rng.chance(0.5) { stay.row().upper_ascii() } else { stay.row() })
      place = "checkins.csv, line {at + 2}:"
      if stay.to - stay.from > 24 { faults.push("{place} the stay is longer than 24 hours") }
      for before, other in stays[..at] {
        if other == stay {
          faults.push("{place} this check-in repeats line {before + 2}")
        } else if (other.lot, other.work, other.crew) == (stay.lot, stay.work, stay.crew)
            and other.from < stay.to
            and stay.from < other.to {
          faults.push("{place} this check-in overlaps line {before + 2}")
        }
      }
    }

    answer = mistake_in(() => read(rows.join("\n")))
    expect if faults.is_empty() { answer == "accepted" } else { faults.has(answer) }
  }
}

test "a file's only record isn't mistaken for its headings" {
  folder = Folder { plan: plan_rows }
  sheets = Sheets { ..folder.sheets(), completions: "1,pipes,2026-03-02 16:00" }
  expect read_lots(folder.read_plan(), sheets) fails sheet.Mistake {
    sheet: :completions,
    line: 1,
    ..,
  }
}

test "a row of empty cells is skipped" { expect read(damage: ",,,,,").is_empty() }

test "columns may be in any order, and a note or a crew at fault may be left out" {
  (more_headings, more_cells, in_full) = each(
    ("", "", ","),
    ("note,", "leak,", "leak,"),
    ("crew_at_fault,", "Pat,", ",Pat"),
    ("crew_at_fault,note,", "Pat,leak,", "leak,Pat"),
  )
  sheets = Sheets {
    check_ins: "worked,workers,left,arrived,crew,work,lot\n"
      + "yes,2,2026-03-02 09:00,2026-03-02 08:00,Pat,pipes,1",
    completions: "finished,work,lot\n2026-03-02 16:00,pipes,1",
    inspections: "{more_headings}result,inspected,work,lot\n{more_cells}fail,2026-03-03 10:00,pipes,1",
    damage: "{more_headings}caused_by,found,work,lot\n{more_cells}wall,2026-03-04 10:00,pipes,1",
  }

  expect read_lots(Folder { plan: plan_rows }.read_plan(), sheets) == read(
    check_ins: "1,pipes,Pat,2026-03-02 08:00,2026-03-02 09:00,2,yes",
    completions: "1,pipes,2026-03-02 16:00",
    inspections: "1,pipes,2026-03-03 10:00,fail,{in_full}",
    damage: "1,pipes,2026-03-04 10:00,wall,{in_full}",
  )
}

// The crew that's named for each problem, or else the mistake. Pat has worked on lot A, and Dée has
// only made a trip to lot B.
fn names_in(inspections: Str = "", damage: Str = "") -> Text {
  stay = "2026-03-02 08:00,2026-03-02 09:00,1"
  check_ins = "A,pipes,Pat,{stay},yes\nB,wall,Dée,{stay},no"
  lots = read(check_ins, "", inspections, damage) catch mistake { return "{mistake}" }
  lots
    .flat_map(lot => lot.problems.map(problem => lot.crew_named_for(problem) else "nobody"))
    .join(", ")
}

const failure = "A,pipes,2026-03-04 10:00,fail,leak"
const nail = "A,pipes,2026-03-04 10:00,wall,nail"

test "a named crew is spelled as in any lot's check-ins, and a blank names nobody" {
  (cell, crew) = each((" pAT ", "Pat"), ("DÉE", "Dée"), ("", "nobody"), (" \u{a0}", "nobody"))
  expect names_in("{failure},{cell}", "{nail},{cell}") == "{crew}, {crew}"
}

test "a name that never checked in is a mistake, and so is a list of names" {
  name = each("Pta", "n/a", "Pat;Dée")
  message = "line 2: crew_at_fault: \"{name}\" isn't in the check-ins"
  expect names_in("{failure},{name}") == "inspections.csv, {message}"
  expect names_in(damage: "{nail},{name}") == "damage.csv, {message}"
}

test "a passed inspection's name is ignored" {
  pass = failure.replace("fail", "pass")
  expect names_in("{pass},n/a\n{pass},Pat\n{pass},Dée\n{failure},") == "nobody"
}

test "among a problem's rows a name beats a blank, and a second name is a mistake at its line" {
  cells = [each("", "Pat", "Dée"), each("", "Pat", "Dée"), each("", "Pat", "Dée")]
  retyped = "a,PIPES,2026-03-04T10:00:00,Wall,{each("nail", "Nail")}"
  rows = "{nail},{cells[0]}\n{retyped},{cells[1].lower_ascii()}\n{nail},{cells[2]}"
  first = cells.first_where(cell => cell != "") else "nobody"
  expected = match cells.find_where(cell => cell != "" and cell != first) {
    some(at) =>
      "damage.csv, line {at + 2}: crew_at_fault: an earlier row for this problem names \"{first}\""
    none => "{first}"
  }

  expect names_in(damage: rows) == expected
}

test "rows that differ in any other column may name different crews" {
  (cell, other) =
    each(("A,", "B,"), ("pipes", "wires"), ("10:00", "10:01"), ("wall", "paint"), ("nail", "screw"))
  expect names_in(damage: "{nail},Pat\n{nail.replace(cell, other)},Dée") == "Pat, Dée"
}

test "notes match and sort whatever their case, and each problem keeps its first row's" {
  lots = read(damage: """
    1,pipes,2026-03-04 10:00,,Ébréché,
    1,pipes,2026-03-04 10:00,,Screw,
    1,pipes,2026-03-04 10:00,,nail,
    1,pipes,2026-03-04 10:00,,éBRÉCHÉ,
    1,pipes,2026-03-04 10:00,,NAIL,
    1,pipes,2026-03-05 10:00,,Nail,
    2,pipes,2026-03-04 10:00,,NAIL,
    """)
  expect lots.map(lot => lot.problems.map(problem => problem.note).join(" "))
    == ["nail Screw Ébréché Nail", "NAIL"]
}
