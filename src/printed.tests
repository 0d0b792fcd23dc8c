// Reads the program's output back as text, and checks each part of it against the rows of --csv.
import ./history { History, amount }

// A row of --csv. Hours are in hundredths. No drawn name has a comma, but a reason may.
type Row {
  lot: Text,
  hours: Int,
  kind: Text,
  number: Text,
  problem: Text,
  cause: Text,  // Its row among the summary's causes, or blank if it has none.
  line: Text,   // How a story or a timeline shows it.
}

// A chain in a lot's story.
type Told { title: Text, idle_days: Int }

const kinds = ["first work", "continuation", "wasted trip", "rework"]

// `report` has timelines.
pub fn expect_agreement(drawn: History, report: Str, csv: Str) {
  rows = csv.lines()[1..].map(read_row)
  parts = report.split_text("\nLot ").list()
  expect parts.size == 1 + drawn.lots.size

  var told = List<Told>()
  for at, lot in drawn.lots {
    own = rows.filter(row => row.lot == lot.name)
    expect own.sum(row => row.hours) * 36 == lot.check_ins.sum(visit => visit.labor)
    told.append(check_story(lot.name, paragraphs(parts[at + 1]), own))
  }

  check_summary(paragraphs(parts[0]), rows, told, drawn.lots.size)
}

fn check_story(name: Str, story: [List<Text>], rows: [Row]) -> List<Told> {
  counts = kinds.map(kind => "{kind} {rows.count(row => row.kind == kind)}")
  expect story[0] == ["{name}: {counts.join(", ")}"]
  expect visit_lines(story[story.size - 1]) == rows.map(row => row.line)

  var told = List<Told>(), listed = 0
  for at, lines in story[1..story.size - 1] {
    heading = lines[0].strip_prefix("Problem {at + 1}: ")
    number = if heading is none { "" } else { "{at + 1}" }
    own = rows.filter(row => row.cause != "" and row.number == number)
    cost = "{own.size.with_noun("visit", "visits")}, {hours_of(own)} crew hours"
    expect visit_lines(lines) == own.map(row => row.line)
    listed += own.size
    if heading is some(steps) {
      title = steps.cut_text(" -> ").0
      expect own.all(row => row.problem == title) and lines[1].starts_with("{cost}, ")
      told.push(Told { title, idle_days: number_in(lines[1].words().list()[5]) })
    } else {
      expect lines[0] == "No recorded problem: {cost}"
    }
  }

  expect listed == rows.count(row => row.kind is "wasted trip" | "rework")
  told
}

fn check_summary(summary: [List<Text>], rows: [Row], told: [Told], lots: Int) {
  expect summary[0] == ["{rows.size.with_noun("visit", "visits")} to {lots} lots"]
  expect summary[1][1..] == kinds.map(kind => total(kind, rows.filter(row => row.kind == kind)))

  causes = Set.of(rows.map(row => row.cause) + told.map(chain => chain.title)).keys()
  expected = causes.filter(cause => cause != "").map(cause => {
    chains = told.filter(chain => chain.title == cause)
    line = total(cause, rows.filter(row => row.cause == cause))
    if chains.is_empty() {
      line
    } else {
      "{line} {chains.sum(chain => chain.idle_days)} {chains.size}"
    }
  })

  if expected.is_empty() {
    expect summary[2] == ["No problems, wasted trips or rework."]
  } else {
    expect summary[3][1..].sorted() == expected.sorted()
  }
}

fn read_row(text: Str) -> Row {
  cells = text.replace("\"", "").replace(", ", "; ")
  [lot, arrived, work, crew, hours, kind, reason, number, problem] =
    cells.split(',').list() else panic("a row has nine cells")
  cause = if problem != "" or kind is "first work" | "continuation" {
    "{problem}"
  } else {
    "no recorded problem: {if reason.starts_with("premature") { "premature trip" } else { kind }}"
  }

  line = "{arrived} {hours} h {work}, {crew}: {kind} ({reason.replace(";", ",")})"
  Row { lot, hours: number_in(hours.replace(".", "")), kind, number, problem, cause, line }
}

// A row of --charges --csv. `bearer` is blank for the builder.
type ShareRow { crew: Text, bearer: Text, cents: Int, line: Text }

pub fn expect_charges_agree(report: Str, csv: Str) {
  rows = csv.lines()[1..].map(read_share)
  builders = rows.filter(row => row.bearer == "")
  var figures: List<Text> = ["Crew Owed Charged Net Absorbed"], statements = List<List<Text>>()
  names = Set.of(rows.map(row => row.crew) + rows.map(row => row.bearer)).keys()
  for crew in names.filter(name => name != "").sorted_by(name => name.lower_ascii()) {
    borne = rows.filter(row => row.bearer == crew)
    owed = cents_of(rows.filter(row => row.crew == crew and row.bearer != crew))
    charged = cents_of(borne.filter(row => row.crew != crew))
    absorbed = cents_of(borne.filter(row => row.crew == crew))
    figures.push("{crew} {[owed, charged, owed - charged, absorbed].map(amount).join(" ")}")
    if not borne.is_empty() { statements.push(statement(crew, borne)) }
  }

  if not builders.is_empty() { statements.push(statement("the builder", builders)) }
  first_line = "Wasted trips and rework cost {amount(cents_of(rows))}, "
    + "of which the builder bears {amount(cents_of(builders))}"
  parts = paragraphs(report)
  expect parts[0] == [first_line]
  if rows.is_empty() { expect parts.size == 1 } else { expect parts[1..] == [figures] + statements }
}

fn read_share(text: Str) -> ShareRow {
  [lot, arrived, work, crew, _, kind, cost, bearer, share, _, problem] =
    text.split(',').list() else panic("a row has eleven cells")
  why = if problem == "" { "no recorded problem" } else { problem }
  line = "lot {lot} {arrived} {share} of {cost} {work}, {crew}: {kind} ({why})"
  ShareRow { crew, bearer, cents: number_in(share.replace(".", "")), line }
}

fn statement(bearer: Str, rows: [ShareRow]) -> List<Text> {
  ["Borne by {bearer}: {amount(cents_of(rows))}"] + rows.map(row => row.line)
}

fn cents_of(rows: [ShareRow]) -> Int { rows.sum(row => row.cents) }

// The lines of each paragraph, with single spaces between their words.
fn paragraphs(text: Str) -> List<List<Text>> {
  text.split_text("\n\n").map(part => part.lines().map(line => line.words().list().join(" ")))
}

fn visit_lines(lines: [Text]) -> List<Text> { lines.filter(line => line.contains(" h ")) }
fn number_in(word: Str) -> Int { word.to_int() else panic("expected a number") }
fn total(title: Str, rows: [Row]) -> Text { "{title} {rows.size} {hours_of(rows)}" }

fn hours_of(rows: [Row]) -> Text {
  hundredths = rows.sum(row => row.hours)
  "{hundredths / 100}.{(hundredths % 100).zero_pad(2)}"
}
