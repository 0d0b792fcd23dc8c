// One lot's part of the report.
import ./findings { Finding, Kind, labor_of }
import ./houses { House, Setback }
import ./lots { Problem, SignOff }
import ./plan { Plan }
import ./wording { hours, line }

// A line of a story. Only a visit has hours.
type Entry { at: Moment, hours: Text = "", what: Text }

// Each of the lot's chains, and then the extra visits that belong to none.
pub fn lot_story(plan: Plan, house: House) -> Text {
  counts = Kind.all.map(
    kind => "{kind.title} {house.visits.count(finding => finding.verdict.kind() == kind)}"
  )
  var text = "\n" + line("Lot {house.lot.name}: {counts.join(", ")}")
  for at, setback in house.setbacks { text += "\n" + chain_story(plan, house, at + 1, setback) }

  untraced = house.untraced()
  if not untraced.is_empty() {
    text += "\n  No recorded problem: {cost(untraced)}\n"
    text += in_time_order(untraced.map(finding => visit_entry(plan, house, finding)))
  }

  text
}

// The whole construction: every visit, sign-off and problem.
pub fn timeline(plan: Plan, house: House) -> Text {
  entries = house.lot.sign_offs.map(sign_off => sign_off_entry(plan, sign_off))
    + house.lot.problems.map(problem => problem_entry(plan, problem))
    + house.visits.map(finding => visit_entry(plan, house, finding))
  "\n  Timeline\n" + in_time_order(entries)
}

fn chain_story(plan: Plan, house: House, number: Int, setback: Setback) -> Text {
  chain = setback.chain
  var steps: List<Text> = [wording.problem_title(plan, house.lot.problems[chain.origin])]
  for finding in chain.visits {
    if finding.verdict is :rework(_) { steps.push(plan.name(finding.visit.work)) }
  }

  steps.dedup()
  idle_days = setback.idle_days.with_noun("idle day", "idle days")
  status = if setback.is_open { ", not signed off yet" } else { "" }
  problems = chain.problems().map(id => problem_entry(plan, house.lot.problems[id]))
  line("  Problem {number}: {steps.join(" -> ")}")
    + line("  {cost(chain.visits)}, {idle_days}{status}")
    + in_time_order(problems + chain.visits.map(finding => visit_entry(plan, house, finding)))
}

fn cost(visits: [Finding]) -> Text {
  "{visits.size.with_noun("visit", "visits")}, {hours(labor_of(visits))} crew hours"
}

fn sign_off_entry(plan: Plan, sign_off: SignOff) -> Entry {
  what = match sign_off.kind {
    :notice => "reported complete"
    :passed_inspection => "passed inspection"
  }

  Entry { at: sign_off.at, what: "{plan.name(sign_off.work)} {what}" }
}

fn problem_entry(plan: Plan, problem: Problem) -> Entry {
  note = if problem.note.is_empty() { "" } else { ": {problem.note.words().list().join(" ")}" }
  Entry { at: problem.at, what: wording.problem_title(plan, problem) + note }
}

fn visit_entry(plan: Plan, house: House, finding: Finding) -> Entry {
  visit = finding.visit
  why = wording.reason(plan, house.lot, finding)
  Entry {
    at: visit.arrived,
    hours: "{hours(visit.labor)} h",
    what: "{plan.name(visit.work)}, {visit.crew}: {finding.verdict.kind().title} ({why})",
  }
}

// Entries that have the same time stay in the order given.
fn in_time_order(entries: [Entry]) -> Text {
  var rows = List<List<Text>>()
  for entry in entries.sorted_by(entry => entry.at) {
    rows.push([wording.date_and_time(entry.at), entry.hours, entry.what])
  }

  wording.indented_table(4, rows, [:left, :right])
}
