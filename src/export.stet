// One row for each visit, or for each share of a cost, for a spreadsheet.
import csv
import printf
import ./charges { Charge }
import ./findings { Finding }
import ./houses { House, Origin }
import ./plan { Plan }
import ./wording

pub fn visits_csv(plan: Plan, built: [House]) -> Text {
  var out = start_csv(["reason"])
  for house in built {
    for finding in house.visits {
      reason = wording.reason(plan, house.lot, finding)
      add_row(edit out, plan, house.lot.name, finding, [reason], house.origin_of(finding))
    }
  }

  out.take_text()
}

pub fn shares_csv(plan: Plan, priced: [Charge]) -> Text {
  var out = start_csv(["cost", "borne_by", "share"])
  for charge in priced {
    for share in charge.shares {
      bearer = if share.bearer is :crew(name) { name } else { "" }
      own: List<Text> = ["{charge.cost}", bearer, "{share.amount}"]
      add_row(edit out, plan, charge.lot, charge.finding, own, charge.origin)
    }
  }

  out.take_text()
}

// Both files begin with the visit and end with its original problem. Their own columns go between.
fn start_csv(own_headings: [Text]) -> csv.Writer {
  var out = csv.Writer.for_people(',', [:words], line_ending: :lf)
  visit_headings: List<Text> = ["lot", "arrived", "work", "crew", "crew_hours", "kind"]
  out.write_row(visit_headings + own_headings + ["problem_number", "problem"])
  out
}

fn add_row(
  edit out: csv.Writer,
  plan: Plan,
  lot: Str,
  finding: Finding,
  take own_cells: List<Text>,
  origin: Origin?,
) {
  visit = finding.visit
  var cells: List<Text> = [
    lot,
    wording.date_and_time(visit.arrived),
    plan.name(visit.work),
    visit.crew,
    wording.hours(visit.labor),
    finding.verdict.kind().title,
  ]
  cells.append(own_cells)
  cells.append(problem_cells(plan, origin))
  out.write_row(cells.map(cell => printf.replace_control_chars(cell)))
}

// The original problem's number in the report and its title, or two blanks.
fn problem_cells(plan: Plan, traced_to: Origin?) -> List<Text> {
  origin = traced_to else return ["", ""]
  ["{origin.chain + 1}", wording.problem_title(plan, origin.problem)]
}
