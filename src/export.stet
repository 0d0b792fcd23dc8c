// One row for each visit, or for each share of a cost, for a spreadsheet.
import csv
import printf
import ./charges { Charge }
import ./houses { House, Origin }
import ./plan { Plan }
import ./sheet { SiteTime }
import ./wording

pub fn visits_csv(plan: Plan, built: [House]) -> Text {
  var out = csv.Writer.for_people(',', [:words], line_ending: :lf)
  out.write_row([
    "lot", "arrived", "work", "crew", "crew_hours", "kind", "reason", "problem_number", "problem",
  ])
  for house in built {
    for finding in house.visits {
      visit = finding.visit
      (number, title) = problem_cells(plan, house.origin_of(finding))
      cells: List<Text> = [
        house.lot.name,
        "{SiteTime { moment: visit.arrived }}",
        plan.name(visit.work),
        visit.crew,
        wording.hours(visit.labor),
        finding.verdict.kind().title,
        wording.reason(plan, house.lot, finding),
        number,
        title,
      ]
      out.write_row(cells.map(cell => printf.replace_control_chars(cell)))
    }
  }

  out.take_text()
}

pub fn shares_csv(plan: Plan, priced: [Charge]) -> Text {
  var out = csv.Writer.for_people(',', [:words], line_ending: :lf)
  out.write_row([
    "lot", "arrived", "work", "crew", "crew_hours", "kind", "cost", "borne_by", "share",
    "problem_number", "problem",
  ])
  for charge in priced {
    visit = charge.finding.visit
    (number, title) = problem_cells(plan, charge.origin)
    for share in charge.shares {
      cells: List<Text> = [
        charge.lot,
        "{SiteTime { moment: visit.arrived }}",
        plan.name(visit.work),
        visit.crew,
        wording.hours(visit.labor),
        charge.finding.verdict.kind().title,
        "{charge.cost}",
        if share.bearer is :crew(name) { name } else { "" },
        "{share.amount}",
        number,
        title,
      ]
      out.write_row(cells.map(cell => printf.replace_control_chars(cell)))
    }
  }

  out.take_text()
}

// The original problem's number in the report and its title, or two blanks.
fn problem_cells(plan: Plan, traced_to: Origin?) -> (Text, Text) {
  origin = traced_to else return ("", "")
  ("{origin.chain + 1}", wording.problem_title(plan, origin.problem))
}
