// The top of the report: totals over all the lots.
import ./findings { Finding, Kind, Verdict, labor_of }
import ./houses { House }
import ./plan { Plan }
import ./wording { hours }

type Tally { problems: Int = 0, visits: Int = 0, labor: Int = 0, idle_days: Int = 0 }

fn Tally.add(edit self, finding: Finding) {
  @visits += 1
  @labor += finding.visit.labor
}

pub fn summary(plan: Plan, built: [House]) -> Text {
  visits = built.sum(house => house.visits.size)
  var text = "{visits.with_noun("visit", "visits")} to {built.size.with_noun("lot", "lots")}\n\n"
  text += kinds_table(built)

  rows = problem_rows(plan, built) + untraced_rows(built)
  if rows.is_empty() { return text + "\nNo problems, wasted trips or rework.\n" }
  headings: List<Text> = ["Cause", "Visits", "Crew hours", "Idle days", "Times"]
  text
    + "\nWhat started the wasted trips and rework\n\n"
    + wording.indented_table(2, [headings] + rows, [:left, :right, :right, :right, :right])
}

fn kinds_table(built: [House]) -> Text {
  var tallies = Map.of(Kind.all, kind => (kind, Tally {}))
  for house in built {
    for finding in house.visits { tallies[finding.verdict.kind()].add(finding) }
  }

  var rows: List<List<Text>> = [["Kind", "Visits", "Crew hours"]]
  for kind, tally in tallies {
    rows.push([kind.title, "{tally.visits}", hours(tally.labor)])
  }

  wording.indented_table(2, rows, [:left, :right, :right])
}

// The same original problem on several lots has one row. The costliest comes first.
fn problem_rows(plan: Plan, built: [House]) -> List<List<Text>> {
  var tallies = Map<Text, Tally>()
  for house in built {
    for setback in house.setbacks {
      title = wording.problem_title(plan, house.lot.problems[setback.chain.origin])
      edit tally = tallies.get_or_insert(title, Tally {})
      tally.problems += 1
      tally.idle_days += setback.idle_days
      for finding in setback.chain.visits { tally.add(finding) }
    }
  }

  costliest_first(tallies).map(((title, tally)) => {
    [title, "{tally.visits}", hours(tally.labor), "{tally.idle_days}", "{tally.problems}"]
  })
}

fn untraced_rows(built: [House]) -> List<List<Text>> {
  var tallies = Map<Text, Tally>()
  for house in built {
    for finding in house.untraced() {
      tallies.get_or_insert(untraced_title(finding.verdict), Tally {}).add(finding)
    }
  }

  costliest_first(tallies).map(((title, tally)) => [title, "{tally.visits}", hours(tally.labor)])
}

fn untraced_title(verdict: Verdict) -> Text {
  what = if verdict is :wasted_trip(:premature(_), _) {
    "premature trip"
  } else {
    verdict.kind().title
  }

  "no recorded problem: {what}"
}

fn costliest_first(tallies: Map<Text, Tally>) -> List<(Text, Tally)> {
  tallies
    .map((title, tally) => (title, tally))
    .sorted_by(((title, tally)) => (-tally.labor, title[..]))
}
