// The report that --charges prints: the totals, and then who bears what.
import unicode
import ./charges { Charge }
import ./fault { Bearer }
import ./ledger { Ledger }
import ./plan { Plan }
import ./rates { Money }
import ./wording

type Statement { total: Money = 0, rows: List<List<Text>> = [] }

pub fn report(plan: Plan, priced: [Charge]) -> Text {
  totals = Ledger(priced)
  "Wasted trips and rework cost {totals.total}, of which the builder bears {totals.builders_part}\n"
    + accounts_table(totals)
    + statements(plan, priced)
}

// No share is 0.00, so every account has a figure that isn't.
fn accounts_table(totals: Ledger) -> Text {
  if totals.accounts.is_empty() { return "" }

  var rows: List<List<Text>> = [["Crew", "Owed", "Charged", "Net", "Absorbed"]]
  for crew in totals.accounts.keys().sorted_by(name => unicode.name_key(name)) {
    account = totals.accounts[crew]
    rows.push([
      crew,
      "{account.owed}",
      "{account.charged}",
      "{account.net()}",
      "{account.absorbed}",
    ])
  }

  "\n" + wording.indented_table(2, rows, [:left, :right, :right, :right, :right])
}

fn statements(plan: Plan, priced: [Charge]) -> Text {
  var by_bearer = Map<Bearer, Statement>()
  for charge in priced {
    for share in charge.shares {
      edit statement = by_bearer.get_or_insert(share.bearer, Statement {})
      statement.total += share.amount
      statement.rows.push(share_row(plan, charge, share.amount))
    }
  }

  bearers =
    by_bearer.keys().sorted_by(bearer => (bearer is :builder, unicode.name_key(title(bearer))))
  var text = ""
  for bearer in bearers {
    statement = by_bearer[bearer]
    text += "\n" + wording.line("Borne by {title(bearer)}: {statement.total}")
    text += wording.indented_table(2, statement.rows, [:left, :left, :right, :left, :right])
  }

  text
}

fn title(bearer: Bearer) -> Text {
  if bearer is :crew(name) { name } else { "the builder" }
}

fn share_row(plan: Plan, charge: Charge, amount: Money) -> List<Text> {
  visit = charge.finding.visit
  why = charge.origin.map(origin => wording.problem_title(plan, origin.problem))
    else "no recorded problem"
  [
    "lot {charge.lot}",
    wording.date_and_time(visit.arrived),
    "{amount}",
    "of",
    "{charge.cost}",
    "{plan.name(visit.work)}, {visit.crew}: {charge.finding.verdict.kind().title} ({why})",
  ]
}

// A line for each problem whose name was set aside, unless its chain has no shares.
pub fn names_set_aside(plan: Plan, priced: [Charge]) -> List<Text> {
  var lines = Set<Text>()
  for charge in priced {
    (some(origin), some(crew)) = (charge.origin, charge.set_aside) else continue
    if charge.shares.is_empty() { continue }

    (when, what) =
      (wording.date_and_time(origin.problem.at), wording.problem_title(plan, origin.problem))
    why = if origin.problem.kind is :damage(none) {
      "caused_by is blank"
    } else {
      "it hadn't done the work at fault on that lot"
    }

    lines.add("lot {charge.lot}, {when}, {what}: \"{crew}\" is named but not charged, since {why}")
  }

  lines.keys()
}
