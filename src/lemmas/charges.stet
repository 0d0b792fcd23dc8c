// Rules that compare two pricings: of a period and its parts, and with and without a name. Only the
// prover uses these, and nothing calls them.
part of charges

proof fn narrowing_keeps_visits(visits: [Finding], whole: Period, part: Period) {
  require every finding in visits {
    whole.has(finding.visit.arrived) or not part.has(finding.visit.arrived)
  }

  claim visits
      .filter(finding => is_to_be_priced(finding, whole))
      .filter(finding => part.has(finding.visit.arrived))
    == visits.filter(finding => is_to_be_priced(finding, part))

  if visits.size > 0 {
    narrowing_keeps_visits(visits[..visits.size - 1], whole, part)
  }
}

// A part of a period has just the whole period's charges from its own dates, unchanged and in
// order.
fn narrowing_changes_nothing(house: House, pay: Rates, whole: Period, part: Period) -> Bool {
  require house.visits.all(
    finding => whole.has(finding.visit.arrived) or not part.has(finding.visit.arrived)
  )
  claim if succeeds { result }

  all = price(house, pay, whole)
  kept = all.filter(charge => part.has(charge.finding.visit.arrived))
  narrowed = price(house, pay, part)
  prove kept.map(charge => charge.finding)
    == all.map(charge => charge.finding).filter(finding => part.has(finding.visit.arrived))
  proof narrowing_keeps_visits(house.visits, whole, part)

  narrowed == kept
}

// So splitting a period after `last` loses and repeats none, as each visit is in just one part.
// A lemma that nothing calls has to be public, or a release wouldn't prove it.
pub proof fn splitting_shares_out_visits(
  whole: Period,
  last: time.Date,
  next: time.Date,
  arrived: Moment,
) {
  require last.plus_days(1) == next
  require (whole.from else last) <= last and next <= (whole.to else next)
  claim Int(Period { ..whole, to: last }.has(arrived))
      + Int(Period { ..whole, from: next }.has(arrived))
    == Int(whole.has(arrived))
}

// If two houses differ just in the crews that they name, a visit's shares depend on no name but its
// original problem's. `price` claims that each of its charges is made this way, and that the cost
// comes from just the visit and the rates.
fn naming_moves_only_its_chain(one: House, other: House, finding: Finding, cost: Money) -> Bool {
  require one.lot.visits == other.lot.visits and one.lot.problems == other.lot.problems
  require one.setbacks == other.setbacks
  claim result

  before = charge_for(one, stakes_of(one), finding, cost)
  after = charge_for(other, stakes_of(other), finding, cost)
  is_renamed = before.origin is some(Origin { problem, .. })
    and one.lot.crew_named_for(problem) != other.lot.crew_named_for(problem)
  is_renamed or before.shares == after.shares
}
