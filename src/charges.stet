// Prices a house's wasted trips and rework, and says who bears each.
import time
import ./fault { Share, Stake }
import ./findings { Finding }
import ./houses { House, Origin }
import ./rates { Money, Rates }

// Both dates are included, and an end that's none is open.
pub data Period { from: time.Date? = none, to: time.Date? = none }

fn Period.has(self, moment: Moment) -> Bool {
  date = time.date(moment)
  (@from else date) <= date <= (@to else date)
}

// A priced visit.
pub data Charge { lot: Text, finding: Finding, origin: Origin?, cost: Money, shares: List<Share> }

pub fn price(house: House, pay: Rates, period: Period) -> List<Charge> {
  stakes_by_chain = house.setbacks.map(
    setback => fault.stakes_in(house.lot, house.lot.problems[setback.chain.origin])
  )
  house.visits
    .filter(
      finding => finding.verdict is :wasted_trip(_, _) | :rework(_)
        and period.has(finding.visit.arrived)
    )
    .map(finding => price_visit(house, pay, stakes_by_chain, finding))
}

fn price_visit(
  house: House,
  pay: Rates,
  stakes_by_chain: [List<Stake>],
  finding: Finding,
) -> Charge {
  cost = pay.cost_of(finding.visit)
  origin = house.origin_of(finding)
  shares = match origin {
    some(Origin { chain, .. }) => fault.share_out(cost, stakes_by_chain[chain])
    none => fault.share_out(cost, [])
  }

  Charge { lot: house.lot.name, finding, origin, cost, shares }
}
