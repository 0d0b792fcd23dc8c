// Prices a house's wasted trips and rework, and says who bears each.
part lemmas/charges

import time
import ./fault { Assignment, Share, Stake, crews_labor_at_fault, did_work_at_fault, labor_at_fault }
import ./findings { Finding }
import ./houses { House, Origin }
import ./lots { Lot }
import ./rates { Money, Rates }

// Both dates are included, and an end that's none is open.
pub data Period { from: time.Date? = none, to: time.Date? = none }

fn Period.has(self, moment: Moment) -> Bool {
  date = time.date(moment)
  (@from else date) <= date <= (@to else date)
}

// A priced visit.
pub data Charge {
  lot: Text,
  finding: Finding,
  origin: Origin?,
  cost: Money,
  shares: List<Share>,
  set_aside: Text?,  // The crew that the original problem names, if it can't be charged.
}

spec fn is_to_be_priced(finding: Finding, period: Period) -> Bool {
  date = time.date(finding.visit.arrived)
  finding.verdict is :wasted_trip(_, _) | :rework(_)
    and not (period.from is some(first) and date < first)
    and not (period.to is some(last) and last < date)
}

spec fn adds_up(charge: Charge) -> Bool {
  charge.shares.sum(share => share.amount.units) == charge.cost.units
    and every share in charge.shares { share.amount > 0 }
}

// A crew bears only what its own work started: all of it if it's named, and if no such crew is,
// in proportion to its hours. The builder bears nothing for which there are hours to go by.
spec fn is_deserved(lot: Lot, charge: Charge, share: Share) -> Bool {
  origin = charge.origin else return share.bearer is :builder
  if lot.crew_named_for(origin.problem) is some(named)
      and did_work_at_fault(lot.visits, origin.problem, named) {
    return share.bearer == :crew(named) and share.amount == charge.cost
  }

  whole = labor_at_fault(lot.visits, origin.problem)
  :crew(name) = share.bearer else return whole == 0
  part = crews_labor_at_fault(lot.visits, origin.problem, name)
  fault.is_in_proportion(share.amount, charge.cost, part, whole)
    and did_work_at_fault(lot.visits, origin.problem, name)
}

spec fn is_fair(house: House, charge: Charge) -> Bool {
  charge.lot == house.lot.name
    and houses.is_origin_of(house, charge.finding, charge.origin)
    and adds_up(charge)
    and every share in charge.shares { is_deserved(house.lot, charge, share) }
}

pub fn price(house: House, pay: Rates, period: Period) -> List<Charge> {
  spec due = house.visits.filter(finding => is_to_be_priced(finding, period))
  claim succeeds == every finding in due {
    pay.cents_for(finding.visit) is some(cents) and cents <= Int.max_value()
  }

  claim if succeeds { result.map(charge => charge.finding) == due }
  claim if succeeds {
    every charge in result {
      pay.cents_for(charge.finding.visit) == charge.cost.units and is_fair(house, charge)
    }
  }

  // The period makes no difference to a visit's charge.
  claim if succeeds {
    every charge in result {
      charge == charge_for(house, stakes_of(house), charge.finding, charge.cost)
    }
  }

  stakes_by_chain = stakes_of(house)
  house.visits
    .filter(
      finding => finding.verdict is :wasted_trip(_, _) | :rework(_)
        and period.has(finding.visit.arrived)
    )
    .map(finding => charge_for(house, stakes_by_chain, finding, pay.cost_of(finding.visit)))
}

spec fn are_stakes_of(house: House, stakes_by_chain: [List<Stake>]) -> Bool {
  stakes_by_chain.size == house.setbacks.size and every at, setback in house.setbacks {
    house.lot.problems.get(setback.chain.origin) is some(problem)
      and fault.are_stakes_in(house.lot.visits, problem, stakes_by_chain[at])
  }
}

fn stakes_of(house: House) -> List<List<Stake>> {
  claim are_stakes_of(house, result)

  house.setbacks.map(
    setback => fault.stakes_in(house.lot.visits, house.lot.problems[setback.chain.origin])
  )
}

fn charge_for(
  house: House,
  stakes_by_chain: [List<Stake>],
  finding: Finding,
  cost: Money,
) -> Charge {
  proved require are_stakes_of(house, stakes_by_chain)
  claim result.finding == finding and result.cost == cost and is_fair(house, result)

  origin = house.origin_of(finding)
  Assignment { shares, set_aside } = match origin {
    some(Origin { chain, problem }) =>
      fault.assign(cost, stakes_by_chain[chain], house.lot.crew_named_for(problem))
    none => Assignment { shares: fault.share_out(cost, []) }
  }

  Charge { lot: house.lot.name, finding, origin, cost, shares, set_aside }
}
