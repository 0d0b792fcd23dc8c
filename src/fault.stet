// Whose work started a problem, and how they share a cost.
import unicode
import ./lots { Labor, Problem, Visit }
import ./plan { Work }
import ./rates { Money }

// A crew's time on the work at fault.
pub data Stake { crew: Text, labor: Labor }

pub type Bearer = builder | crew(name: Text)
pub data Share { bearer: Bearer, amount: Money }

fn work_at_fault(problem: Problem) -> Work? {
  match problem.kind {
    :failed_inspection => problem.work
    :damage(caused_by) => caused_by
  }
}

// Whether a visit did the work at fault, before the problem.
pub spec fn is_at_fault(visit: Visit, problem: Problem) -> Bool {
  visit.worked and visit.arrived < problem.at and match problem.kind {
    :failed_inspection => problem.work == visit.work
    :damage(caused_by) => caused_by == visit.work
  }
}

pub spec fn did_work_at_fault(visits: [Visit], problem: Problem, crew: Str) -> Bool {
  any visit in visits { visit.crew == crew and is_at_fault(visit, problem) }
}

pub spec fn labor_at_fault(visits: [Visit], problem: Problem) -> Int {
  visits.sum(visit => if is_at_fault(visit, problem) { visit.labor } else { 0 })
}

pub spec fn crews_labor_at_fault(visits: [Visit], problem: Problem, crew: Str) -> Int {
  visits.sum(visit => if is_at_fault(visit, problem) and visit.crew == crew {
    visit.labor
  } else {
    0
  })
}

// The stakes have all the crews and hours at fault, and each has its own crew's hours.
pub spec fn are_stakes_in(visits: [Visit], problem: Problem, stakes: [Stake]) -> Bool {
  stakes.sum(stake => stake.labor) == labor_at_fault(visits, problem)
    and (every stake in stakes {
      stake.labor == crews_labor_at_fault(visits, problem, stake.crew)
        and did_work_at_fault(visits, problem, stake.crew)
    })
    and every visit in visits {
      if is_at_fault(visit, problem) {
        any stake in stakes { stake.crew == visit.crew }
      }
    }
}

// The crews that did the work at fault before the problem, in order of name.
pub fn stakes_in(visits: [Visit], problem: Problem) -> List<Stake> {
  claim are_stakes_in(visits, problem, result)

  work = work_at_fault(problem) else return []
  var labor_by_crew = Map<Text, Labor>()
  for done, visit in visits {
    invariant labor_by_crew.values().sum() == labor_at_fault(visits[..done], problem)
    invariant every crew: Text {
      (labor_by_crew.get(crew) else 0) == crews_labor_at_fault(visits[..done], problem, crew)
    }

    invariant every crew, _ in labor_by_crew {
      any seen in visits { seen.crew == crew and is_at_fault(seen, problem) }
    }

    invariant every seen in visits[..done] {
      if is_at_fault(seen, problem) { labor_by_crew.has(seen.crew) }
    }

    if visit.worked and visit.work == work and visit.arrived < problem.at {
      labor_by_crew.get_or_insert(visit.crew, 0) += visit.labor
    }
  }

  stakes = labor_by_crew.map((crew, labor) => Stake { crew, labor })
  prove stakes.sum(stake => stake.labor) == labor_by_crew.values().sum()
  prove every crew, _ in labor_by_crew {
    any stake in stakes { stake.crew == crew }
  }

  stakes.sorted_by(stake => unicode.name_key(stake.crew))
}

// Who bears a cost, and the crew that was named for it, if that name had to be set aside.
pub data Assignment { shares: List<Share>, set_aside: Text? = none }

// A named crew bears the whole cost, even if its stake has no hours. But no name can put a cost on
// a crew that has no stake, since it hadn't done the work at fault.
pub fn assign(cost: Money, stakes: [Stake], named: Text?) -> Assignment {
  require cost >= 0

  if named is some(crew) and stakes.any(stake => stake.crew == crew) {
    Assignment {
      shares: if cost == 0 { [] } else { [Share { bearer: :crew(crew), amount: cost }] },
    }
  } else {
    Assignment { shares: share_out(cost, stakes), set_aside: named }
  }
}

// Whether `amount` is less than a cent from `part` out of `whole` of the cost.
pub spec fn is_in_proportion(amount: Money, cost: Money, part: Int, whole: Int) -> Bool {
  (amount.units - 1) * whole < cost.units * part < (amount.units + 1) * whole
}

// Spare cents go to the largest remainders, and among equals to the earliest stakes. With no hours
// to go by, the builder bears it all.
pub fn share_out(cost: Money, stakes: [Stake]) -> List<Share> {
  require cost >= 0
  spec whole = stakes.sum(stake => stake.labor)
  claim result.sum(share => share.amount.units) == cost.units
  claim every share in result { share.amount > 0 }
  claim every share in result {
    match share.bearer {
      :builder => whole == 0
      :crew(name) => any stake in stakes {
        stake.crew == name and is_in_proportion(share.amount, cost, stake.labor, whole)
      }
    }
  }

  shares: List<Share> = match cost.split_by_weights(stakes.map(stake => stake.labor)) {
    some(amounts) => List.filled_by(stakes.size, at => Share {
      bearer: :crew(stakes[at].crew),
      amount: amounts[at],
    })
    none => [Share { bearer: :builder, amount: cost }]
  }

  shares.filter(share => share.amount != 0)
}
