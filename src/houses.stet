// Rebuilds one house's construction from its records.
import ./chains { Chain, has_cause_in, is_in }
import ./evidence { Evidence }
import ./findings { Finding }
import ./idle { Span, day_of, days_owed, last_day_of, was_on_site }
import ./judge
import ./lots { Lot, Problem }
import ./mending { settled_at, settles }
import ./plan { Plan }
import ./returns { was_reported }
import ./rules

// A chain and what it cost. It's open while any of its problems has yet to be settled.
pub data Setback { chain: Chain, span: Span, idle_days: Int, is_open: Bool }

// Other modules can only get one from `rebuild`, so its claims cover all that the reports are
// given.
pub type House {
  pub readonly lot: Lot,
  pub readonly visits: List<Finding>,
  pub readonly setbacks: List<Setback>,
}

// The wasted trips and rework that no recorded problem explains.
pub fn House.untraced(self) -> List<Finding> {
  @visits.filter(finding => finding.verdict is :rework(none) | :wasted_trip(_, none))
}

// An original problem, and the position of its chain among the house's setbacks.
pub data Origin { chain: Size, problem: Problem }

pub spec fn is_origin_of(house: House, finding: Finding, traced_to: Origin?) -> Bool {
  origin = traced_to else return not finding.is_traced()
  setback = house.setbacks.get(origin.chain) else return false
  has_cause_in(setback.chain, finding)
    and house.lot.problems.get(setback.chain.origin) == origin.problem
}

// This is none for a visit that's in no chain.
pub fn House.origin_of(self, finding: Finding) -> Origin? {
  claim is_origin_of(self, finding, result)

  cause = try finding.verdict.cause()
  chain = @setbacks.find_where(setback => setback.chain.problems().has(cause))
    else panic("every problem is in a chain")
  Origin { chain, problem: @lot.problems[@setbacks[chain].chain.origin] }
}

// The last that was heard of a problem: the sign-off that settled it, or else its report.
spec fn last_heard(lot: Lot, problem: Problem) -> Moment {
  settled_at(lot, problem) else problem.at
}

// Whether `span` runs from the day of a chain's original problem to that of its last record.
spec fn is_span_of(lot: Lot, chain: Chain, span: Span) -> Bool {
  origin = lot.problems.get(chain.origin) else return false
  none_is_later = (every id, problem in lot.problems {
    if is_in(chain, id) { day_of(last_heard(lot, problem)) <= span.last }
  })
    and every finding in chain.visits {
      every day: Int { day <= span.last or not was_on_site(finding.visit, day) }
    }

  one_is_last = (any id, problem in lot.problems {
    is_in(chain, id) and day_of(last_heard(lot, problem)) == span.last
  }) or any finding in chain.visits { was_on_site(finding.visit, span.last) }

  span.first == day_of(origin.at) and none_is_later and one_is_last
}

pub fn rebuild(plan: Plan, lot: Lot, window: Duration) -> House {
  // Naming a crew at fault has no bearing on a verdict or a chain.
  claim Lot.crew_named_for never called

  claim result.lot == lot
  claim rules.all_hold(plan, lot, window, result.visits)

  // Each problem is in one chain, along with just the visits that it caused.
  claim chains.share_out_problems(result.setbacks.map(setback => setback.chain), lot.problems.size)
  claim every setback in result.setbacks {
    chains.is_well_linked(lot, result.visits, setback.chain)
      and setback.chain.visits
        == result.visits.filter(finding => has_cause_in(setback.chain, finding))
  }

  claim every setback in result.setbacks { chains.keeps_known_faults(lot, setback.chain) }

  // No visit is charged to two original problems, and no hours are lost or made up.
  claim every at, setback in result.setbacks {
    every other in result.setbacks[..at] {
      every finding in setback.chain.visits { not other.chain.visits.has(finding) }
    }
  }

  claim result.setbacks.sum(setback => setback.chain.visits.sum(finding => finding.visit.labor))
    == result.visits.filter(finding => finding.is_traced()).sum(finding => finding.visit.labor)

  // The original problem pays for no planned work, and for no visit that began before its report.
  claim every setback in result.setbacks {
    every finding in setback.chain.visits {
      finding.verdict is :rework(_) | :wasted_trip(_, _)
        and was_reported(lot, setback.chain.origin, finding.visit.arrived)
    }
  }

  // A chain is open exactly when one of its problems has no sign-off that settles it.
  claim every setback in result.setbacks {
    setback.is_open == any id, problem in lot.problems {
      is_in(setback.chain, id) and not any sign_off in lot.sign_offs { settles(sign_off, problem) }
    }
  }

  // A chain's idle days are all the empty weekdays inside its own span that no earlier chain has.
  claim every setback in result.setbacks { is_span_of(lot, setback.chain, setback.span) }
  claim every at, setback in result.setbacks {
    setback.idle_days == days_owed(lot.visits, result.setbacks.map(each => each.span), at)
  }

  evidence = Evidence(plan, lot, window)
  visits = judge.judge_visits(evidence)
  traced = chains.trace_chains(evidence, visits)

  // A chain's original problem is its earliest. The proof is much slower without this.
  prove every chain in traced {
    every finding in chain.visits { was_reported(lot, chain.origin, finding.visit.arrived) }
  }

  // No two chains have the same visit. The proof needs a long search without this.
  prove every at, chain in traced {
    every other in traced[..at] {
      every finding in chain.visits { not other.visits.has(finding) }
    }
  }

  spans = traced.map(chain => span_of(evidence, chain))
  idle_days = idle.idle_days(lot.visits, spans)
  setbacks = List.filled_by(traced.size, at => Setback {
    chain: traced[at],
    span: spans[at],
    idle_days: idle_days[at],
    is_open: traced[at].problems().any(id => evidence.outcomes[id].settled is none),
  })

  House { lot, visits, setbacks }
}

// A chain runs from its original problem to its last visit, problem or sign-off.
fn span_of(evidence: Evidence, chain: Chain) -> Span {
  claim is_span_of(evidence.lot, chain, result)

  lot = evidence.lot
  problems = chain.problems()
  first = day_of(lot.problems[chain.origin].at)
  var last = first
  for done, id in problems {
    invariant every seen in problems[..done] {
      seen < lot.problems.size and day_of(last_heard(lot, lot.problems[seen])) <= last
    }

    invariant if done == 0 {
      last == first
    } else {
      any seen in problems[..done] { day_of(last_heard(lot, lot.problems[seen])) == last }
    }

    last = max(last, day_of(evidence.outcomes[id].settled else lot.problems[id].at))
  }

  spec last_problem = last
  for done, finding in chain.visits {
    invariant last >= last_problem
    invariant every seen in chain.visits[..done] { last_day_of(seen.visit) <= last }
    invariant last == last_problem or any seen in chain.visits { last_day_of(seen.visit) == last }

    last = max(last, last_day_of(finding.visit))
  }

  Span { first, last }
}
