// Rebuilds one house's construction from its records.
import ./causes { Evidence, first_settled }
import ./chains { Chain, is_in }
import ./findings { Finding }
import ./idle { Span, day_of, days_owed }
import ./judge
import ./lots { Lot, Problem }
import ./plan { Plan }

// A chain and what it cost. It's open while any of its problems has yet to be settled.
pub data Setback { chain: Chain, span: Span, idle_days: Int, is_open: Bool }

pub data House { lot: Lot, visits: List<Finding>, setbacks: List<Setback> }

// The wasted trips and rework that no recorded problem explains.
pub fn House.untraced(self) -> List<Finding> {
  @visits.filter(finding => finding.verdict is :rework(none) | :wasted_trip(_, none))
}

// The last that was heard of a problem: the sign-off that settled it, or else its report.
spec fn last_heard(lot: Lot, problem: Problem) -> Moment {
  first_settled(lot, problem) else problem.at
}

// Whether `span` runs from the day of a chain's original problem to that of its last record.
spec fn is_span_of(lot: Lot, chain: Chain, span: Span) -> Bool {
  origin = lot.problems.get(chain.origin) else return false
  none_is_later = (every id, problem in lot.problems {
    if is_in(chain, id) { day_of(last_heard(lot, problem)) <= span.last }
  }) and every finding in chain.visits { day_of(finding.visit.left) <= span.last }

  one_is_last = (any id, problem in lot.problems {
    is_in(chain, id) and day_of(last_heard(lot, problem)) == span.last
  }) or any finding in chain.visits { day_of(finding.visit.left) == span.last }

  span.first == day_of(origin.at) and none_is_later and one_is_last
}

pub fn rebuild(plan: Plan, lot: Lot, window: Duration) -> House {
  // A chain's idle days are all the empty weekdays inside its own span that no earlier chain has.
  claim every setback in result.setbacks { is_span_of(lot, setback.chain, setback.span) }
  claim every at, setback in result.setbacks {
    setback.idle_days == days_owed(lot.visits, result.setbacks.map(each => each.span), at)
  }

  evidence = Evidence(plan, lot, window)
  visits = judge.judge_visits(evidence)
  traced = chains.trace_chains(evidence, visits)
  spans = traced.map(chain => span_of(evidence, chain))
  idle_days = idle.idle_days(lot.visits, spans)
  setbacks = List.filled_by(traced.size, at => Setback {
    chain: traced[at],
    span: spans[at],
    idle_days: idle_days.count(day => day.charged_to == at),
    is_open: traced[at].problems().any(id => evidence.settled_at(id) is none),
  })

  prove setbacks.map(each => each.span) == spans
  House { lot, visits, setbacks }
}

// A chain runs from its original problem to its last visit, problem or sign-off.
fn span_of(evidence: Evidence, chain: Chain) -> Span {
  claim is_span_of(evidence.lot, chain, result)

  lot = evidence.lot
  problems = chain.problems()
  first = day_of(lot.problems[chain.origin].at)
  var last = first
  for done, id in problems {
    invariant every seen in problems[..done] {
      seen < lot.problems.size and day_of(last_heard(lot, lot.problems[seen])) <= last
    }

    invariant if done == 0 {
      last == first
    } else {
      any seen in problems[..done] { day_of(last_heard(lot, lot.problems[seen])) == last }
    }

    last = max(last, day_of(evidence.settled_at(id) else lot.problems[id].at))
  }

  spec last_problem = last
  for done, finding in chain.visits {
    invariant last >= last_problem
    invariant every seen in chain.visits[..done] { day_of(seen.visit.left) <= last }
    invariant last == last_problem or any seen in chain.visits { day_of(seen.visit.left) == last }

    last = max(last, day_of(finding.visit.left))
  }

  Span { first, last }
}
