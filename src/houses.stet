// Rebuilds one house's construction from its records.
import ./causes { Evidence }
import ./chains { Chain }
import ./findings { Finding }
import ./idle { Span }
import ./judge
import ./lots { Lot }
import ./plan { Plan }

// A chain and what it cost. It's open while any of its problems has yet to be settled.
pub data Setback { chain: Chain, idle_days: Int, is_open: Bool }

pub data House { lot: Lot, visits: List<Finding>, setbacks: List<Setback> }

// The wasted trips and rework that no recorded problem explains.
pub fn House.untraced(self) -> List<Finding> {
  @visits.filter(finding => finding.verdict is :rework(none) | :wasted_trip(_, none))
}

pub fn rebuild(plan: Plan, lot: Lot, window: Duration) -> House {
  evidence = Evidence(plan, lot, window)
  visits = judge.judge_visits(evidence)
  traced = chains.trace_chains(evidence, visits)
  idle_days = idle.idle_days(lot.visits, traced.map(chain => span_of(evidence, chain)))
  setbacks = List.filled_by(traced.size, at => Setback {
    chain: traced[at],
    idle_days: idle_days.count(day => day.charged_to == at),
    is_open: traced[at].problems().any(id => evidence.settled_at(id) is none),
  })

  House { lot, visits, setbacks }
}

// A chain runs from its original problem to its last visit, problem or sign-off.
fn span_of(evidence: Evidence, chain: Chain) -> Span {
  start = evidence.lot.problems[chain.origin].at
  var end = start
  for id in chain.problems() {
    end = max(end, evidence.settled_at(id) else evidence.lot.problems[id].at)
  }

  for finding in chain.visits { end = max(end, finding.visit.left) }
  Span { first: idle.day_of(start), last: idle.day_of(end) }
}
