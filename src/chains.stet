// Follows problems back to the one that started them, and charges each visit to that.
import ./causes { Evidence }
import ./findings { Finding }
import ./lots { ProblemId }
import ./plan { Work }

// An original problem, with the problems and the visits that it led to.
pub data Chain { origin: ProblemId, follow_ons: List<ProblemId> = [], visits: List<Finding> = [] }

pub fn Chain.problems(self) -> List<ProblemId> { [@origin] + @follow_ons }

// The chains are in the order that they began.
pub fn trace_chains(evidence: Evidence, judged: [Finding]) -> List<Chain> {
  // A visit with a cause is charged once, over all the chains, and any other visit isn't charged.
  claim every visit: Finding {
    result.sum(chain => chain.visits.count(other => other == visit))
      == judged.count(other => other == visit and other.is_traced())
  }

  // The problems' hours add up to those visits' hours, and no more.
  claim result.sum(chain => chain.visits.sum(finding => finding.visit.labor))
    == judged.filter(finding => finding.is_traced()).sum(finding => finding.visit.labor)

  var (traced, chain_of) = link_problems(evidence, judged)
  for finding in judged {
    if finding.verdict.cause() is some(cause) { traced[chain_of[cause]].visits.push(finding) }
  }

  traced
}

// Returns the chains, with no visits yet, and the position of each problem's chain.
fn link_problems(evidence: Evidence, judged: [Finding]) -> (List<Chain>, List<Size>) {
  claim every chain in result.0 { chain.visits.is_empty() }

  var linked = List<Chain>(), chain_of = List<Size>()
  for id in 0..evidence.lot.problems.size {
    if parent_of(evidence, judged, id) is some(parent) {
      linked[chain_of[parent]].follow_ons.push(id)
      chain_of.push(chain_of[parent])
    } else {
      chain_of.push(linked.size)
      linked.push(Chain { origin: id })
    }
  }

  (linked, chain_of)
}

// The earlier problem that led to this one.
fn parent_of(evidence: Evidence, judged: [Finding], id: ProblemId) -> ProblemId? {
  problem = evidence.lot.problems[id]
  match problem.kind {
    :failed_inspection => parent_of_failure(evidence, judged, id)
    :damage(culprit) =>
      (try recent_visit(evidence, judged, try culprit, problem.at)).verdict.cause()
  }
}

// A failure follows from the last one if the work hasn't passed since. If it has, it follows from
// any rework that disturbed it afterward. Work that fails its first inspection is a new problem.
fn parent_of_failure(evidence: Evidence, judged: [Finding], id: ProblemId) -> ProblemId? {
  problem = evidence.lot.problems[id]
  previous = evidence.lot.problems[..id].find_last_where(
    other => other.work == problem.work and other.kind is :failed_inspection
  )
  if previous is some(failure) and not evidence.is_settled(failure, problem.at) { return failure }

  pass = try evidence.lot.sign_offs.last_where(
    sign_off => sign_off.is_pass_of(problem.work) and sign_off.at <= problem.at
  )
  latest = try recent_visit(evidence, judged, problem.work, problem.at)
  if latest.visit.arrived >= pass.at { latest.verdict.cause() } else { none }
}

// The last working visit for `work` that began before `now`, unless it's older than the window.
fn recent_visit(evidence: Evidence, judged: [Finding], work: Work, now: Moment) -> Finding? {
  latest = try judged.last_where(
    finding => finding.visit.worked and finding.visit.work == work and finding.visit.arrived < now
  )
  if now - latest.visit.left <= evidence.window { latest } else { none }
}
