// Follows problems back to the one that started them, and charges each visit to that.
import ./evidence { Evidence }
import ./findings { Finding }
import ./lots { Lot, Problem, ProblemId }
import ./mending { mends, settles }
import ./plan { Work }
import ./returns { was_reported }

// An original problem, with the problems and the visits that it led to.
pub data Chain { origin: ProblemId, follow_ons: List<ProblemId> = [], visits: List<Finding> = [] }

pub fn Chain.problems(self) -> List<ProblemId> {
  claim result.first() == @origin and every id in result { is_in(self, id) }
  claim every id: ProblemId {
    if is_in(self, id) { result.has(id) }
  }

  [@origin] + @follow_ons
}

pub spec fn is_in(chain: Chain, id: Int) -> Bool {
  chain.origin == id or any other in chain.follow_ons { other == id }
}

// Each of the first `count` problems is in just one chain, and there are no others. A chain's
// original problem is its earliest, and the chains are in the order that they began.
pub spec fn share_out_problems(traced: [Chain], count: Int) -> Bool {
  (every id in 0..count {
    any chain in traced { is_in(chain, id) }
  })
    and (every chain in traced {
      chain.origin < count and every id in chain.follow_ons { chain.origin < id < count }
    })
    and every later, chain in traced {
      every before in 0..later {
        traced[before].origin < chain.origin
          and every id in 0..count { not (is_in(traced[before], id) and is_in(chain, id)) }
      }
    }
}

pub spec fn has_cause_in(chain: Chain, finding: Finding) -> Bool {
  finding.verdict is :rework(some(cause)) | :wasted_trip(_, some(cause)) and is_in(chain, cause)
}

// Whether `failure` repeats a failed inspection that hadn't passed.
spec fn repeats(lot: Lot, earlier: Problem, failure: Problem) -> Bool {
  earlier.work == failure.work
    and earlier.kind is :failed_inspection
    and failure.kind is :failed_inspection
    and not any pass in lot.sign_offs { settles(pass, earlier) and pass.at <= failure.at }
}

// Whether `earlier` was reported on the same work before `problem`, and wasn't yet mended.
spec fn was_unmended(lot: Lot, earlier: Problem, problem: Problem) -> Bool {
  earlier.work == problem.work
    and earlier.at < problem.at
    and not (any sign_off in lot.sign_offs {
      mends(lot, sign_off, earlier) and sign_off.at <= problem.at
    })
}

// Whether `problem` is another report of a fault that wasn't yet mended. A failure can follow
// damage in this way, and damage with no cause can follow any problem.
spec fn follows_unmended(lot: Lot, earlier: Problem, problem: Problem) -> Bool {
  was_unmended(lot, earlier, problem) and match problem.kind {
    :failed_inspection => earlier.kind is :damage(_)
    :damage(culprit) => culprit is none
  }
}

// Whether the records give a reason to blame `problem` on the one at `parent`. It may repeat a
// failed inspection, or follow an unmended problem. Or the parent brought a crew back
// beforehand, for the work that then failed or did the damage.
spec fn could_lead_to(lot: Lot, judged: [Finding], parent: Int, problem: Problem) -> Bool {
  opaque
  earlier = lot.problems.get(parent) else return false
  repeats(lot, earlier, problem)
    or follows_unmended(lot, earlier, problem)
    or any finding in judged {
      finding.visit.worked
        and finding.visit.arrived < problem.at
        and finding.verdict.cause() is some(cause)
        and cause == parent
        and match problem.kind {
          :failed_inspection => finding.visit.work == problem.work
          :damage(culprit) => culprit == finding.visit.work
        }
    }
}

// No problem joins a chain unless another of its problems could have led to it.
pub spec fn is_well_linked(lot: Lot, judged: [Finding], chain: Chain) -> Bool {
  every id in chain.follow_ons {
    id < lot.problems.size and any parent in 0..id {
      is_in(chain, parent) and could_lead_to(lot, judged, parent, lot.problems[id])
    }
  }
}

// Whether the problem at `id` repeats a failure, or follows an unmended problem.
spec fn is_known_fault(lot: Lot, id: Size) -> Bool {
  problem = lot.problems.get(id) else return false
  (any before in 0..id { repeats(lot, lot.problems[before], problem) })
    or any earlier in lot.problems { follows_unmended(lot, earlier, problem) }
}

// Whether the problem at `id` has to join the chain of the one at `parent`. That's a failure that
// it repeats, or if there's none, the latest unmended problem that it follows.
spec fn must_join(lot: Lot, parent: Int, id: Size) -> Bool {
  opaque
  earlier = lot.problems.get(parent) else return false
  problem = lot.problems.get(id) else return false
  if any before in 0..id { repeats(lot, lot.problems[before], problem) } {
    return repeats(lot, earlier, problem)
  }

  follows_unmended(lot, earlier, problem) and every later in parent + 1..lot.problems.size {
    not follows_unmended(lot, lot.problems[later], problem)
  }
}

// Work that was already known to be faulty starts no new chain by failing an inspection, or by a
// report with no cause. That's in the chain of the problem that made the fault known.
pub spec fn keeps_known_faults(lot: Lot, chain: Chain) -> Bool {
  not is_known_fault(lot, chain.origin) and every id in chain.follow_ons {
    if is_known_fault(lot, id) {
      any parent in 0..id { is_in(chain, parent) and must_join(lot, parent, id) }
    }
  }
}

spec fn causes_came_first(lot: Lot, judged: [Finding]) -> Bool {
  every finding in judged {
    if finding.verdict.cause() is some(cause) { was_reported(lot, cause, finding.visit.arrived) }
  }
}

pub fn trace_chains(evidence: Evidence, judged: [Finding]) -> List<Chain> {
  proved require causes_came_first(evidence.lot, judged)
  claim share_out_problems(result, evidence.lot.problems.size)
  claim every chain in result { is_well_linked(evidence.lot, judged, chain) }
  claim every chain in result { keeps_known_faults(evidence.lot, chain) }

  // A chain has the visits that its own problems caused, in order, and no others.
  claim every chain in result {
    chain.visits == judged.filter(finding => has_cause_in(chain, finding))
  }

  // A visit with a cause is charged once, over all the chains, and any other visit isn't charged.
  claim every visit: Finding {
    result.sum(chain => chain.visits.count(other => other == visit))
      == judged.count(other => other == visit and other.is_traced())
  }

  // The problems' hours add up to those visits' hours, and no more.
  claim result.sum(chain => chain.visits.sum(finding => finding.visit.labor))
    == judged.filter(finding => finding.is_traced()).sum(finding => finding.visit.labor)

  var (traced, chain_of) = link_problems(evidence, judged)
  spec linked = traced
  for done, finding in judged {
    // Charging leaves each chain's problems alone.
    invariant traced.size == linked.size

    // It only adds the visits that those problems caused.
    invariant every at, chain in traced {
      chain.origin == linked[at].origin
        and chain.follow_ons == linked[at].follow_ons
        and chain.visits == judged[..done].filter(other => has_cause_in(linked[at], other))
    }

    // The proof is found without these two, and without the claims on `charge`, but far more
    // slowly.
    invariant every visit: Finding {
      traced.sum(chain => chain.visits.count(other => other == visit))
        == judged[..done].count(other => other == visit and other.is_traced())
    }

    invariant traced.sum(chain => chain.visits.sum(other => other.visit.labor))
      == judged[..done].filter(other => other.is_traced()).sum(other => other.visit.labor)

    if finding.verdict.cause() is some(cause) { charge(edit traced, chain_of[cause], finding) }
  }

  traced
}

fn charge(edit traced: List<Chain>, at: Size, finding: Finding) {
  claim every visit: Finding {
    traced.sum(chain => chain.visits.count(other => other == visit))
      == (old traced).sum(chain => chain.visits.count(other => other == visit))
        + Int(finding == visit)
  }

  claim traced.sum(chain => chain.visits.sum(other => other.visit.labor))
    == (old traced).sum(chain => chain.visits.sum(other => other.visit.labor)) + finding.visit.labor

  traced[at].visits.push(finding)
}

// Returns the chains, with no visits yet, and the position of each problem's chain.
fn link_problems(evidence: Evidence, judged: [Finding]) -> (List<Chain>, List<Size>) {
  proved require causes_came_first(evidence.lot, judged)
  claim every chain in result.0 { chain.visits.is_empty() }
  claim result.1.size == evidence.lot.problems.size and is_index_of(result.0, result.1)
  claim every chain in result.0 { is_well_linked(evidence.lot, judged, chain) }
  claim every chain in result.0 { keeps_known_faults(evidence.lot, chain) }

  var linked = List<Chain>(), chain_of = List<Size>()
  for id in 0..evidence.lot.problems.size {
    invariant chain_of.size == id and is_index_of(linked, chain_of)

    if parent_of(evidence, judged, id) is some(parent) {
      linked[chain_of[parent]].follow_ons.push(id)
      chain_of.push(chain_of[parent])
    } else {
      chain_of.push(linked.size)
      linked.push(Chain { origin: id })
    }
  }

  (linked, chain_of)
}

// `chain_of` gives the one chain that each problem is in, and all is in order of time.
spec fn is_index_of(linked: [Chain], chain_of: [Size]) -> Bool {
  (every id, at in chain_of { at < linked.size and is_in(linked[at], id) })
    and every at, chain in linked {
      chain_of.get(chain.origin) == at
        and (every id in chain.follow_ons { chain.origin < id and chain_of.get(id) == at })
        and every before in 0..at { linked[before].origin < chain.origin }
    }
}

// The earlier problem that led to this one.
fn parent_of(evidence: Evidence, judged: [Finding], id: ProblemId) -> ProblemId? {
  proved require causes_came_first(evidence.lot, judged)
  claim if result is some(parent) {
    parent < id and could_lead_to(evidence.lot, judged, parent, evidence.lot.problems[id])
  }

  claim if is_known_fault(evidence.lot, id) {
    result is some(parent) and must_join(evidence.lot, parent, id)
  }

  problem = evidence.lot.problems[id]
  match problem.kind {
    :failed_inspection => parent_of_failure(evidence, judged, id)
    :damage(some(culprit)) =>
      (try recent_visit(evidence, judged, culprit, problem.at)).verdict.cause()
    :damage(none) => latest_unmended(evidence, id)
  }
}

// A failure follows from the last one if the work hasn't passed since, or else from the latest
// damage to that work if it isn't mended yet. Otherwise, if the work had passed, it follows from
// any rework that disturbed it afterward.
fn parent_of_failure(evidence: Evidence, judged: [Finding], id: ProblemId) -> ProblemId? {
  problem = evidence.lot.problems[id]
  previous = evidence.lot.problems[..id].find_last_where(
    other => other.work == problem.work and other.kind is :failed_inspection
  )
  if previous is some(failure) and not evidence.outcomes[failure].is_settled_by(problem.at) {
    return failure
  }

  // The pass that settled the last failure also mended every earlier one, so this can only be
  // damage.
  prove every before in 0..id {
    not repeats(evidence.lot, evidence.lot.problems[before], problem)
  }

  if latest_unmended(evidence, id) is some(damage) { return damage }

  pass = try evidence.lot.sign_offs.last_where(
    sign_off => sign_off.is_pass_of(problem.work) and sign_off.at <= problem.at
  )
  latest = try recent_visit(evidence, judged, problem.work, problem.at)
  if latest.visit.arrived >= pass.at { latest.verdict.cause() } else { none }
}

// The latest problem with the same work that was reported before this one, and wasn't yet mended.
fn latest_unmended(evidence: Evidence, id: ProblemId) -> ProblemId? {
  spec lot = evidence.lot
  claim if result is some(latest) {
    latest < id and was_unmended(lot, lot.problems[latest], lot.problems[id])
  }

  claim every later, other in lot.problems {
    if was_unmended(lot, other, lot.problems[id]) { result is some(latest) and later <= latest }
  }

  problem = evidence.lot.problems[id]
  for before in reverse 0..id {
    other = evidence.lot.problems[before]
    is_mended = evidence.outcomes[before].is_mended_by(problem.at)
    if other.work == problem.work and other.at < problem.at and not is_mended { return before }
  }

  none
}

// The last working visit for `work` that began before `now`, unless it's older than the window.
fn recent_visit(evidence: Evidence, judged: [Finding], work: Work, now: Moment) -> Finding? {
  latest = try judged.last_where(
    finding => finding.visit.worked and finding.visit.work == work and finding.visit.arrived < now
  )
  if now - latest.visit.left <= evidence.window { latest } else { none }
}
