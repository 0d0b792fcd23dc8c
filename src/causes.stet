// Which problem pays for a visit, when several could have brought the crew back or held it up.
import ./evidence { Evidence }
import ./findings { Finding }
import ./lots { Lot, ProblemId }
import ./plan { Plan, Work }
import ./returns { covers, needs_return, suspects_for, was_reported }

// Whether the problem at `id` is a bystander to a return to `work`. It's with other work, and has
// had neither `work` nor a layer between them opened, while a problem above it explains the return.
pub spec fn is_bystander(
  plan: Plan,
  lot: Lot,
  window: Duration,
  earlier: [Finding],
  id: Int,
  work: Work,
  now: Moment,
) -> Bool {
  opaque
  problem = lot.problems.get(id) else return false
  problem.work != work
    and not was_opened_for(plan, lot, earlier, id, work)
    and any other in lot.problems {
      other.work != problem.work
        and covers(plan, other.work, problem.work)
        and needs_return(plan, lot, window, other, work, now)
    }
}

spec fn was_opened_for(plan: Plan, lot: Lot, earlier: [Finding], id: Int, cover: Work) -> Bool {
  problem = lot.problems.get(id) else return false
  any finding in earlier {
    layer = finding.visit.work
    finding.verdict is :rework(some(cause))
      and cause == id
      and layer != problem.work
      and (layer == cover or covers(plan, cover, layer))
  }
}

// The one problem that best explains an unplanned return to `work`. A problem with that work itself
// comes first, then one for which the covering has already been opened, and then one whose work
// isn't covered by another's. Among equals it's the latest.
pub fn cause_of_return(
  evidence: Evidence,
  earlier: [Finding],
  work: Work,
  now: Moment,
) -> ProblemId? {
  spec plan = evidence.plan
  spec lot = evidence.lot
  spec window = evidence.window
  claim if result is some(id) {
    was_reported(lot, id, now) and needs_return(plan, lot, window, lot.problems[id], work, now)
  } else {
    not any problem in lot.problems { needs_return(plan, lot, window, problem, work, now) }
  }

  claim if result is some(id) { not is_bystander(plan, lot, window, earlier, id, work, now) }

  suspects = suspects_for(evidence, work, now)
  if suspects.size <= 1 { return suspects.first() }
  if suspects.last_where(id => evidence.lot.problems[id].work == work) is some(own) { return own }
  has_opened = problems_that_opened(evidence, earlier, [work] + evidence.plan.stages[work].buried)
  suspects.last_where(id => has_opened[id]) else latest_uncovered(evidence, suspects)
}

// The latest of these problems whose work isn't covered by another one's.
fn latest_uncovered(evidence: Evidence, suspects: [ProblemId]) -> ProblemId {
  claim suspects.has(result)
  claim every id in suspects {
    not covers(evidence.plan, evidence.lot.problems[id].work, evidence.lot.problems[result].work)
  }

  var is_covered = List.filled(evidence.plan.stages.size, false)
  for done, id in suspects {
    invariant every seen in suspects[..done] {
      every layer, is_marked in is_covered {
        if covers(evidence.plan, evidence.lot.problems[seen].work, layer) { is_marked }
      }
    }

    for layer in evidence.plan.stages[evidence.lot.problems[id].work].buried {
      is_covered[layer] = true
    }
  }

  suspects.last_where(id => not is_covered[evidence.lot.problems[id].work])
    else panic("a plan's layers never go in a circle")
}

spec fn was_redone_for(earlier: [Finding], id: Int, work: Work) -> Bool {
  any finding in earlier {
    finding.visit.work == work and finding.verdict is :rework(some(cause)) and cause == id
  }
}

// A problem holds work up while it explains a return, if it's with that work or has had it redone.
pub spec fn holds_up(
  plan: Plan,
  lot: Lot,
  window: Duration,
  earlier: [Finding],
  id: Int,
  work: Work,
  now: Moment,
) -> Bool {
  problem = lot.problems.get(id) else return false
  needs_return(plan, lot, window, problem, work, now)
    and (problem.work == work or was_redone_for(earlier, id, work))
}

// The problem that has left one of these pieces of work unfinished. If several have, it's the
// first.
pub fn cause_of_wait(
  evidence: Evidence,
  earlier: [Finding],
  unfinished: [Work],
  now: Moment,
) -> ProblemId? {
  spec plan = evidence.plan
  spec lot = evidence.lot
  spec window = evidence.window
  claim if result is some(id) {
    was_reported(lot, id, now)
      and any work in unfinished { holds_up(plan, lot, window, earlier, id, work, now) }
  } else {
    every work in unfinished {
      every id in 0..lot.problems.size { not holds_up(plan, lot, window, earlier, id, work, now) }
    }
  }

  unfinished.filter_map(work => cause_of_holdup(evidence, earlier, work, now)).min()
}

// The latest problem with `work` itself, or else the latest that has had it redone.
fn cause_of_holdup(evidence: Evidence, earlier: [Finding], work: Work, now: Moment) -> ProblemId? {
  spec plan = evidence.plan
  spec lot = evidence.lot
  spec window = evidence.window
  claim if result is some(id) {
    holds_up(plan, lot, window, earlier, id, work, now)
  } else {
    every id in 0..lot.problems.size { not holds_up(plan, lot, window, earlier, id, work, now) }
  }

  suspects = suspects_for(evidence, work, now)
  if suspects.last_where(id => evidence.lot.problems[id].work == work) is some(own) { return own }
  has_opened = problems_that_opened(evidence, earlier, [work])
  suspects.last_where(id => has_opened[id])
}

// For each problem, whether it has already caused rework on one of these layers, other than its
// own.
fn problems_that_opened(evidence: Evidence, earlier: [Finding], layers: [Work]) -> List<Bool> {
  claim result.size == evidence.lot.problems.size
  claim every id, is_marked in result {
    is_marked == any layer in layers {
      layer != evidence.lot.problems[id].work and was_redone_for(earlier, id, layer)
    }
  }

  var has_opened = List.filled(evidence.lot.problems.size, false)
  for finding in earlier {
    :rework(some(id)) = finding.verdict else continue
    layer = finding.visit.work
    if layer != evidence.lot.problems[id].work and layers.has(layer) { has_opened[id] = true }
  }

  has_opened
}
