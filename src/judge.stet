// Sorts a lot's visits into first work, continuation, wasted trips and rework.
import ./causes { Evidence, is_explained, needs_return, was_reported }
import ./findings { Finding, Verdict }
import ./lots { Lot, Visit }
import ./plan { Plan }
import ./planned { choose_planned, marked }
import ./progress { was_finished }

// Only the first working visit is first work, and only a visit with no work is a wasted trip.
spec fn fits_the_check_ins(earlier: [Finding], visit: Visit, verdict: Verdict) -> Bool {
  made = earlier.count(finding => finding.visit.worked and finding.visit.work == visit.work)
  (verdict is :first_work) == (visit.worked and made == 0)
    and (verdict is :wasted_trip(_, _)) == (not visit.worked)
}

// How many visits for `work` are called planned. These verdicts aren't rework, and have no cause.
spec fn planned_count(findings: [Finding], work: Int) -> Int {
  findings.count(
    finding => finding.visit.work == work and finding.verdict is :first_work | :planned_return
  )
}

// Whether the return at `at` is taken as planned before the one at `other`: one that no problem
// explains comes first, and among equals the earlier.
spec fn has_priority(plan: Plan, lot: Lot, window: Duration, at: Size, other: Size) -> Bool {
  is_repair = is_explained(plan, lot, window, lot.visits[at])
  if is_repair == is_explained(plan, lot, window, lot.visits[other]) {
    at < other
  } else {
    not is_repair
  }
}

// A trip is premature exactly when no work was done, and required work was unfinished on arrival.
// It's waiting for all of that work, and for no other.
spec fn is_fair_on_timing(
  plan: Plan,
  lot: Lot,
  earlier: [Finding],
  visit: Visit,
  verdict: Verdict,
) -> Bool {
  required = plan.stages[visit.work].required
  was_early = any needed in required { not was_finished(lot, earlier, needed, visit.arrived) }
  (verdict is :wasted_trip(:premature(_), _)) == (was_early and not visit.worked)
    and if verdict is :wasted_trip(:premature(waiting_for), _) {
      waiting_for
        == required.filter(needed => not was_finished(lot, earlier, needed, visit.arrived))
    }
}

// A problem is only charged for a visit that began after it was reported, and only for rework that
// it explains, on the faulty work itself or on work that covers it. For a wasted trip, it has to
// explain a return to that trip's work, or to work that the trip was waiting for.
spec fn is_fair_on_blame(
  plan: Plan,
  lot: Lot,
  window: Duration,
  visit: Visit,
  verdict: Verdict,
) -> Bool {
  match verdict {
    :rework(some(id)) => was_reported(lot, id, visit.arrived)
      and (lot.problems[id].work == visit.work
        or plan.stages[visit.work].buried.has(lot.problems[id].work))
      and needs_return(plan, lot, window, lot.problems[id], visit.work, visit.arrived)
    :wasted_trip(waste, some(id)) => was_reported(lot, id, visit.arrived)
      and (needs_return(plan, lot, window, lot.problems[id], visit.work, visit.arrived)
        or (waste is :premature(waiting_for) and any needed in waiting_for {
          needs_return(plan, lot, window, lot.problems[id], needed, visit.arrived)
        }))
    else => true
  }
}

pub fn judge_visits(evidence: Evidence) -> List<Finding> {
  // Every visit gets one verdict.
  claim result.map(finding => finding.visit) == evidence.lot.visits
  claim every at, finding in result {
    fits_the_check_ins(result[..at], finding.visit, finding.verdict)
  }

  // Work has as many planned visits as its plan gives, or all its working visits if it had fewer.
  claim every work, stage in evidence.plan.stages {
    planned_count(result, work) == min(
      stage.planned_visits,
      evidence.lot.visits.count(visit => visit.worked and visit.work == work),
    )
  }

  // No visit is left beyond the plan while one with less right to it is called planned.
  claim every at, planned in result {
    every other, extra in result {
      if planned.verdict is :planned_return
          and extra.verdict is :overrun | :rework(_)
          and planned.visit.work == extra.visit.work {
        has_priority(evidence.plan, evidence.lot, evidence.window, at, other)
      }
    }
  }

  // A visit beyond the plan is charged to a problem exactly when one explains it.
  claim every finding in result {
    if finding.verdict is :overrun | :rework(_) {
      (finding.verdict is :rework(some(_)))
        == is_explained(evidence.plan, evidence.lot, evidence.window, finding.visit)
    }
  }

  // A trip is only for finished work once all of that work's planned visits have been made.
  claim every at, finding in result {
    if finding.verdict is :wasted_trip(:already_finished, _) {
      planned_count(result[..at], finding.visit.work)
        >= evidence.plan.stages[finding.visit.work].planned_visits
    }
  }

  claim every at, finding in result {
    is_fair_on_timing(evidence.plan, evidence.lot, result[..at], finding.visit, finding.verdict)
  }

  claim every finding in result {
    is_fair_on_blame(evidence.plan, evidence.lot, evidence.window, finding.visit, finding.verdict)
  }

  is_planned = choose_planned(evidence)
  var judged = List<Finding>()
  for at, visit in evidence.lot.visits {
    invariant judged.map(finding => finding.visit) == evidence.lot.visits[..at]
    invariant every before, finding in judged {
      (finding.verdict is :first_work | :planned_return) == is_planned[before]
    }

    invariant every work: Int {
      planned_count(judged, work) == marked(evidence.lot.visits, is_planned, work, at)
    }

    verdict = judge_visit(evidence, judged, visit, is_planned[at])
    judged.push(Finding { visit, verdict })
  }

  judged
}

fn judge_visit(evidence: Evidence, earlier: [Finding], visit: Visit, is_planned: Bool) -> Verdict {
  proved require visit.work < evidence.plan.stages.size
  claim fits_the_check_ins(earlier, visit, result)
  claim if is_planned and visit.worked {
    result is :first_work | :planned_return
  } else {
    result is not :planned_return
  }

  claim is_fair_on_timing(evidence.plan, evidence.lot, earlier, visit, result)
  claim is_fair_on_blame(evidence.plan, evidence.lot, evidence.window, visit, result)

  (work, now) = (visit.work, visit.arrived)
  made = earlier.count(finding => finding.visit.worked and finding.visit.work == work)
  if not visit.worked { return judge_wasted_trip(evidence, earlier, visit, made) }

  if made == 0 { return :first_work }
  if is_planned { return :planned_return }
  if evidence.cause_of_return(earlier, work, now) is some(cause) { return :rework(cause) }
  if progress.is_finished(evidence.lot, earlier, work, now) { :rework(none) } else { :overrun }
}

// `made` counts the work's earlier working visits, whether they were planned or not.
fn judge_wasted_trip(evidence: Evidence, earlier: [Finding], visit: Visit, made: Int) -> Verdict {
  (work, now) = (visit.work, visit.arrived)
  planned_visits = evidence.plan.stages[work].planned_visits
  callback = if made < planned_visits { none } else { evidence.cause_of_return(earlier, work, now) }
  waiting_for = progress.waiting_for(evidence.plan, evidence.lot, earlier, work, now)
  if not waiting_for.is_empty() {
    cause = evidence.cause_of_wait(earlier, waiting_for, now) else callback
    return :wasted_trip(:premature(waiting_for), cause)
  }

  has_planned_left = earlier.count(finding => finding.is_planned_for(work)) < planned_visits
  was_needed = has_planned_left
    or callback is not none
    or not progress.is_finished(evidence.lot, earlier, work, now)
  :wasted_trip(if was_needed { :other } else { :already_finished }, callback)
}
