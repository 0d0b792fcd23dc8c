// Sorts a lot's visits into first work, continuation, wasted trips and rework.
import ./findings { Finding, Verdict }
import ./lots { Lot, Visit }
import ./plan { Plan }
import ./progress { was_finished }

// The number of working visits that this visit's work has had before it.
spec fn visits_before(earlier: [Finding], visit: Visit) -> Int {
  earlier.count(finding => finding.visit.worked and finding.visit.work == visit.work)
}

// A working visit that the plan allows for is first work or a planned return, and so never rework.
// No other visit is called either of those.
spec fn respects_the_plan(plan: Plan, earlier: [Finding], visit: Visit, verdict: Verdict) -> Bool {
  made = visits_before(earlier, visit)
  (verdict is :first_work) == (visit.worked and made == 0)
    and (verdict is :planned_return)
      == (visit.worked and 0 < made < plan.stages[visit.work].planned_visits)
    and (verdict is :wasted_trip(_)) == (not visit.worked)
}

// A trip is premature exactly when no work was done, and required work was unfinished on arrival.
spec fn is_fair_on_timing(
  plan: Plan,
  lot: Lot,
  earlier: [Finding],
  visit: Visit,
  verdict: Verdict,
) -> Bool {
  was_early = any needed in plan.stages[visit.work].required {
    not was_finished(lot, earlier, needed, visit.arrived)
  }

  (verdict is :wasted_trip(:premature(_))) == (was_early and not visit.worked)
}

pub fn judge_visits(plan: Plan, lot: Lot) -> List<Finding> {
  // Every visit gets one verdict.
  claim result.map(finding => finding.visit) == lot.visits
  claim every at, finding in result {
    respects_the_plan(plan, result[..at], finding.visit, finding.verdict)
  }

  claim every at, finding in result {
    is_fair_on_timing(plan, lot, result[..at], finding.visit, finding.verdict)
  }

  var judged = List<Finding>()
  for visit in lot.visits {
    verdict = judge_visit(plan, lot, judged, visit)
    judged.push(Finding { visit, verdict })
  }

  judged
}

fn judge_visit(plan: Plan, lot: Lot, earlier: [Finding], visit: Visit) -> Verdict {
  claim respects_the_plan(plan, earlier, visit, result)
  claim is_fair_on_timing(plan, lot, earlier, visit, result)

  made = earlier.count(finding => finding.visit.worked and finding.visit.work == visit.work)
  is_planned = made < plan.stages[visit.work].planned_visits
  if not visit.worked {
    return judge_wasted_trip(plan, lot, earlier, visit, is_planned)
  }

  if made == 0 { return :first_work }
  if is_planned { return :planned_return }
  if progress.is_finished(lot, earlier, visit.work, visit.arrived) { :rework } else { :overrun }
}

fn judge_wasted_trip(
  plan: Plan,
  lot: Lot,
  earlier: [Finding],
  visit: Visit,
  is_planned: Bool,
) -> Verdict {
  waiting_for = progress.waiting_for(plan, lot, earlier, visit.work, visit.arrived)
  if not waiting_for.is_empty() { return :wasted_trip(:premature(waiting_for)) }
  was_needed = is_planned or not progress.is_finished(lot, earlier, visit.work, visit.arrived)
  :wasted_trip(if was_needed { :other } else { :already_finished })
}
