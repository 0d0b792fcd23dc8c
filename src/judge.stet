// Sorts a lot's visits into first work, continuation, wasted trips and rework.
import ./causes { cause_of_return, cause_of_wait }
import ./evidence { Evidence }
import ./findings { Finding, Verdict }
import ./lots { Visit }
import ./plan { Work }
import ./planned { choose_planned, is_return, marked }
import ./progress
import ./rules

pub fn judge_visits(evidence: Evidence) -> List<Finding> {
  spec plan = evidence.plan
  spec lot = evidence.lot
  spec window = evidence.window
  claim rules.all_hold(plan, lot, window, result)

  is_planned = choose_planned(evidence)
  var judged = List<Finding>()
  for at, visit in evidence.lot.visits {
    invariant judged.map(finding => finding.visit) == evidence.lot.visits[..at]
    invariant every before, finding in judged {
      (finding.verdict is :first_work | :planned_return) == is_planned[evidence.day_starts[before]]
    }

    invariant every work: Int {
      rules.days_called_planned(plan, lot, judged, work)
        == marked(evidence.lot.visits, is_planned, work, at)
    }

    invariant every before, finding in judged {
      rules.fits_the_check_ins(judged[..before], finding.visit, finding.verdict)
    }

    invariant every before, finding in judged {
      if finding.verdict is :planned_return | :overrun | :rework(_) {
        is_return(lot.visits, before)
      }
    }

    invariant rules.hold_so_far(plan, lot, window, judged)

    verdict = judge_visit(evidence, judged, visit, is_planned[evidence.day_starts[at]])
    judged.push(Finding { visit, verdict })
  }

  judged
}

fn judge_visit(evidence: Evidence, earlier: [Finding], visit: Visit, is_planned: Bool) -> Verdict {
  proved require visit.work < evidence.plan.stages.size
  claim rules.fits_the_check_ins(earlier, visit, result)
  claim if is_planned and visit.worked {
    result is :first_work | :planned_return
  } else {
    result is not :planned_return
  }

  claim rules.is_fair_on_timing(evidence.plan, evidence.lot, earlier, visit, result)
  claim rules.charges_the_wait(evidence.plan, evidence.lot, evidence.window, earlier, visit, result)
  claim rules.is_fair_on_blame(evidence.plan, evidence.lot, evidence.window, visit, result)

  (work, now) = (visit.work, visit.arrived)
  if not visit.worked { return judge_wasted_trip(evidence, earlier, visit) }

  if not earlier.any(finding => finding.visit.worked and finding.visit.work == work) {
    return :first_work
  }

  if is_planned { return :planned_return }
  if cause_of_return(evidence, earlier, work, now) is some(cause) { return :rework(cause) }
  is_redo = evidence.lot.sign_offs.any(sign_off => sign_off.work == work and sign_off.at <= now)
  if is_redo { :rework(none) } else { :overrun }
}

fn judge_wasted_trip(evidence: Evidence, earlier: [Finding], visit: Visit) -> Verdict {
  (work, now) = (visit.work, visit.arrived)
  planned_days = evidence.plan.stages[work].planned_days
  (made, planned_made) = days_begun(evidence, earlier, work)
  callback = if made < planned_days { none } else { cause_of_return(evidence, earlier, work, now) }
  waiting_for = progress.waiting_for(evidence.plan, evidence.lot, earlier, work, now)
  if not waiting_for.is_empty() {
    cause = cause_of_wait(evidence, earlier, waiting_for, now) else callback
    return :wasted_trip(:premature(waiting_for), cause)
  }

  was_needed = planned_made < planned_days
    or callback is not none
    or not progress.is_finished(evidence.lot, earlier, work, now)
  :wasted_trip(if was_needed { :other } else { :already_finished }, callback)
}

// How many days of `work` the earlier visits began, and how many of those are planned.
fn days_begun(evidence: Evidence, earlier: [Finding], work: Work) -> (Int, Int) {
  claim result.1 == rules.days_called_planned(evidence.plan, evidence.lot, earlier, work)

  var made = 0, planned = 0
  for at, finding in earlier {
    if finding.visit.work == work and evidence.begins_day(at) {
      made += 1
      if finding.is_planned_for(work) { planned += 1 }
    }
  }

  (made, planned)
}
