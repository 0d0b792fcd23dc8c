// The rules that a lot's verdicts have to keep. Only claims use these.
import ./causes { holds_up, is_bystander }
import ./findings { Finding, Verdict }
import ./lots { Lot, Visit }
import ./plan { Plan }
import ./progress { was_finished }
import ./returns { is_explained, needs_return, was_reported }
import ./workdays { begins_a_day, days_worked, share_a_day }

// Every rule on a lot's verdicts. `judge_visits` claims this, and `rebuild` passes it on.
pub spec fn all_hold(plan: Plan, lot: Lot, window: Duration, judged: [Finding]) -> Bool {
  counts_each_visit(lot, judged)
    and fills_the_plan(plan, lot, judged)
    and keeps_days_whole(plan, lot, judged)
    and plans_in_order(plan, lot, window, judged)
    and hold_so_far(plan, lot, window, judged)
}

// The rules that also hold partway, when just the lot's first few visits have been judged.
pub spec fn hold_so_far(plan: Plan, lot: Lot, window: Duration, judged: [Finding]) -> Bool {
  sorts_extra_visits(plan, lot, window, judged)
    and hides_no_redo(lot, judged)
    and spares_bystanders(plan, lot, window, judged)
    and awaits_planned_days(plan, lot, judged)
    and (every at, finding in judged {
      is_fair_on_timing(plan, lot, judged[..at], finding.visit, finding.verdict)
    })
    and (every at, finding in judged {
      charges_the_wait(plan, lot, window, judged[..at], finding.visit, finding.verdict)
    })
    and every finding in judged {
      is_fair_on_blame(plan, lot, window, finding.visit, finding.verdict)
    }
}

// Only the first working visit is first work, and only a visit with no work is a wasted trip.
pub spec fn fits_the_check_ins(earlier: [Finding], visit: Visit, verdict: Verdict) -> Bool {
  made = earlier.count(finding => finding.visit.worked and finding.visit.work == visit.work)
  (verdict is :first_work) == (visit.worked and made == 0)
    and (verdict is :wasted_trip(_, _)) == (not visit.worked)
}

// These verdicts aren't rework, and have no cause.
spec fn is_called_planned(finding: Finding) -> Bool {
  finding.verdict is :first_work | :planned_return
}

// How many days of `work` are called planned, among the lot's visits that are judged so far.
pub spec fn days_called_planned(plan: Plan, lot: Lot, judged: [Finding], work: Int) -> Int {
  range_list(0, judged.size).count(at => {
    begins_a_day(plan, lot, at) and judged[at].visit.work == work and is_called_planned(judged[at])
  })
}

// Whether the return at `at` is taken as planned before the one at `other`: one that no problem
// explains comes first, and among equals the earlier.
spec fn has_priority(plan: Plan, lot: Lot, window: Duration, at: Size, other: Size) -> Bool {
  is_repair = is_explained(plan, lot, window, lot.visits[at])
  if is_repair == is_explained(plan, lot, window, lot.visits[other]) {
    at < other
  } else {
    not is_repair
  }
}

// A trip is premature exactly when no work was done, and required work was unfinished on arrival.
// It's waiting for all of that work, and for no other.
pub spec fn is_fair_on_timing(
  plan: Plan,
  lot: Lot,
  earlier: [Finding],
  visit: Visit,
  verdict: Verdict,
) -> Bool {
  stage = plan.stages.get(visit.work) else return false
  required = stage.required
  was_early = any needed in required { not was_finished(lot, earlier, needed, visit.arrived) }
  (verdict is :wasted_trip(:premature(_), _)) == (was_early and not visit.worked)
    and if verdict is :wasted_trip(:premature(waiting_for), _) {
      waiting_for
        == required.filter(needed => not was_finished(lot, earlier, needed, visit.arrived))
    }
}

// A problem is only charged for a visit that began after it was reported, and only for rework that
// it explains, on the faulty work itself or on work that covers it. For a wasted trip, it has to
// explain a return to that trip's work, or to work that the trip was waiting for.
pub spec fn is_fair_on_blame(
  plan: Plan,
  lot: Lot,
  window: Duration,
  visit: Visit,
  verdict: Verdict,
) -> Bool {
  match verdict {
    :rework(some(id)) => was_reported(lot, id, visit.arrived)
      and (lot.problems[id].work == visit.work
        or plan.stages[visit.work].buried.has(lot.problems[id].work))
      and needs_return(plan, lot, window, lot.problems[id], visit.work, visit.arrived)
    :wasted_trip(waste, some(id)) => was_reported(lot, id, visit.arrived)
      and (needs_return(plan, lot, window, lot.problems[id], visit.work, visit.arrived)
        or (waste is :premature(waiting_for) and any needed in waiting_for {
          needs_return(plan, lot, window, lot.problems[id], needed, visit.arrived)
        }))
    else => true
  }
}

// A problem that opened no covering isn't charged for redoing one that a problem above it explains.
spec fn spares_bystanders(plan: Plan, lot: Lot, window: Duration, judged: [Finding]) -> Bool {
  every at, finding in judged {
    visit = finding.visit
    if finding.verdict is :rework(some(id)) {
      not is_bystander(plan, lot, window, judged[..at], id, visit.work, visit.arrived)
    }
  }
}

// Every visit gets one verdict, which fits its check-in.
spec fn counts_each_visit(lot: Lot, judged: [Finding]) -> Bool {
  judged.map(finding => finding.visit) == lot.visits and every at, finding in judged {
    fits_the_check_ins(judged[..at], finding.visit, finding.verdict)
  }
}

// Work has as many planned days as its plan gives, or all its days of work if it had fewer.
spec fn fills_the_plan(plan: Plan, lot: Lot, judged: [Finding]) -> Bool {
  every work, stage in plan.stages {
    days_called_planned(plan, lot, judged, work)
      == min(stage.planned_days, days_worked(plan, lot, work))
  }
}

// If one visit in a day of work is planned, they all are, however many crews came.
spec fn keeps_days_whole(plan: Plan, lot: Lot, judged: [Finding]) -> Bool {
  every one in judged {
    every other in judged {
      if is_called_planned(one) and share_a_day(plan, lot, one.visit, other.visit) {
        is_called_planned(other)
      }
    }
  }
}

// No day is left beyond the plan while one with less right to it is called planned. Each goes by
// its earliest visit.
spec fn plans_in_order(plan: Plan, lot: Lot, window: Duration, judged: [Finding]) -> Bool {
  judged.size == lot.visits.size and every at, planned in judged {
    every other, extra in judged {
      if planned.verdict is :planned_return
          and extra.verdict is :overrun | :rework(_)
          and planned.visit.work == extra.visit.work
          and begins_a_day(plan, lot, at)
          and begins_a_day(plan, lot, other) {
        has_priority(plan, lot, window, at, other)
      }
    }
  }
}

// A visit beyond the plan is charged to a problem exactly when one explains it. If none does, it's
// rework exactly when its work had ever been signed off.
spec fn sorts_extra_visits(plan: Plan, lot: Lot, window: Duration, judged: [Finding]) -> Bool {
  every finding in judged {
    visit = finding.visit
    has_cause = is_explained(plan, lot, window, visit)
    is_redone = any sign_off in lot.sign_offs {
      sign_off.work == visit.work and sign_off.at <= visit.arrived
    }

    match finding.verdict {
      :rework(some(_)) => has_cause
      :rework(none) => not has_cause and is_redone
      :overrun => not has_cause and not is_redone
      else => true
    }
  }
}

// Once work has been signed off, every later working visit to it is planned or rework.
spec fn hides_no_redo(lot: Lot, judged: [Finding]) -> Bool {
  every sign_off in lot.sign_offs {
    every finding in judged {
      visit = finding.visit
      if visit.worked and visit.work == sign_off.work and visit.arrived >= sign_off.at {
        is_called_planned(finding) or finding.verdict is :rework(_)
      }
    }
  }
}

// A trip is only for finished work if it was, and all of its planned days had begun.
spec fn awaits_planned_days(plan: Plan, lot: Lot, judged: [Finding]) -> Bool {
  every at, finding in judged {
    work = finding.visit.work
    if finding.verdict is :wasted_trip(:already_finished, _) {
      plan.stages.get(work) is some(stage)
        and days_called_planned(plan, lot, judged[..at], work) >= stage.planned_days
        and was_finished(lot, judged[..at], work, finding.visit.arrived)
    }
  }
}

// If any problem held up the work that a premature trip was waiting for, one that did pays for it.
pub spec fn charges_the_wait(
  plan: Plan,
  lot: Lot,
  window: Duration,
  earlier: [Finding],
  visit: Visit,
  verdict: Verdict,
) -> Bool {
  opaque
  :wasted_trip(:premature(waiting_for), cause) = verdict else return true
  was_held_up = any work in waiting_for {
    any id in 0..lot.problems.size {
      holds_up(plan, lot, window, earlier, id, work, visit.arrived)
    }
  }

  not was_held_up
    or (cause is some(id) and any work in waiting_for {
      holds_up(plan, lot, window, earlier, id, work, visit.arrived)
    })
}
