// Whether a problem explains a crew's return. src/causes.stet chooses among those that do.
import ./evidence { Evidence }
import ./lots { Lot, Problem, ProblemId, SignOff, Visit }
import ./mending { mended_at, settles, was_worked_on }
import ./plan { Plan, Work }

pub spec fn was_reported(lot: Lot, id: ProblemId, now: Moment) -> Bool {
  id < lot.problems.size and lot.problems[id].at <= now
}

pub spec fn covers(plan: Plan, upper: Work, lower: Work) -> Bool {
  plan.stages.get(upper) is some(stage) and stage.buried.has(lower)
}

// When a problem explains a return to `work`. From its report until it's mended, it explains the
// faulty work and all that covers it. For the window after that, it explains the faulty work until
// that's settled, and each layer that was in the way of a repair until that's signed off.
pub spec fn needs_return(
  plan: Plan,
  lot: Lot,
  window: Duration,
  problem: Problem,
  work: Work,
  now: Moment,
) -> Bool {
  opaque
  is_cover = covers(plan, work, problem.work)
  if now < problem.at or not (work == problem.work or is_cover) { return false }
  mended = mended_at(lot, problem) else return true
  if now < mended { return true }
  now - mended <= window
    and if work == problem.work {
      not any sign_off in lot.sign_offs { settles(sign_off, problem) and sign_off.at <= now }
    } else {
      was_worked_on(lot, problem, mended)
        and (any visit in lot.visits {
          visit.worked and visit.work == work and visit.arrived < mended
        })
        and not (any sign_off in lot.sign_offs {
          sign_off.work == work and mended <= sign_off.at <= now
        })
    }
}

// This is the code for `needs_return`.
fn calls_back(evidence: Evidence, id: ProblemId, work: Work, now: Moment) -> Bool {
  spec plan = evidence.plan
  spec lot = evidence.lot
  spec window = evidence.window
  claim id < lot.problems.size
    and result == needs_return(plan, lot, window, lot.problems[id], work, now)

  problem = evidence.lot.problems[id]
  if problem.at > now or not evidence.plan.is_disturbed_by(work, problem.work) { return false }
  outcome = evidence.outcomes[id]
  mended = outcome.mended else return true
  if now < mended { return true }
  if now - mended > evidence.window { return false }
  if work == problem.work {
    not outcome.is_settled_by(now)
  } else {
    outcome.was_repaired and awaits_patch(evidence, work, mended, now)
  }
}

// Whether `cover` was in the way when a problem was mended, and hasn't been signed off since.
fn awaits_patch(evidence: Evidence, cover: Work, mended: Moment, now: Moment) -> Bool {
  was_in_the_way = evidence.lot.visits.any(
    visit => visit.worked and visit.work == cover and visit.arrived < mended
  )
  is_restored =
    evidence.lot.sign_offs.any(sign_off => sign_off.work == cover and mended <= sign_off.at <= now)
  was_in_the_way and not is_restored
}

// The problems that explain a return to `work`, earliest first.
pub fn suspects_for(evidence: Evidence, work: Work, now: Moment) -> List<ProblemId> {
  List
    .filled_by(evidence.lot.problems.size, id => ProblemId(id))
    .filter(id => calls_back(evidence, id, work, now))
}

pub spec fn is_explained(plan: Plan, lot: Lot, window: Duration, visit: Visit) -> Bool {
  any problem in lot.problems {
    needs_return(plan, lot, window, problem, visit.work, visit.arrived)
  }
}

// Whether any problem could have brought the crew back for this visit.
pub fn any_explains(evidence: Evidence, visit: Visit) -> Bool {
  claim result == is_explained(evidence.plan, evidence.lot, evidence.window, visit)

  for id in 0..evidence.lot.problems.size {
    if calls_back(evidence, id, visit.work, visit.arrived) { return true }
  }

  false
}

// A notice that comes before any work on a failure's repair makes no difference to what that
// failure explains. `noticed` is `lot` with that notice added.
pub proof fn early_notice_is_ignored(lot: Lot, noticed: Lot, failure: Problem, notice: SignOff) {
  require failure.kind is :failed_inspection, notice.kind is :notice
  require noticed.visits == lot.visits
  require every sign_off in lot.sign_offs { noticed.sign_offs.has(sign_off) }
  require every sign_off in noticed.sign_offs { sign_off == notice or lot.sign_offs.has(sign_off) }
  require every visit in lot.visits {
    if visit.worked and visit.work == failure.work {
      visit.left <= failure.at or (notice.at <= visit.arrived and notice.at < visit.left)
    }
  }

  claim every plan: Plan, window: Duration, work: Work, now: Moment {
    needs_return(plan, noticed, window, failure, work, now)
      == needs_return(plan, lot, window, failure, work, now)
  }
}
