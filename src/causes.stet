// Which problem brought a crew back.
import ./findings { Finding }
import ./lots { Lot, Problem, ProblemId, SignOff, Visit }
import ./mending { Outcome, is_outcome_of, mended_at, outcome_of, settles, was_worked_on }
import ./plan { Plan, Work }
import ./workdays { are_day_starts, begins_a_day, find_day_starts }

// All that's needed to judge one lot.
pub type Evidence {
  pub readonly plan: read Plan,
  pub readonly lot: read Lot,
  pub readonly window: Duration,  // How long after it's mended a problem can explain a visit.
  pub readonly outcomes: List<Outcome>,  // For each problem, when it was mended and settled.
  pub readonly day_starts: List<Size>,  // For each visit, the one that began its day of work.
}
  claim @outcomes.size == @lot.problems.size
  claim every id, problem in @lot.problems { is_outcome_of(@lot, problem, @outcomes[id]) }
  claim @day_starts.size == @lot.visits.size and are_day_starts(@plan, @lot, @day_starts)

pub fn Evidence.new(plan: Plan, lot: Lot, window: Duration) -> Evidence {
  outcomes = lot.problems.map(problem => outcome_of(lot, problem))
  Evidence { plan, lot, window, outcomes, day_starts: find_day_starts(plan, lot) }
}

pub fn Evidence.begins_day(self, at: Size) -> Bool {
  claim result == begins_a_day(@plan, @lot, at)

  @lot.visits[at].worked and @day_starts[at] == at
}

pub spec fn was_reported(lot: Lot, id: ProblemId, now: Moment) -> Bool {
  id < lot.problems.size and lot.problems[id].at <= now
}

// When a problem explains a return to `work`. From its report until it's mended, it explains the
// faulty work and all that covers it. For the window after that, it explains the faulty work until
// that's settled, and each layer that was in the way of a repair until that's signed off.
pub spec fn needs_return(
  plan: Plan,
  lot: Lot,
  window: Duration,
  problem: Problem,
  work: Work,
  now: Moment,
) -> Bool {
  opaque
  is_cover = covers(plan, work, problem.work)
  if now < problem.at or not (work == problem.work or is_cover) { return false }
  mended = mended_at(lot, problem) else return true
  if now < mended { return true }
  now - mended <= window
    and if work == problem.work {
      not any sign_off in lot.sign_offs { settles(sign_off, problem) and sign_off.at <= now }
    } else {
      was_worked_on(lot, problem, mended)
        and (any visit in lot.visits {
          visit.worked and visit.work == work and visit.arrived < mended
        })
        and not (any sign_off in lot.sign_offs {
          sign_off.work == work and mended <= sign_off.at <= now
        })
    }
}

// A notice that comes before any work on a failure's repair makes no difference to what that
// failure explains. `noticed` is `lot` with that notice added.
pub proof fn early_notice_is_ignored(lot: Lot, noticed: Lot, failure: Problem, notice: SignOff) {
  require failure.kind is :failed_inspection, notice.kind is :notice
  require noticed.visits == lot.visits
  require every sign_off in lot.sign_offs { noticed.sign_offs.has(sign_off) }
  require every sign_off in noticed.sign_offs { sign_off == notice or lot.sign_offs.has(sign_off) }
  require every visit in lot.visits {
    if visit.worked and visit.work == failure.work {
      visit.left <= failure.at or (notice.at <= visit.arrived and notice.at < visit.left)
    }
  }

  claim every plan: Plan, window: Duration, work: Work, now: Moment {
    needs_return(plan, noticed, window, failure, work, now)
      == needs_return(plan, lot, window, failure, work, now)
  }
}

pub spec fn is_explained(plan: Plan, lot: Lot, window: Duration, visit: Visit) -> Bool {
  any problem in lot.problems {
    needs_return(plan, lot, window, problem, visit.work, visit.arrived)
  }
}

// Whether any problem could have brought the crew back for this visit.
pub fn Evidence.explains(self, visit: Visit) -> Bool {
  claim result == is_explained(@plan, @lot, @window, visit)

  for id in 0..@lot.problems.size {
    if @calls_back(id, visit.work, visit.arrived) { return true }
  }

  false
}

spec fn covers(plan: Plan, upper: Work, lower: Work) -> Bool {
  plan.stages.get(upper) is some(stage) and stage.buried.has(lower)
}

// Whether the problem at `id` is a bystander to a return to `work`. It's with other work, and has
// had neither `work` nor a layer between them opened, while a problem above it explains the return.
pub spec fn is_bystander(
  plan: Plan,
  lot: Lot,
  window: Duration,
  earlier: [Finding],
  id: Int,
  work: Work,
  now: Moment,
) -> Bool {
  opaque
  problem = lot.problems.get(id) else return false
  problem.work != work
    and not was_opened_for(plan, lot, earlier, id, work)
    and any other in lot.problems {
      other.work != problem.work
        and covers(plan, other.work, problem.work)
        and needs_return(plan, lot, window, other, work, now)
    }
}

spec fn was_opened_for(plan: Plan, lot: Lot, earlier: [Finding], id: Int, cover: Work) -> Bool {
  problem = lot.problems.get(id) else return false
  any finding in earlier {
    layer = finding.visit.work
    finding.verdict is :rework(some(cause))
      and cause == id
      and layer != problem.work
      and (layer == cover or covers(plan, cover, layer))
  }
}

// The one problem that best explains an unplanned return to `work`. A problem with that work itself
// comes first, then one for which the covering has already been opened, and then one whose work
// isn't covered by another's. Among equals it's the latest.
pub fn Evidence.cause_of_return(self, earlier: [Finding], work: Work, now: Moment) -> ProblemId? {
  claim if result is some(id) {
    was_reported(@lot, id, now) and needs_return(@plan, @lot, @window, @lot.problems[id], work, now)
  } else {
    not any problem in @lot.problems { needs_return(@plan, @lot, @window, problem, work, now) }
  }

  claim if result is some(id) {
    not is_bystander(@plan, @lot, @window, earlier, id, work, now)
  }

  suspects = @suspects(work, now)
  if suspects.size <= 1 { return suspects.first() }
  if suspects.last_where(id => @lot.problems[id].work == work) is some(own) { return own }
  has_opened = @problems_that_opened(earlier, work)
  suspects.last_where(id => has_opened[id]) else @latest_uncovered(suspects)
}

// The latest of these problems whose work isn't covered by another one's.
fn Evidence.latest_uncovered(self, suspects: [ProblemId]) -> ProblemId {
  claim suspects.has(result)
  claim every id in suspects {
    not covers(@plan, @lot.problems[id].work, @lot.problems[result].work)
  }

  var is_covered = List.filled(@plan.stages.size, false)
  for done, id in suspects {
    invariant every seen in suspects[..done] {
      every layer, is_marked in is_covered {
        if covers(@plan, @lot.problems[seen].work, layer) { is_marked }
      }
    }

    for layer in @plan.stages[@lot.problems[id].work].buried { is_covered[layer] = true }
  }

  suspects.last_where(id => not is_covered[@lot.problems[id].work])
    else panic("a plan's layers never go in a circle")
}

spec fn was_redone_for(earlier: [Finding], id: Int, work: Work) -> Bool {
  any finding in earlier {
    finding.visit.work == work and finding.verdict is :rework(some(cause)) and cause == id
  }
}

// A problem holds work up while it explains a return, if it's with that work or has had it redone.
pub spec fn holds_up(
  plan: Plan,
  lot: Lot,
  window: Duration,
  earlier: [Finding],
  id: Int,
  work: Work,
  now: Moment,
) -> Bool {
  problem = lot.problems.get(id) else return false
  needs_return(plan, lot, window, problem, work, now)
    and (problem.work == work or was_redone_for(earlier, id, work))
}

// The problem that has left one of these pieces of work unfinished. If several have, it's the
// first.
pub fn Evidence.cause_of_wait(
  self,
  earlier: [Finding],
  unfinished: [Work],
  now: Moment,
) -> ProblemId? {
  claim if result is some(id) {
    was_reported(@lot, id, now)
      and any work in unfinished { holds_up(@plan, @lot, @window, earlier, id, work, now) }
  } else {
    every work in unfinished {
      every id in 0..@lot.problems.size {
        not holds_up(@plan, @lot, @window, earlier, id, work, now)
      }
    }
  }

  unfinished.filter_map(work => @cause_of_holdup(earlier, work, now)).min()
}

// The latest problem with `work` itself, or else the latest that has had it redone.
fn Evidence.cause_of_holdup(self, earlier: [Finding], work: Work, now: Moment) -> ProblemId? {
  claim if result is some(id) {
    holds_up(@plan, @lot, @window, earlier, id, work, now)
  } else {
    every id in 0..@lot.problems.size { not holds_up(@plan, @lot, @window, earlier, id, work, now) }
  }

  var has_redone = List.filled(@lot.problems.size, false)
  for done, finding in earlier {
    invariant every id, is_marked in has_redone {
      is_marked == was_redone_for(earlier[..done], id, work)
    }

    if finding.visit.work == work and finding.verdict is :rework(some(id)) { has_redone[id] = true }
  }

  suspects = @suspects(work, now)
  suspects.last_where(id => @lot.problems[id].work == work)
    else suspects.last_where(id => has_redone[id])
}

fn Evidence.suspects(self, work: Work, now: Moment) -> List<ProblemId> {
  List.filled_by(@lot.problems.size, id => ProblemId(id)).filter(id => @calls_back(id, work, now))
}

// Whether a problem may still need a crew to come back to `work`.
fn Evidence.calls_back(self, id: ProblemId, work: Work, now: Moment) -> Bool {
  claim id < @lot.problems.size
    and result == needs_return(@plan, @lot, @window, @lot.problems[id], work, now)

  problem = @lot.problems[id]
  if problem.at > now or not @plan.is_disturbed_by(work, problem.work) { return false }
  outcome = @outcomes[id]
  mended = outcome.mended else return true
  if now < mended { return true }
  if now - mended > @window { return false }
  if work == problem.work {
    not outcome.is_settled_by(now)
  } else {
    outcome.was_repaired and @awaits_patch(work, mended, now)
  }
}

// Whether `cover` was in the way when a problem was mended, and hasn't been signed off since.
fn Evidence.awaits_patch(self, cover: Work, mended: Moment, now: Moment) -> Bool {
  was_in_the_way =
    @lot.visits.any(visit => visit.worked and visit.work == cover and visit.arrived < mended)
  is_restored =
    @lot.sign_offs.any(sign_off => sign_off.work == cover and mended <= sign_off.at <= now)
  was_in_the_way and not is_restored
}

// For each problem, whether it has already caused rework on `cover`, or on a layer between the two.
fn Evidence.problems_that_opened(self, earlier: [Finding], cover: Work) -> List<Bool> {
  claim every id, is_marked in result {
    is_marked == was_opened_for(@plan, @lot, earlier, id, cover)
  }

  var has_opened = List.filled(@lot.problems.size, false)
  for finding in earlier {
    :rework(some(id)) = finding.verdict else continue
    layer = finding.visit.work
    if layer != @lot.problems[id].work and @plan.is_disturbed_by(cover, layer) {
      has_opened[id] = true
    }
  }

  has_opened
}
