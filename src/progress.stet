// Which work was finished at a given time.
import ./findings { Finding }
import ./lots { Lot }
import ./plan { Plan, Work }

// Work is finished if it has been signed off, and since then has had no problem and no rework.
// When a sign-off and a problem have the same time, the problem is taken to be the later.
pub spec fn was_finished(lot: Lot, earlier: [Finding], work: Work, now: Moment) -> Bool {
  any sign_off in lot.sign_offs {
    sign_off.work == work
      and sign_off.at <= now
      and not (any problem in lot.problems {
        problem.work == work and sign_off.at <= problem.at <= now
      })
      and not (any finding in earlier {
        finding.visit.work == work
          and finding.verdict is :rework(_)
          and sign_off.at <= finding.visit.arrived < now
          and sign_off.at < finding.visit.left
      })
  }
}

pub fn is_finished(lot: Lot, earlier: [Finding], work: Work, now: Moment) -> Bool {
  claim result == was_finished(lot, earlier, work, now)

  sign_offs = lot.sign_offs.filter(sign_off => sign_off.work == work and sign_off.at <= now)
  latest = sign_offs.max_by(sign_off => sign_off.at) else return false
  not lot.problems.any(problem => problem.work == work and latest.at <= problem.at <= now)
    and not earlier.any(
      finding => finding.is_rework_of(work)
        and finding.visit.comes_after(latest.at)
        and finding.visit.arrived < now
    )
}

// The work that's required before `work`, and isn't finished.
pub fn waiting_for(
  plan: Plan,
  lot: Lot,
  earlier: [Finding],
  work: Work,
  now: Moment,
) -> List<Work> {
  claim result
    == plan.stages[work].required.filter(needed => not was_finished(lot, earlier, needed, now))

  plan.stages[work].required.filter(needed => not is_finished(lot, earlier, needed, now))
}
