// When a problem is mended, and when it's settled. Damage is both at once, but a failed inspection
// that a notice has mended isn't settled until it passes.
//
// Each spec function `…_at` says what the answer is, and the `when_…` below it is its code.
import ./lots { Lot, Problem, SignOff, Visit }

// What became of a problem, as far as the records go.
pub data Outcome {
  mended: Moment?,
  settled: Moment?,
  was_repaired: Bool,  // Whether a crew had begun the repair by the time that it was mended.
}

pub fn Outcome.is_mended_by(self, now: Moment) -> Bool { @mended is some(at) and at <= now }
pub fn Outcome.is_settled_by(self, now: Moment) -> Bool { @settled is some(at) and at <= now }

pub spec fn is_outcome_of(lot: Lot, problem: Problem, outcome: Outcome) -> Bool {
  outcome.mended == mended_at(lot, problem)
    and outcome.settled == settled_at(lot, problem)
    and outcome.was_repaired == (outcome.mended is some(at) and was_worked_on(lot, problem, at))
}

pub fn outcome_of(lot: Lot, problem: Problem) -> Outcome {
  claim is_outcome_of(lot, problem, result)

  repair = repair_of(lot, problem)
  mended = when_mended(lot, problem, repair)
  Outcome {
    mended,
    settled: when_settled(lot, problem),
    was_repaired: mended is some(at) and repair.had_begun(at),
  }
}

// Whether a crew had worked on a problem's repair by the time of a sign-off.
pub spec fn was_worked_on(lot: Lot, problem: Problem, signed_off: Moment) -> Bool {
  any repair in lot.visits {
    repair.worked
      and repair.work == problem.work
      and (repair.arrived < signed_off or repair.left <= signed_off)
      and problem.at < repair.left
  }
}

// The working visits to the faulty work that outlasted a problem. Only their earliest times matter,
// so the visits are searched once for each problem, and not again for each sign-off.
type Repair { first_arrival: Moment?, first_departure: Moment? }

fn Repair.had_begun(self, signed_off: Moment) -> Bool {
  (@first_arrival is some(arrived) and arrived < signed_off)
    or (@first_departure is some(left) and left <= signed_off)
}

spec fn is_repair_of(lot: Lot, problem: Problem, repair: Repair) -> Bool {
  every signed_off: Moment {
    repair.had_begun(signed_off) == was_worked_on(lot, problem, signed_off)
  }
}

fn repair_of(lot: Lot, problem: Problem) -> Repair {
  claim is_repair_of(lot, problem, result)

  Repair {
    first_arrival: lot.visits.first_where(visit => repairs(visit, problem))?.arrived,
    first_departure: lot.visits
      .filter_map(visit => if repairs(visit, problem) { some(visit.left) } else { none })
      .min(),
  }
}

fn repairs(visit: Visit, problem: Problem) -> Bool {
  visit.worked and visit.work == problem.work and visit.left > problem.at
}

// A later sign-off of its work mends a problem, but a notice only mends a failed inspection once a
// crew has worked on the repair.
pub spec fn mends(lot: Lot, sign_off: SignOff, problem: Problem) -> Bool {
  sign_off.work == problem.work
    and sign_off.at > problem.at
    and if problem.kind is :failed_inspection and sign_off.kind is :notice {
      was_worked_on(lot, problem, sign_off.at)
    }
}

pub spec fn mended_at(lot: Lot, problem: Problem) -> Moment? {
  lot.sign_offs
    .filter(sign_off => mends(lot, sign_off, problem))
    .min_by(sign_off => sign_off.at)?.at
}

fn when_mended(lot: Lot, problem: Problem, repair: Repair) -> Moment? {
  proved require is_repair_of(lot, problem, repair)
  claim result == mended_at(lot, problem)

  lot.sign_offs.first_where(sign_off => {
    if sign_off.work != problem.work or sign_off.at <= problem.at { return false }
    if problem.kind is :damage(_) or sign_off.kind is :passed_inspection { return true }
    repair.had_begun(sign_off.at)
  })?.at
}

// Any later sign-off of its work settles damage, but only a pass settles a failed inspection.
pub spec fn settles(sign_off: SignOff, problem: Problem) -> Bool {
  sign_off.work == problem.work
    and sign_off.at > problem.at
    and (problem.kind is :damage(_) or sign_off.kind is :passed_inspection)
}

pub spec fn settled_at(lot: Lot, problem: Problem) -> Moment? {
  lot.sign_offs.filter(sign_off => settles(sign_off, problem)).min_by(sign_off => sign_off.at)?.at
}

fn when_settled(lot: Lot, problem: Problem) -> Moment? {
  claim result == settled_at(lot, problem)

  lot.sign_offs.first_where(
    sign_off => sign_off.at > problem.at and match problem.kind {
      :damage(_) => sign_off.work == problem.work
      :failed_inspection => sign_off.is_pass_of(problem.work)
    }
  )?.at
}
