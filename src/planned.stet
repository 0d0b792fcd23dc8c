// Which of a lot's days of work are the planned ones. Each goes by its earliest visit.
import ./evidence { Evidence }
import ./lots { Visit }
import ./returns { any_explains, is_explained }
import ./workdays { begins_a_day, days_worked }

// The order in which days are taken as planned. Each round takes the earliest first.
type Round = first | unexplained | explained

pub spec fn is_return(visits: [Visit], at: Size) -> Bool {
  any before in 0..at {
    visits[before].worked and visits[before].work == visits[at].work
  }
}

spec fn is_day(evidence: Evidence, at: Int) -> Bool {
  begins_a_day(evidence.plan, evidence.lot, at)
}

// The position of a day's round.
spec fn rank(evidence: Evidence, at: Size) -> Int {
  if not is_return(evidence.lot.visits, at) { return 0 }
  if is_explained(evidence.plan, evidence.lot, evidence.window, evidence.lot.visits[at]) {
    2
  } else {
    1
  }
}

// Whether the day at `at` has had its turn by the time that `round` reaches `next`.
spec fn comes_before(evidence: Evidence, at: Size, round: Int, next: Int) -> Bool {
  rank(evidence, at) < round or (rank(evidence, at) == round and at < next)
}

// Each planned day comes before all of its work's days that are left over.
spec fn is_in_order(evidence: Evidence, is_planned: [Bool]) -> Bool {
  every at, visit in evidence.lot.visits {
    every other, extra in evidence.lot.visits {
      if is_planned[at]
          and not is_planned[other]
          and is_day(evidence, other)
          and extra.work == visit.work {
        comes_before(evidence, at, rank(evidence, other), other)
      }
    }
  }
}

// How many of the visits before `end` are marked as planned ones for `work`.
pub spec fn marked(visits: [Visit], is_planned: [Bool], work: Int, end: Int) -> Int {
  if not (0 < end <= min(visits.size, is_planned.size)) { return 0 }
  marked(visits, is_planned, work, end - 1)
    + Int(is_planned[end - 1] and visits[end - 1].work == work)
}

// For each visit, whether it begins one of the days that the plan gives its work.
pub fn choose_planned(evidence: Evidence) -> List<Bool> {
  spec all = evidence.lot.visits
  claim result.size == all.size and is_in_order(evidence, result)
  claim every visit in all { visit.work < evidence.plan.stages.size }
  claim every at in 0..all.size {
    if is_day(evidence, at) { result[at] or is_return(all, at) } else { not result[at] }
  }

  claim every work, stage in evidence.plan.stages {
    marked(all, result, work, all.size)
      == min(stage.planned_days, days_worked(evidence.plan, evidence.lot, work))
  }

  (visits, stages) = (evidence.lot.visits[..], evidence.plan.stages[..])
  var is_planned = List.filled(visits.size, false), taken = List.filled(stages.size, 0)

  for done, round in Round.all {
    invariant every work, count in taken { count == marked(visits, is_planned, work, visits.size) }

    for at, visit in visits {
      invariant has_reached(evidence, is_planned, taken, done, at)

      has_room = taken[visit.work] < stages[visit.work].planned_days
      if not evidence.begins_day(at) or is_planned[at] or not has_room { continue }
      is_due = match round {
        :first => taken[visit.work] == 0
        :unexplained => not any_explains(evidence, visit)
        :explained => true  // With room still left, every other day has been taken.
      }

      if is_due {
        proof one_more_mark(visits, is_planned, at, visits.size)
        is_planned[at] = true
        taken[visit.work] += 1
      }
    }
  }

  prove every work, stage in stages {
    taken[work] == min(stage.planned_days, days_worked(evidence.plan, evidence.lot, work))
  } by {
    marks_in_range(evidence, is_planned, work, visits.size)
  }

  is_planned
}

// Only days that have had their turn are planned, and one was only passed over for lack of room.
spec fn has_reached(
  evidence: Evidence,
  is_planned: [Bool],
  taken: [Int],
  round: Int,
  next: Int,
) -> Bool {
  (visits, stages) = (evidence.lot.visits, evidence.plan.stages)
  is_planned.size == visits.size
    and taken.size == stages.size
    and (every work, count in taken { 0 <= count <= stages[work].planned_days })
    and (every at, visit in visits {
      if round > 0 or at < next {
        visit.work < stages.size and (not visit.worked or taken[visit.work] > 0)
      }
    })
    and every at, visit in visits {
      if is_day(evidence, at) and comes_before(evidence, at, round, next) {
        is_planned[at]
          or (is_return(visits, at) and taken[visit.work] == stages[visit.work].planned_days)
      } else {
        not is_planned[at]
      }
    }
}

proof fn one_more_mark(visits: [Visit], is_planned: [Bool], at: Size, end: Size) {
  require at < visits.size, end <= visits.size, is_planned.size == visits.size, not is_planned[at]
  claim every work: Int {
    marked(visits, is_planned.with_item_at(at, true), work, end)
      == marked(visits, is_planned, work, end) + Int(at < end and visits[at].work == work)
  }

  if end > 0 { one_more_mark(visits, is_planned, at, end - 1) }
}

// If only visits that begin days are marked, the count runs from none of them to all of them.
proof fn marks_in_range(evidence: Evidence, is_planned: [Bool], work: Int, end: Size) {
  spec visits = evidence.lot.visits

  require end <= visits.size, is_planned.size == visits.size
  require every at in 0..visits.size { is_day(evidence, at) or not is_planned[at] }

  spec count = marked(visits, is_planned, work, end)
  spec days = range_list(0, end)
    .count(at => begins_a_day(evidence.plan, evidence.lot, at) and visits[at].work == work)
  claim count <= days
  claim count == 0 or any at, visit in visits { visit.work == work and is_planned[at] }
  claim count == days or any at, visit in visits {
    is_day(evidence, at) and visit.work == work and not is_planned[at]
  }

  if end > 0 { marks_in_range(evidence, is_planned, work, end - 1) }
}
