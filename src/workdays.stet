// Days of work, which are what the plan's `visits` counts.
import time
import ./lots { Lot, Visit }
import ./plan { Plan }

// Working visits to the same work share a day if they arrive on one date, whoever came, unless a
// problem with that work, or with what it covers, came between their arrivals.
pub spec fn share_a_day(plan: Plan, lot: Lot, one: Visit, other: Visit) -> Bool {
  one.worked
    and other.worked
    and one.work == other.work
    and time.date(one.arrived) == time.date(other.arrived)
    and every problem in lot.problems {
      is_cover = plan.stages.get(one.work) is some(stage) and stage.buried.has(problem.work)
      if problem.work == one.work or is_cover {
        (problem.at <= one.arrived) == (problem.at <= other.arrived)
      }
    }
}

// Whether the visit at `at` is the earliest in a day of work, which stands for that day.
pub spec fn begins_a_day(plan: Plan, lot: Lot, at: Int) -> Bool {
  visit = lot.visits.get(at) else return false
  visit.worked and not any before in 0..at { share_a_day(plan, lot, lot.visits[before], visit) }
}

pub spec fn days_worked(plan: Plan, lot: Lot, work: Int) -> Int {
  range_list(0, lot.visits.size)
    .count(at => begins_a_day(plan, lot, at) and lot.visits[at].work == work)
}

// Whether `starts` gives, for each working visit, the position of the one that began its day.
pub spec fn are_day_starts(plan: Plan, lot: Lot, starts: [Size]) -> Bool {
  starts.size <= lot.visits.size and every at, start in starts {
    start <= at
      and if lot.visits[at].worked {
        begins_a_day(plan, lot, start) and share_a_day(plan, lot, lot.visits[start], lot.visits[at])
      } else {
        start == at
      }
  }
}

pub fn find_day_starts(plan: Plan, lot: Lot) -> List<Size> {
  claim result.size == lot.visits.size and are_day_starts(plan, lot, result)

  var starts = List<Size>()
  for at, visit in lot.visits {
    invariant starts.size == at and are_day_starts(plan, lot, starts)

    latest = lot.visits[..at].find_last_where(other => other.worked and other.work == visit.work)
    if latest is some(before) and lots.is_same_day(plan, lot.problems, lot.visits[before], visit) {
      starts.push(starts[before])
    } else {
      starts.push(at)
    }
  }

  starts
}
