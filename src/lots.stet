// What was recorded about one house.
import time
import unicode
import ./plan { Plan, Work }

// Crew time in seconds: the length of a stay, times the number of workers.
pub type Labor = Int where it >= 0

pub data Visit {
  work: Work,
  crew: Text,
  arrived: Moment,
  left: Moment,
  labor: Labor,
  worked: Bool,  // This is false if the crew went away without doing any work.
}

// A sign-off at the time of arrival came before the visit, unless the crew left at that time too.
// Then it may well be the visit's own, and its work mustn't stay unfinished.
pub fn Visit.comes_after(self, signed_off: Moment) -> Bool {
  signed_off <= @arrived and signed_off < @left
}

// One crew can't be at the same work twice at once. Leaving as the other stay begins is fine.
spec fn overlap(one: Visit, other: Visit) -> Bool {
  one.work == other.work
    and one.crew == other.crew
    and one.arrived < other.left
    and other.arrived < one.left
}

// Two of a lot's check-ins that overlap, if any do.
pub fn find_overlap(check_ins: [Visit]) -> (Visit, Visit)? {
  require check_ins.all(stay => stay.arrived <= stay.left)
  claim if result is some((one, other)) {
    check_ins.has(one) and check_ins.has(other) and overlap(one, other)
  } else {
    every one in check_ins {
      every other in check_ins { one == other or not overlap(one, other) }
    }
  }

  // In this order, if any two overlap then two neighbors do.
  stays = check_ins.sorted_by(stay => (stay.work, stay.crew[..], stay.arrived, stay.left))
  for at in 1..stays.size {
    invariant every later in 0..min(at, stays.size) {
      every before in 0..later {
        if stays[before].work == stays[later].work and stays[before].crew == stays[later].crew {
          stays[before].left <= stays[later].arrived
        }
      }
    }

    (last, next) = (stays[at - 1], stays[at])
    if last.work == next.work and last.crew == next.crew and next.arrived < last.left {
      return (last, next)
    }
  }

  none
}

pub type SignOffKind = notice | passed_inspection

// A record that says that a piece of work is finished.
pub data SignOff { work: Work, at: Moment, kind: SignOffKind }

pub fn SignOff.is_pass_of(self, work: Work) -> Bool {
  @work == work and @kind == :passed_inspection
}

pub type ProblemKind = failed_inspection | damage(caused_by: Work?)
pub data Problem { work: Work, at: Moment, kind: ProblemKind, note: Text }

// A problem, by its position in its lot's list.
pub type ProblemId = Size

// A lot's rows as they were read, in any order.
pub data Rows {
  name: Text,
  check_ins: List<Visit> = [],
  sign_offs: List<SignOff> = [],
  problems: List<Problem> = [],
  named_crews: Map<Problem, Text> = Map(),  // The crew that any of a problem's rows puts at fault.
}

pub type Lot {
  pub readonly name: Text,
  pub readonly visits: List<Visit>,
  pub readonly sign_offs: List<SignOff>,
  pub readonly problems: List<Problem>,
  named_crews: Map<Problem, Text>,
}
  // Each list is in order of time.
  claim is_in_order_of_arrival(@visits)
  claim every later, sign_off in @sign_offs {
    every before in 0..later { @sign_offs[before].at <= sign_off.at }
  }
  claim every later, problem in @problems {
    every before in 0..later { @problems[before].at <= problem.at }
  }

// The crew that the records name as at fault, as the check-ins spell it.
pub fn Lot.crew_named_for(self, problem: Problem) -> Text? { @named_crews.get(problem) }

pub spec fn is_in_order_of_arrival(visits: [Visit]) -> Bool {
  every later, visit in visits {
    every before in 0..later { visits[before].arrived <= visit.arrived }
  }
}

// No hours move to other work or another crew, or between working visits and wasted trips.
spec fn keeps_hours_apart(visits: [Visit], check_ins: [Visit]) -> Bool {
  every sample: Visit { labor_like(visits, sample) == labor_like(check_ins, sample) }
}

spec fn labor_like(visits: [Visit], sample: Visit) -> Int {
  visits.sum(visit => {
    is_alike =
      visit.work == sample.work and visit.crew == sample.crew and visit.worked == sample.worked
    if is_alike { visit.labor } else { 0 }
  })
}

pub fn Lot.new(plan: Plan, take rows: Rows) -> Lot {
  // No hours, sign-offs, problems or names are lost or added.
  claim result.visits.sum(visit => visit.labor) == (old rows).check_ins.sum(visit => visit.labor)
  claim keeps_hours_apart(result.visits, (old rows).check_ins)
  claim every sign_off: SignOff {
    result.sign_offs.has(sign_off) == (old rows).sign_offs.has(sign_off)
  }

  claim every problem: Problem {
    result.problems.has(problem) == (old rows).problems.has(problem)
  }

  claim every problem: Problem {
    result.crew_named_for(problem) == (old rows).named_crews.get(problem)
  }

  // Sorts by time, and then by every other field, so that ties don't depend on the rows' order.
  rows.check_ins.sort_by(visit => {
    crew = unicode.name_key(visit.crew)
    (visit.arrived, visit.left, visit.work, crew, visit.labor, visit.worked)
  })

  rows.sign_offs.sort_by(sign_off => (sign_off.at, sign_off.work, Int(sign_off.kind)))
  rows.problems.sort_by(
    problem => (problem.at, problem.work, kind_order(problem), unicode.name_key(problem.note))
  )
  rows.sign_offs.dedup()
  rows.problems.dedup()

  Rows { name, check_ins, sign_offs, problems, named_crews } = take rows
  visits = join_same_day(plan, check_ins, problems)
  Lot { name, visits, sign_offs, problems, named_crews }
}

fn kind_order(problem: Problem) -> Int {
  match problem.kind {
    :failed_inspection => 0
    :damage(none) => 1
    :damage(some(work)) => 2 + work
  }
}

// A crew that checks in again after lunch is still on the same visit.
fn join_same_day(plan: Plan, check_ins: [Visit], problems: [Problem]) -> List<Visit> {
  proved require is_in_order_of_arrival(check_ins)
  claim is_in_order_of_arrival(result)
  claim result.sum(visit => visit.labor) == check_ins.sum(visit => visit.labor)
  claim keeps_hours_apart(result, check_ins)

  var joined = List<Visit>()
  for next in check_ins {
    latest = joined.find_last_where(
      visit => visit.worked and visit.work == next.work and visit.crew == next.crew
    )
    if latest is some(at) and is_same_day(plan, problems, joined[at], next) {
      joined[at].left = max(joined[at].left, next.left)
      joined[at].labor += next.labor
    } else {
      joined.push(next)
    }
  }

  joined
}

// Whether `next` carries on the day of `visit`, an earlier working one for the same work. If a
// problem came up in between, its crew was called back, and that's a new day of work.
pub fn is_same_day(plan: Plan, problems: [Problem], visit: Visit, next: Visit) -> Bool {
  next.worked
    and time.date(visit.arrived) == time.date(next.arrived)
    and not problems.any(problem => {
      visit.arrived < problem.at <= next.arrived and plan.is_disturbed_by(visit.work, problem.work)
    })
}
