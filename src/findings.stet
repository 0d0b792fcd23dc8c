// What a visit turned out to be.
import ./lots { ProblemId, Visit }
import ./plan { Work }

pub table Kind | title: Str {
  first_work   | "first work"
  continuation | "continuation"
  wasted_trip  | "wasted trip"
  rework       | "rework"
}

pub type Waste = premature(waiting_for: List<Work>) | already_finished | other

// Only a wasted trip or rework can be charged to a problem, and only to one.
pub type Verdict =
  | first_work
  | planned_return
  | overrun  // On a day beyond the plan that no problem explains, before any sign-off of its work.
  | wasted_trip(waste: Waste, cause: ProblemId?)
  | rework(cause: ProblemId?)

pub fn Verdict.kind(self) -> Kind {
  match self {
    :first_work => :first_work
    :planned_return | :overrun => :continuation
    :wasted_trip(_, _) => :wasted_trip
    :rework(_) => :rework
  }
}

pub fn Verdict.cause(self) -> ProblemId? {
  match self {
    :wasted_trip(_, cause) | :rework(cause) => cause
    :first_work | :planned_return | :overrun => none
  }
}

pub data Finding { visit: Visit, verdict: Verdict }

pub fn Finding.is_planned_for(self, work: Work) -> Bool {
  @visit.work == work and @verdict is :first_work | :planned_return
}

pub fn Finding.is_rework_of(self, work: Work) -> Bool {
  @visit.work == work and @verdict.kind() == :rework
}

pub fn Finding.is_traced(self) -> Bool {
  claim result == (@verdict is :rework(some(_)) | :wasted_trip(_, some(_)))

  @verdict.cause() is not none
}

pub fn labor_of(visits: [Finding]) -> Int { visits.sum(finding => finding.visit.labor) }
