// What was recorded about one house.
import time
import ./plan { Plan, Work }

// Crew time in seconds: the length of a stay, times the number of workers.
pub type Labor = Int where it >= 0

pub data Visit {
  work: Work,
  crew: Text,
  arrived: Moment,
  left: Moment,
  labor: Labor,
  worked: Bool,  // This is false if the crew went away without doing any work.
}

pub type SignOffKind = notice | passed_inspection

// A record that says that a piece of work is finished.
pub data SignOff { work: Work, at: Moment, kind: SignOffKind }

pub fn SignOff.is_pass_of(self, work: Work) -> Bool {
  @work == work and @kind == :passed_inspection
}

pub type ProblemKind = failed_inspection | damage(caused_by: Work?)
pub data Problem { work: Work, at: Moment, kind: ProblemKind, note: Text }

// A problem, by its position in its lot's list.
pub type ProblemId = Size

// Each list is in order of time.
pub data Lot {
  name: Text,
  visits: List<Visit> = [],
  sign_offs: List<SignOff> = [],
  problems: List<Problem> = [],
}

// A crew that checks in again after lunch is still on the same visit. Counting it as another would
// use up the planned visits, and a planned one could then pass for rework.
pub fn Lot.join_same_day_check_ins(edit self, plan: Plan) {
  // No hours are lost or added.
  claim @visits.sum(visit => visit.labor) == (old @visits).sum(visit => visit.labor)

  var joined = List<Visit>()
  for next in @visits {
    latest = joined.find_last_where(
      visit => visit.worked and visit.work == next.work and visit.crew == next.crew
    )
    if latest is some(at) and @is_resumed(plan, joined[at], next) {
      joined[at].left = max(joined[at].left, next.left)
      joined[at].labor += next.labor
    } else {
      joined.push(next)
    }
  }

  @visits = joined
}

// If a problem came up in between, the crew was called back, and that's a new visit.
fn Lot.is_resumed(self, plan: Plan, visit: Visit, next: Visit) -> Bool {
  next.worked
    and time.date(visit.arrived) == time.date(next.arrived)
    and not @problems.any(problem => {
      visit.arrived < problem.at <= next.arrived and plan.is_disturbed_by(visit.work, problem.work)
    })
}
