// What was recorded about one house.
import ./plan { Work }

// Crew time in seconds: the length of a stay, times the number of workers.
pub type Labor = Int where it >= 0

pub data Visit {
  work: Work,
  crew: Text,
  arrived: Moment,
  left: Moment,
  labor: Labor,
  worked: Bool,  // This is false if the crew went away without doing any work.
}

pub type SignOffKind = notice | passed_inspection

// A record that says that a piece of work is finished.
pub data SignOff { work: Work, at: Moment, kind: SignOffKind }

pub type ProblemKind = failed_inspection | damage(caused_by: Work?)
pub data Problem { work: Work, at: Moment, kind: ProblemKind, note: Text }

// A problem, by its position in its lot's list.
pub type ProblemId = Size

// Each list is in order of time.
pub data Lot {
  name: Text,
  visits: List<Visit> = [],
  sign_offs: List<SignOff> = [],
  problems: List<Problem> = [],
}
