// A lot's records, with the facts about them that are worked out once and asked for often.
import ./lots { Lot }
import ./mending { Outcome, is_outcome_of, outcome_of }
import ./plan { Plan }
import ./workdays { are_day_starts, begins_a_day, find_day_starts }

// All that's needed to judge one lot.
pub type Evidence {
  pub readonly plan: read Plan,
  pub readonly lot: read Lot,
  pub readonly window: Duration,  // How long after it's mended a problem can explain a visit.
  pub readonly outcomes: List<Outcome>,  // For each problem, when it was mended and settled.
  pub readonly day_starts: List<Size>,  // For each visit, the one that began its day of work.
}
  claim @outcomes.size == @lot.problems.size
  claim every id, problem in @lot.problems { is_outcome_of(@lot, problem, @outcomes[id]) }
  claim @day_starts.size == @lot.visits.size and are_day_starts(@plan, @lot, @day_starts)

pub fn Evidence.new(plan: Plan, lot: Lot, window: Duration) -> Evidence {
  outcomes = lot.problems.map(problem => outcome_of(lot, problem))
  Evidence { plan, lot, window, outcomes, day_starts: find_day_starts(plan, lot) }
}

pub fn Evidence.begins_day(self, at: Size) -> Bool {
  claim result == begins_a_day(@plan, @lot, at)

  @lot.visits[at].worked and @day_starts[at] == at
}
