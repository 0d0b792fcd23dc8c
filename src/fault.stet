// Whose work started a problem, and how they share a cost.
import unicode
import ./lots { Lot, Problem }
import ./plan { Work }
import ./rates { Money }

// A crew's time on the work at fault, in seconds.
pub data Stake { crew: Text, labor: Int }

pub type Bearer = builder | crew(name: Text)
pub data Share { bearer: Bearer, amount: Money }

fn work_at_fault(problem: Problem) -> Work? {
  match problem.kind {
    :failed_inspection => problem.work
    :damage(caused_by) => caused_by
  }
}

// The crews that did the work at fault before the problem, in order of name.
pub fn stakes_in(lot: Lot, problem: Problem) -> List<Stake> {
  work = work_at_fault(problem) else return []
  var labor_by_crew = Map<Text, Int>()
  for visit in lot.visits {
    if visit.worked and visit.work == work and visit.arrived < problem.at {
      labor_by_crew.get_or_insert(visit.crew, 0) += visit.labor
    }
  }

  labor_by_crew
    .map((crew, labor) => Stake { crew, labor })
    .sorted_by(stake => unicode.name_key(stake.crew))
}

// Spare cents go to the largest remainders, and among equals to the earliest stakes. With no hours
// to go by, the builder bears it all.
pub fn share_out(cost: Money, stakes: [Stake]) -> List<Share> {
  shares: List<Share> = match cost.split_by_weights(stakes.map(stake => stake.labor)) {
    some(amounts) => List.filled_by(stakes.size, at => Share {
      bearer: :crew(stakes[at].crew),
      amount: amounts[at],
    })
    none => [Share { bearer: :builder, amount: cost }]
  }

  shares.filter(share => share.amount != 0)
}
