import ./history { History }
import ./lots { Rows }

fn explained_visits(drawn: History, plan: Plan, rows: Rows, id: ProblemId) -> List<Visit> {
  lot = Lot(plan, rows)
  evidence = Evidence(plan, lot, drawn.window())
  lot.visits.filter(visit => visit.worked and calls_back(evidence, id, visit.work, visit.arrived))
}

test "a notice before any work on a failure's repair doesn't change what it explains" (seed: u64) {
  drawn = history.draw(seed, each(20, 40))
  (plan, rows) = (drawn.plan(), drawn.lots[0])
  lot = Lot(plan, rows)
  for id, failure in lot.problems {
    if failure.kind is :damage(_) { continue }
    explained = explained_visits(drawn, plan, rows, id)
    repairs = lot.visits.filter(
      visit => visit.worked and visit.work == failure.work and visit.left > failure.at
    )
    for delay in [1s, 8h, 24h, 96h] {
      sent = failure.at + delay
      if repairs.any(visit => visit.arrived < sent or visit.left == sent) { break }
      var noticed = copy rows
      noticed.sign_offs.push(SignOff { work: failure.work, at: sent, kind: :notice })
      expect explained_visits(drawn, plan, noticed, id) == explained
    }
  }
}
