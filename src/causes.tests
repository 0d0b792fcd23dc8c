import ./history { History }
import ./lots { Rows }

fn explained_visits(drawn: History, plan: Plan, rows: Rows, id: ProblemId) -> List<Visit> {
  lot = Lot(plan, rows)
  evidence = Evidence(plan, lot, drawn.window_days * 24h)
  lot.visits.filter(visit => visit.worked and evidence.calls_back(id, visit.work, visit.arrived))
}

test "a notice before any work on a failure's repair doesn't change what it explains" (seed: u64) {
  drawn = history.draw(seed, each(20, 40))
  (plan, rows) = (Plan.read(drawn.plan_text()), drawn.lots[0])
  for id, failure in Lot(plan, rows).problems {
    if failure.kind is :damage(_) { continue }
    explained = explained_visits(drawn, plan, rows, id)
    repairs = rows.check_ins.filter(
      stay => stay.worked and stay.work == failure.work and stay.left > failure.at
    )
    for delay in [1s, 8h, 24h, 96h] {
      sent = failure.at + delay
      if repairs.any(stay => stay.arrived < sent or stay.left == sent) { break }
      var noticed = copy rows
      noticed.sign_offs.push(SignOff { work: failure.work, at: sent, kind: :notice })
      expect explained_visits(drawn, plan, noticed, id) == explained
    }
  }
}
