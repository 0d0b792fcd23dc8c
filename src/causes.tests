import ./diary
import ./history { History }
import ./lots { Rows }

fn explained_visits(drawn: History, plan: Plan, rows: Rows, id: ProblemId) -> List<Visit> {
  lot = Lot(plan, rows)
  evidence = Evidence(plan, lot, drawn.window())
  lot.visits.filter(visit => visit.worked and evidence.calls_back(id, visit.work, visit.arrived))
}

test "a notice before any work on a failure's repair doesn't change what it explains" (seed: u64) {
  drawn = history.draw(seed, each(20, 40))
  (plan, rows) = (drawn.plan(), drawn.lots[0])
  lot = Lot(plan, rows)
  for id, failure in lot.problems {
    if failure.kind is :damage(_) { continue }
    explained = explained_visits(drawn, plan, rows, id)
    repairs = lot.visits.filter(
      visit => visit.worked and visit.work == failure.work and visit.left > failure.at
    )
    for delay in [1s, 8h, 24h, 96h] {
      sent = failure.at + delay
      if repairs.any(visit => visit.arrived < sent or visit.left == sent) { break }
      var noticed = copy rows
      noticed.sign_offs.push(SignOff { work: failure.work, at: sent, kind: :notice })
      expect explained_visits(drawn, plan, noticed, id) == explained
    }
  }
}

test "a repair goes by its whole visit, even if the first check-in had no length" {
  var folder = diary.folder("9 8 fail pipes; 9 12 done pipes; 9 16 work pipes")
  (clock, is_mended) = each(("07:59", false), ("08:00", true), ("11:59", true), ("12:00", false))
  folder.check_ins.push("1,pipes,pipes crew,2026-03-09 {clock},2026-03-09 {clock},1,yes")
  (plan, lots) = (folder.read_plan(), folder.read_lots())
  expect (Evidence(plan, lots[0], 24h).mended[0] is not none) == is_mended
}
