import ./diary

const pipes = 0
const wires = 1
const roughed_in = "2 12 done pipes; 2 12 pass wires;"

fn verdicts(entries: Str) -> List<Verdict> {
  judge_visits(diary.small_plan(), diary.lot(entries)).map(finding => finding.verdict)
}

test "a planned second visit isn't rework, whatever came before it" {
  event = each("done", "pass", "fail", "damage")
  expect verdicts("2 8 work paint; 2 12 {event} paint; 3 8 work paint")
    == [:first_work, :planned_return]
}

test "a wasted trip doesn't use up a planned visit" {
  expect verdicts("2 8 work paint; 2 12 done paint; 3 8 trip paint; 4 8 work paint")[2]
    == :planned_return
}

test "a visit beyond the plan continues unfinished work, and redoes finished work" {
  expect verdicts("2 8 work pipes; 3 8 work pipes; 3 9 done pipes; 4 8 work pipes")
    == [:first_work, :overrun, :rework]
}

test "a trip is premature by what was finished when the crew arrived" {
  expect verdicts("2 8 trip wall") == [:wasted_trip(:premature([pipes, wires]))]
  expect verdicts("2 8 done pipes; 2 9 done wires; 2 8 trip wall")
    == [:wasted_trip(:premature([wires]))]
  expect verdicts(roughed_in + "3 8 trip wall; 3 9 fail pipes") == [:wasted_trip(:other)]
}

test "a problem or rework makes work unfinished again, until it's signed off" {
  setback = each("2 12 fail pipes;", "3 8 damage pipes;", "2 8 work pipes; 3 8 work pipes;")
  expect verdicts(roughed_in + setback + "4 8 trip wall; 4 12 done pipes; 5 8 trip wall")
      .last_items(2)
    == [:wasted_trip(:premature([pipes])), :wasted_trip(:other)]
}

test "a crew that came early and worked anyway didn't waste its trip" {
  expect verdicts("2 8 work wall") == [:first_work]
}

test "a trip for finished work had nothing to do" {
  expect verdicts("2 8 work pipes; 2 12 done pipes; 3 8 trip pipes")[1]
    == :wasted_trip(:already_finished)
}
