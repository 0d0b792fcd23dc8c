import ./diary
import ./history
import ./lots { Lot }

const pipes = 0
const wires = 1
const paint = 3
const roughed_in = "2 12 done pipes; 2 12 pass wires;"

fn verdicts(entries: Str) -> List<Verdict> {
  diary.house(entries, 5 * 24h).visits.map(finding => finding.verdict)
}

test "the second of only two visits is the planned one, whatever came before it" {
  event = each("done", "pass", "fail", "damage")
  expect verdicts("2 8 work paint; 2 12 {event} paint; 3 8 work paint")
    == [:first_work, :planned_return]
}

// A problem that brings the painter back once, and is settled on the same day.
fn repainting(day: Int) -> Text {
  each(
    "{day} 6 damage paint; {day} 8 work paint; {day} 12 done paint;",
    "{day} 8 fail paint; {day} 8 work paint; {day} 12 pass paint;",
    "{day} 6 fail pipes; {day} 8 work paint; {day} 12 pass pipes;",
  )
}

test "repairs are charged to their problems, wherever the planned return falls among them" {
  planned_day = each(3..=6)
  var entries = "2 8 work paint;", expected: List<Verdict> = [:first_work], problem = 0
  for day in 3..=6 {
    if day == planned_day {
      entries += "{day} 8 work paint;"
      expected.push(:planned_return)
    } else {
      entries += repainting(day)
      expected.push(:rework(problem))
      problem += 1
    }
  }

  expect verdicts(entries) == expected
}

test "a sign-off, or a problem with other work, doesn't split two crews' day" {
  between = each("2 10 done wall", "2 10 damage paint", "2 8 fail pipes", "2 14 fail pipes")
  expect verdicts("2 8 work wall; {between}; 2 13 work wall other")
    == [:first_work, :planned_return]
}

test "a problem with the work, or with what it covers, splits two crews' day" {
  between = each("2 9 damage wall", "2 13 fail pipes")
  expect verdicts("2 8 work wall; {between}; 2 13 work wall other") == [:first_work, :rework(0)]
}

test "checking out for lunch on the day of a problem uses up a planned day" {
  story = "3 8 work paint; 3 10 fail pipes; 4 6 work pipes; 4 8 pass pipes; 5 8 work paint;"
  expect verdicts(story)[2] == :planned_return
  expect verdicts(story + "3 13 work paint")[3] == :rework(0)
}

test "a day goes by its earliest visit, though nothing explains a later one" {
  expect verdicts(
    "2 8 work paint; 3 6 damage paint; 3 8 work paint; 3 10 done paint; 3 13 work paint other;"
      + "4 8 work paint"
  ) == [:first_work, :rework(0), :rework(none), :planned_return]
}

test "after one shared day of two, a trip isn't for finished work or charged to a problem" {
  shared_day = "2 12 done wall; 3 8 work paint; 3 9 work paint other;"
  event = each("done", "damage")
  expect verdicts(roughed_in + shared_day + "3 12 {event} paint; 4 8 trip paint")[2]
    == :wasted_trip(:other, none)
}

test "a wasted trip doesn't use up a planned visit" {
  expect verdicts("2 8 work paint; 2 12 done paint; 3 8 trip paint; 4 8 work paint")[2]
    == :planned_return
}

test "a visit beyond the plan continues unfinished work, and redoes finished work" {
  expect verdicts("2 8 work pipes; 3 8 work pipes; 3 9 done pipes; 4 8 work pipes")
    == [:first_work, :overrun, :rework(none)]
}

test "a redo is rework until it ends, from the very time of any sign-off" {
  sign_off = each("2 12 done", "2 12 pass", "3 8 done")
  expect verdicts("2 8 work pipes; {sign_off} pipes; 3 8 work pipes; 4 8 work pipes")
    == [:first_work, :rework(none), :rework(none)]
}

test "a trip is premature by what was finished when the crew arrived" {
  expect verdicts("2 8 trip wall") == [:wasted_trip(:premature([pipes, wires]), none)]
  expect verdicts("2 8 done pipes; 2 9 done wires; 2 8 trip wall")
    == [:wasted_trip(:premature([wires]), none)]
  expect verdicts(roughed_in + "3 8 trip wall; 3 9 fail pipes") == [:wasted_trip(:other, none)]
}

test "a problem or rework makes work unfinished again, until it's signed off" {
  (setback, cause) = each(
    ("2 12 fail pipes;", some(0)),
    ("3 8 damage pipes;", some(0)),
    ("2 8 work pipes; 3 8 work pipes;", none),
  )
  expect verdicts(roughed_in + setback + "4 8 trip wall; 4 12 done pipes; 5 8 trip wall")
      .last_items(2)
    == [:wasted_trip(:premature([pipes]), cause), :wasted_trip(:other, none)]
}

test "rework that begins at the time of a sign-off leaves the work unfinished" {
  expect verdicts("2 8 work pipes; 2 12 done wires; 3 8 done pipes; 3 8 work pipes; 3 9 trip wall")
    == [:first_work, :rework(none), :wasted_trip(:premature([pipes]), none)]
}

test "rework that's checked in and out at the time of its sign-off is finished" {
  var folder = diary.folder("2 8 work pipes; 2 12 done wires; 3 8 done pipes; 4 8 trip wall")
  folder.check_ins.push("1,pipes,pipes crew,2026-03-03 08:00,2026-03-03 08:00,1,yes")
  expect folder.houses(5 * 24h)[0].visits[2].verdict == :wasted_trip(:other, none)
}

test "a crew that came early and worked anyway didn't waste its trip" {
  expect verdicts("2 8 work wall") == [:first_work]
}

test "a trip for finished work had nothing to do" {
  expect verdicts("2 8 work pipes; 2 12 done pipes; 3 8 trip pipes")[1]
    == :wasted_trip(:already_finished, none)
}

test "a repair counts toward charging a trip, though a planned visit is still to come" {
  damaged = roughed_in + "2 12 done wall; 3 8 work paint; 4 8 damage paint;"
  expect verdicts(
    damaged + "5 8 trip paint; 6 8 work paint; 9 8 trip paint; 9 12 done paint; 10 8 work paint"
  )
    == [
      :first_work,
      :wasted_trip(:other, none),
      :rework(0),
      :wasted_trip(:other, 0),
      :planned_return,
    ]
}

test "a planned visit is still to come even if the records end before it" {
  expect verdicts(roughed_in + "2 12 done wall; 3 8 work paint; 3 12 done paint; 4 8 trip paint")[1]
    == :wasted_trip(:other, none)
}

// The verdicts on the visits that follow the building of a house.
fn after_building(entries: Str) -> List<Verdict> { verdicts(diary.built + entries)[5..] }

test "a failed pipe test brings back the plumber, and whoever covered the pipes" {
  expect after_building(
    "9 8 fail pipes; 10 8 work wall; 10 10 done wall; 11 8 work pipes;"
      + "11 12 pass pipes; 12 8 work wall; 13 8 work paint; 13 8 work wires"
  ) == [:rework(0), :rework(0), :rework(0), :rework(none), :rework(0)]
}

test "a problem doesn't explain an earlier visit, or work that's beneath it" {
  expect after_building("9 8 work pipes; 9 9 fail pipes") == [:rework(none)]
  expect after_building("9 8 damage wall; 10 8 work pipes") == [:rework(none)]
}

test "a pipe that was mended before the wall went up doesn't explain the wall" {
  expect verdicts(
    "2 8 work pipes; 2 12 fail pipes; 3 8 work pipes; 3 12 pass pipes;"
      + "4 8 work wall; 5 8 work wall"
  ) == [:first_work, :rework(0), :first_work, :overrun]
}

test "a failure that passed with no repair opened no wall" {
  expect after_building("9 8 fail pipes; 10 8 pass pipes; 11 8 work wall") == [:rework(none)]
}

test "a visit that begins as a failure is passed wasn't its repair" {
  expect after_building("9 8 fail pipes; 10 8 pass pipes; 10 8 work pipes; 11 8 work wall")
    == [:rework(none), :rework(none)]
}

test "a problem stops explaining work that's restored, and any work after the window" {
  repair = "9 8 damage pipes; 10 6 work pipes; 10 8 done pipes;"
  expect after_building(repair + "11 8 work wall; 11 12 done wall; 12 8 work wall")
    == [:rework(0), :rework(0), :rework(none)]
  expect after_building(repair + "15 8 work wall; 15 9 work paint")
    == [:rework(0), :rework(0), :rework(none)]
}

test "a notice settles damage, but a failed inspection has to pass" {
  repair = "10 8 work pipes; 10 12 done pipes; 11 8 work pipes"
  expect after_building("9 8 damage pipes;" + repair) == [:rework(0), :rework(none)]
  expect after_building("9 8 fail pipes;" + repair) == [:rework(0), :rework(0)]
}

test "a notice mends a failure only if a visit that outlasted the failure had begun" {
  // The second visit comes after the window, so only an unmended failure explains it.
  (visit, cause) = each(
    ("9 6 work pipes", some(0)),
    ("9 7 work pipes", none),
    ("9 11 work pipes", none),
    ("9 12 work pipes", some(0)),
    ("9 10 trip pipes", some(0)),
    ("9 10 work wall", some(0)),
  )
  expect after_building("9 8 fail pipes; 9 12 done pipes; {visit}; 20 8 work pipes")[1]
    == :rework(cause)
}

test "a repair with no check-in leaves a failure unmended until it passes" {
  expect after_building(
    "9 8 fail pipes; 10 8 done pipes; 20 8 work wall; 23 8 pass pipes; 24 8 work wall"
  ) == [:rework(0), :rework(none)]
}

test "of two problems behind one wall, the one that opened it pays" {
  expect after_building(
    "9 8 fail pipes; 10 8 work wall; 11 8 fail wires;"
      + "12 8 work wires; 13 8 work wall; 14 8 work paint"
  ) == [:rework(0), :rework(1), :rework(0), :rework(0)]
  expect after_building("9 8 fail pipes; 9 8 fail wires; 10 8 work wall") == [:rework(1)]
  expect after_building("9 8 damage wall; 9 9 fail pipes; 10 8 work wall") == [:rework(0)]
}

test "of problems that opened nothing, the latest that isn't beneath another pays" {
  beneath = "9 8 fail wires; 9 9 damage wall taps; 9 10 damage wall paint; 9 11 fail pipes;"
  expect after_building(beneath + "10 8 work paint") == [:rework(2)]

  // The same goes for a trip that they called for.
  mended = "9 12 work wall; 9 14 done wall; 9 14 done wires; 9 14 done pipes;"
  expect after_building(beneath + mended + "10 8 trip paint")[1] == :wasted_trip(:other, 2)
}

test "a problem is passed over through any number of layers" {
  var folder = diary.folder("2 8 work paint; 9 8 damage wall; 9 9 fail pipes; 10 8 work paint")
  folder.plan = ["pipes,1,,", "foam,1,,pipes", "wall,1,,foam", "paint,1,,wall"]
  expect folder.houses(5 * 24h)[0].visits[1].verdict == :rework(0)
}

test "a wasted trip is charged to the problem that held it up or called for it" {
  expect verdicts(roughed_in + "3 8 fail pipes; 4 8 trip wall")
    == [:wasted_trip(:premature([pipes]), 0)]
  expect after_building("9 8 damage pipes; 10 8 work paint; 11 8 trip taps")[1]
    == :wasted_trip(:premature([paint]), 0)
  expect after_building("9 8 fail pipes; 10 8 trip pipes") == [:wasted_trip(:other, 0)]
}

test "a wait for work that's merely under way isn't charged to a problem beneath it" {
  expect verdicts("2 8 work paint; 3 8 fail pipes; 4 8 trip taps")[1]
    == :wasted_trip(:premature([paint]), none)
}

test "a problem pays for a trip that it held up, though a later one has opened the wall" {
  expect after_building(
    "9 8 fail pipes; 10 8 work paint; 11 8 fail wires; 12 8 work wall; 13 8 trip taps"
  ) == [:rework(0), :rework(1), :wasted_trip(:premature([paint]), 0)]
}

test "given the same planned visits, later days' records change no verdict at all" (seed: u64) {
  drawn = history.draw(seed, each(20, 60))
  (plan, window) = (drawn.plan(), drawn.window())
  in_the_end = drawn.house_from(drawn.lots[0]).visits

  var rows = copy drawn.lots[0]
  for day in reverse 1..20 {
    midnight = history.start_of(day)
    rows.check_ins.retain(visit => visit.arrived < midnight)
    rows.sign_offs.retain(sign_off => sign_off.at < midnight)
    rows.problems.retain(problem => problem.at < midnight)
    so_far = Lot(plan, rows)
    evidence = Evidence(plan, so_far, window)
    for at, visit in so_far.visits {
      is_planned = in_the_end[at].verdict is :first_work | :planned_return
      verdict = judge_visit(evidence, in_the_end[..at], visit, is_planned)
      expect Finding { visit, verdict } == in_the_end[at]
    }
  }
}
