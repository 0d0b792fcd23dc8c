import ./diary
import ./records

fn house_after(entries: Str) -> House {
  houses.rebuild(diary.small_plan(), diary.lot(diary.built + entries), 30 * 24h)
}

test "a story has each chain with its cost, and then what's unexplained" {
  house = house_after(
    "6 8 work wires; 9 8 fail pipes; 11 8 work wall; 11 9 damage wires wall; 12 8 trip paint; 13 8 work pipes"
  )
  expect lot_story(diary.small_plan(), house) == """

    Lot 1: first work 4, continuation 1, wasted trip 1, rework 3

      Problem 1: pipes failed inspection -> wall -> pipes
      3 visits, 5.00 crew hours, 2 idle days, not signed off yet
        2026-03-09 08:00          pipes failed inspection
        2026-03-11 08:00  2.00 h  wall, wall crew: rework (covers pipes)
        2026-03-11 09:00          wires damaged during wall
        2026-03-12 08:00  1.00 h  paint, paint crew: wasted trip (premature, waiting for pipes and wires and wall)
        2026-03-13 08:00  2.00 h  pipes, pipes crew: rework (repair)

      No recorded problem: 1 visit, 2.00 crew hours
        2026-03-06 08:00  2.00 h  wires, wires crew: rework (no recorded cause)

    """
}

test "text from the records can't control the terminal" {
  var sheets = diary.sheets("")
  sheets.damage =
    "lot,work,found,caused_by,note\n\u{1b}[2J,wall,2026-03-09 08:00,,\"two\nlines\u{1b}[2J\""
  plan = diary.small_plan()
  text = lot_story(plan, houses.rebuild(plan, records.read_lots(plan, sheets)[0], 30 * 24h))
  expect not text.contains("\u{1b}") and text.contains("wall damaged: two lines")
}
