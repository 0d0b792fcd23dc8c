import ./diary

fn house_after(entries: Str) -> House { diary.house(diary.built + entries) }

test "a story has each chain with its cost, and then what's unexplained" {
  house = house_after(
    "6 8 work wires; 9 8 fail pipes; 11 8 work wall; 11 9 damage wires wall; 12 8 trip paint; 13 8 work pipes"
  )
  expect lot_story(diary.small_plan(), house) == """

    Lot 1: first work 4, continuation 1, wasted trip 1, rework 3

      Problem 1: pipes failed inspection -> wall -> pipes
      3 visits, 5.00 crew hours, 2 idle days, not signed off yet
        2026-03-09 08:00          pipes failed inspection
        2026-03-11 08:00  2.00 h  wall, wall crew: rework (covers pipes)
        2026-03-11 09:00          wires damaged during wall
        2026-03-12 08:00  1.00 h  paint, paint crew: wasted trip (premature, waiting for pipes and wires and wall)
        2026-03-13 08:00  2.00 h  pipes, pipes crew: rework (repair)

      No recorded problem: 1 visit, 2.00 crew hours
        2026-03-06 08:00  2.00 h  wires, wires crew: rework (no recorded cause)

    """
}

test "each chain lists all its problems and has its own status, and a repeated step shows once" {
  house = house_after(
    "9 8 fail pipes; 10 8 work pipes; 10 12 fail pipes; 11 8 work pipes; 11 12 fail pipes;"
      + "12 8 pass pipes; 13 8 damage wires"
  )
  expect lot_story(diary.small_plan(), house) == """

    Lot 1: first work 4, continuation 1, wasted trip 0, rework 2

      Problem 1: pipes failed inspection -> pipes
      2 visits, 4.00 crew hours, 0 idle days
        2026-03-09 08:00          pipes failed inspection
        2026-03-10 08:00  2.00 h  pipes, pipes crew: rework (repair)
        2026-03-10 12:00          pipes failed inspection
        2026-03-11 08:00  2.00 h  pipes, pipes crew: rework (repair)
        2026-03-11 12:00          pipes failed inspection

      Problem 2: wires damaged
      0 visits, 0.00 crew hours, 0 idle days, not signed off yet
        2026-03-13 08:00    wires damaged

    """
}

test "an extra visit on unfinished work isn't shown as planned" {
  expect timeline(diary.small_plan(), house_after("6 8 work taps; 9 8 work taps"))
    .ends_with("taps, taps crew: continuation (more visits than planned)\n")
}

test "text from the records can't control the terminal" {
  var folder = diary.folder("")
  folder.damage = ["\u{1b}[2J,wall,2026-03-09 08:00,,\"two\nlines\u{1b}[2J\","]
  text = lot_story(folder.read_plan(), folder.houses()[0])
  expect not text.contains("\u{1b}") and text.contains("wall damaged: two lines")
}
