import ./diary

fn setbacks_after(entries: Str) -> List<Setback> {
  rebuild(diary.small_plan(), diary.lot(diary.built + entries), 30 * 24h).setbacks
}

fn idle_after(entries: Str) -> List<Int> {
  setbacks_after(entries).map(setback => setback.idle_days)
}

test "weekends and days with any work aren't idle, but a day with only a wasted trip is" {
  expect idle_after("12 8 fail pipes; 16 8 work taps; 17 8 trip pipes; 18 8 work pipes") == [2]
}

test "the wait for the next inspection is idle" {
  expect idle_after("9 8 fail pipes; 10 8 work pipes; 10 12 done pipes; 13 8 pass pipes") == [2]
}

test "a day that two problems share goes to the first" {
  expect idle_after("9 8 fail pipes; 10 8 fail wires; 12 8 pass pipes; 16 8 pass wires") == [2, 2]
}

test "a problem that nobody has touched is open, and has cost nothing yet" {
  expect setbacks_after("9 8 damage wall; 20 8 work taps")
    == [Setback { chain: Chain { origin: 0 }, idle_days: 0, is_open: true }]
}

test "a failed inspection is open until it passes" {
  expect setbacks_after("9 8 fail pipes; 10 8 done pipes")[0].is_open
  expect not setbacks_after("9 8 fail pipes; 10 8 pass pipes")[0].is_open
  expect not setbacks_after("9 8 damage pipes; 10 8 done pipes")[0].is_open
}
