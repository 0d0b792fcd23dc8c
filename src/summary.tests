import ./diary

fn summary_of(diaries: [Str]) -> Text {
  summary(diary.small_plan(), diaries.map(entries => diary.house(diary.built + entries)))
}

test "problems are added up over the lots, with the costliest first" {
  expect summary_of([
    "6 8 damage wires; 9 8 fail pipes; 11 8 work pipes",
    "1 8 trip wall; 9 8 fail pipes; 12 8 work wall; 13 8 work wires; 16 8 trip wires",
  ]) == """
    15 visits to 2 lots

      Kind          Visits  Crew hours
      first work         8       16.00
      continuation       2        4.00
      wasted trip        2        2.00
      rework             3        6.00

    What started the wasted trips and rework

      Cause                                Visits  Crew hours  Idle days  Times
      pipes failed inspection                   2        4.00          3      2
      wires damaged                             0        0.00          0      1
      no recorded problem: rework               1        2.00
      no recorded problem: premature trip       1        1.00
      no recorded problem: wasted trip          1        1.00

    """
}

test "a house that went to plan has nothing to explain" {
  expect summary_of([""]).ends_with("\n\nNo problems, wasted trips or rework.\n")
}
