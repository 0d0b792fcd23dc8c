import ./diary

fn hours(entries: Str) -> List<Int> {
  diary.house(entries).lot.visits.map(visit => visit.labor / 3600)
}

test "a crew's check-ins on one day are one visit, without the break's hours" {
  expect hours("2 8 work paint; 2 9 work pipes; 2 13 work paint; 3 8 work paint") == [4, 2, 2]
  expect hours("2 8 work pipes; 2 11 fail wires; 2 13 work pipes") == [4]
}

test "a crew that's called back the same day makes a new visit" {
  expect hours("2 8 work pipes; 2 11 fail pipes; 2 13 work pipes; 2 16 work pipes") == [2, 4]
  expect hours("2 8 work wall; 2 11 fail pipes; 2 13 work wall") == [2, 2]
}

test "a trip with no work stays a trip of its own" {
  expect hours("2 7 trip wall; 2 9 trip wall; 2 11 work wall; 2 15 trip wall") == [1, 1, 2, 1]
}
