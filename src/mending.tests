import ./diary

test "a repair goes by its whole visit, even if the first check-in had no length" {
  var folder = diary.folder("9 8 fail pipes; 9 12 done pipes; 9 16 work pipes")
  (clock, is_mended) = each(("07:59", false), ("08:00", true), ("11:59", true), ("12:00", false))
  folder.check_ins.push("1,pipes,pipes crew,2026-03-09 {clock},2026-03-09 {clock},1,yes")
  lot = folder.read_lots()[0]
  expect (outcome_of(lot, lot.problems[0]).mended is not none) == is_mended
}
