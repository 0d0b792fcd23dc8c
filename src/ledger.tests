import ./diary
import ./folders { charges_of }

fn ledger_of(entries: Str, rate_rows: [Text]) -> Ledger {
  Ledger(charges_of(diary.house(diary.built + entries), rate_rows))
}

test "a crew is owed what others bear of its visits, and absorbs the rest" {
  entries = "6 8 trip pipes; 9 8 fail pipes; 10 8 work wall; 11 8 work pipes"
  ledger = ledger_of(entries, ["pipes crew,10,0", "wall crew,30,0"])
  expect ledger.total == 90 and ledger.builders_part == 10 and ledger.accounts.size == 2
  expect ledger.accounts["pipes crew"] == Account { owed: 10, charged: 60, absorbed: 20 }
  expect ledger.accounts["pipes crew"].net() == -50
  expect ledger.accounts["wall crew"] == Account { owed: 60 }
}

test "a total is exact up to the largest amount, and refused beyond it" {
  (entries, huge) = ("6 8 trip pipes; 6 8 trip wall", "pipes crew,0,92233720368547758")
  expect ledger_of(entries, [huge, "wall crew,0,0.07"]).total.units == Int.max_value()
  expect ledger_of(entries, [huge, "wall crew,0,0.08"]) fails TooLarge {}
}
