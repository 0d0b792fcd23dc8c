import ./diary

fn described(shares: [Share]) -> Text {
  shares
    .map(share => "{if share.bearer is :crew(name) { name } else { "builder" }} {share.amount}")
    .join(", ")
}

// Who bears 90.00 for the diary's first problem.
fn bearers(entries: Str) -> Text {
  lot = diary.house(entries).lot
  described(share_out(90, stakes_in(lot.visits, lot.problems[0])))
}

// The crews are named a, b and so on.
fn split(cost: Money, labors: [Int]) -> Text {
  stakes = List.filled_by(labors.size, at => Stake { crew: "abc"[at..at + 1], labor: labors[at] })
  described(share_out(cost, stakes))
}

test "the work at fault is what failed, or what did the damage" {
  expect bearers(diary.built + "9 8 fail pipes") == "pipes crew 90.00"
  expect bearers(diary.built + "9 8 damage pipes wall") == "wall crew 90.00"
}

test "crews share by their hours, planned or not, in order of name whatever its case" {
  expect bearers("2 8 work pipes Boyd; 3 8 work pipes ames; 4 8 work pipes Boyd; 9 8 fail pipes")
    == "ames crew 30.00, Boyd crew 60.00"
}

test "a visit counts in full if it arrived before the problem, and otherwise not at all" {
  expect bearers("2 8 work pipes a; 9 7 work pipes b; 9 8 work pipes c; 9 8 fail pipes")
    == "a crew 45.00, b crew 45.00"
}

test "the builder bears the cost if nobody had worked on the work at fault" {
  problem = each("9 8 damage pipes", "9 8 damage pipes taps", "6 8 trip taps; 9 8 fail taps")
  expect bearers(diary.built + problem) == "builder 90.00"
  expect split(90, [0, 0]) == "builder 90.00"
}

test "spare cents go to the largest remainders, and then in order" {
  expect split(1, [1, 1, 1]) == "a 0.34, b 0.33, c 0.33"
  expect split(33.33, [1, 1, 2]) == "a 8.33, b 8.33, c 16.67"
  expect split(0.10, [4, 1, 2]) == "a 0.06, b 0.01, c 0.03"
}

test "shares of nothing are dropped" {
  expect split(0.01, [0, 1, 1]) == "b 0.01"
  expect split(0, [1, 1]) == "" and split(0, []) == ""
}

test "the largest cost is shared exactly among the most hours" {
  half = Int.max_value() / 2
  expect split(Money.units(Int.max_value()), [half, half + 1])
    == "a 46116860184273879.03, b 46116860184273879.04"
}

test "a named crew bears it all though its visits had no length, but has no share of nothing" {
  stakes = [Stake { crew: "a", labor: each(0, 3600) }, Stake { crew: "b", labor: 0 }]
  expect described(assign(90, stakes, "b").shares) == "b 90.00"
  expect assign(0, stakes, "b").shares.is_empty()
}

test "a name is set aside just when its crew has no stake" {
  (cost, stakes) = (each(Money(0), 90), [Stake { crew: "a", labor: 0 }])
  expect assign(cost, stakes, "b").set_aside == "b"
  expect assign(cost, stakes, "a").set_aside is none
    and assign(cost, stakes, none).set_aside is none
}
