import ./diary
import ./folders { charges_of }
import ./history
import ./lots { Rows }
import ./rates { NoRate }

const all_rates: List<Text> = [
  "pipes crew,10,0", "wires crew,20,0", "wall crew,30,0", "paint crew,40,0",
]

// Each share, as who bears how much of whose visit.
fn shares(entries: Str, rate_rows: [Text] = all_rates) -> List<Text> {
  charges_of(diary.house(entries), rate_rows).flat_map(charge => {
    charge.shares.map(share => {
      bearer = if share.bearer is :crew(name) { name } else { "builder" }
      "{bearer} {share.amount} for {charge.finding.visit.crew}"
    })
  })
}

test "whoever started a chain bears damage done during its repair, though it's still open" {
  entries = "9 8 fail pipes; 10 8 work wall; 10 9 damage wires wall; 11 8 work wires"
  expect shares(diary.built + entries)
    == ["pipes crew 60.00 for wall crew", "pipes crew 40.00 for wires crew"]
}

test "a crew that made a repair shares the fault for a later problem" {
  entries =
    "9 8 fail pipes; 10 8 work pipes wires; 11 8 pass pipes; 16 8 fail pipes; 17 8 work pipes"
  expect shares(diary.built + entries) == [
    "pipes crew 40.00 for wires crew",
    "pipes crew 10.00 for pipes crew",
    "wires crew 10.00 for pipes crew",
  ]
}

test "the builder bears a visit that's in no chain" {
  expect shares(diary.built + "9 8 trip paint; 10 8 work wall")
    == ["builder 40.00 for paint crew", "builder 60.00 for wall crew"]
}

test "only a crew with a visit to be priced needs a rate" {
  entries = diary.built + "9 8 fail pipes; 10 8 work wall"
  expect shares(entries, ["wall crew,30,0"]) == ["pipes crew 60.00 for wall crew"]
  expect shares(entries, ["pipes crew,10,0"]) fails NoRate { crew: "wall crew" }
}

test "a name puts no cost on a crew that hadn't done the work at fault before the problem" {
  visit =
    each("6 8 work taps Boyd", "6 8 trip pipes Boyd", "9 8 work pipes Boyd", "11 8 work pipes Boyd")
  entries = diary.built + "{visit}; 9 8 fail pipes by Boyd; 10 8 work wall"
  expect shares(entries, all_rates + ["Boyd crew,0,0"]) == ["pipes crew 60.00 for wall crew"]
}

test "damage with no cause has no work at fault, so the builder bears it whoever is named" {
  expect shares(diary.built + "9 8 damage pipes by {each("pipes", "wall")}; 10 8 work wall")
    == ["builder 60.00 for wall crew"]
}

test "the original problem's name decides for the whole chain, whatever a later one says" {
  entries = "2 9 work pipes Boyd; 9 8 fail pipes by Boyd; 10 8 work wall;"
    + "10 9 damage wires wall by wall; 11 8 work wires"
  expect shares(diary.built + entries)
    == ["Boyd crew 60.00 for wall crew", "Boyd crew 40.00 for wires crew"]
}

test "a name changes no verdict, chain or cost, and no share outside its own chain" (seed: u64) {
  var drawn = history.draw(seed, 40)
  drawn.lots.push(Rows { ..drawn.lots[0], name: "twin" })
  pay = history.rate_rows(drawn.draw_pay(seed))

  // The first lot's names are rubbed out one at a time.
  var before = drawn.houses()
  for problem in drawn.lots[0].named_crews.keys() {
    _ = drawn.lots[0].named_crews.swap_remove(problem)
    after = drawn.houses()
    expect after[1] == before[1]
    expect after[0].visits == before[0].visits and after[0].setbacks == before[0].setbacks

    (named, blank) = (charges_of(before[0], pay), charges_of(after[0], pay))
    expect named.map(charge => charge.cost) == blank.map(charge => charge.cost)
    expect named.filter(charge => charge.origin?.problem != problem)
      == blank.filter(charge => charge.origin?.problem != problem)
    before = after
  }
}
