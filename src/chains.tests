import time
import ./diary

// Each chain's problems, and the days of its visits, for what followed the building of a house.
fn chains_after(entries: Str) -> List<Text> {
  diary.house(diary.built + entries, 5 * 24h).setbacks.map(setback => {
    chain = setback.chain
    "{chain.problems()} {chain.visits.map(finding => time.date(finding.visit.arrived).day)}"
  })
}

test "a visit that two problems needed is charged to one" {
  expect chains_after(
    "9 8 fail pipes; 9 9 fail wires; 10 8 work wall; 11 8 work pipes; 12 8 work wires"
  ) == ["[0] [11]", "[1] [10, 12]"]
}

test "a second failure is the same problem, unless the work passed in between" {
  first = "9 8 fail pipes; 10 8 work pipes; 10 12 done pipes;"
  second = "12 8 fail pipes; 13 8 work pipes"
  expect chains_after(first + second) == ["[0, 1] [10, 13]"]
  expect chains_after(first + "11 8 pass pipes;" + second) == ["[0] [10]", "[1] [13]"]
}

test "damage that's done during a repair is charged to what started the repair" {
  expect chains_after(
    "9 8 fail pipes; 10 8 work wall; 10 9 damage wires wall; 11 8 work wires;"
      + "11 9 damage paint wires; 12 8 work paint"
  ) == ["[0, 1, 2] [10, 11, 12]"]
}

test "damage starts a chain if it came from planned work, from nobody, or long after a repair" {
  damage = each("11 8 damage wires paint", "11 8 damage wires", "16 8 damage wires wall")
  expect chains_after("9 8 fail pipes; 10 8 work wall; {damage}; 17 8 work wires")
    == ["[0] [10]", "[1] [17]"]
}

test "work that had passed, and fails after rework, belongs to that rework's chain" {
  story = "9 8 damage pipes; 10 8 work wall; 11 8 fail wall; 12 8 work wall"
  expect chains_after("6 8 pass wall;" + story) == ["[0, 1] [10, 12]"]
  expect chains_after(story) == ["[0] [10]", "[1] [12]"]
}

test "the window limits how long after a repair new damage or a failure joins its chain" {
  story = "6 8 pass wall; 9 8 damage pipes; 10 8 work wall;"
  problem = each("damage wires wall", "fail wall")
  expect chains_after("{story} 15 10 {problem}") == ["[0, 1] [10]"]
  expect chains_after("{story} 15 11 {problem}") == ["[0] [10]", "[1] []"]
}

test "a failure joins damage that wasn't mended yet, however old" {
  damage = each("2 12 damage pipes", "11 7 damage pipes", "9 8 damage pipes; 11 9 done pipes")
  expect chains_after("{damage}; 11 8 fail pipes; 12 8 work pipes") == ["[0, 1] [12]"]
}

test "a failure doesn't join damage that's mended or reported at its own time, or to other work" {
  expect chains_after("9 8 damage pipes; 11 8 {each("done", "pass")} pipes; 11 8 fail pipes")
    == ["[0] []", "[1] []"]
  expect chains_after("{each("11 8 damage pipes", "9 8 damage wall")}; 11 8 fail pipes")
    == ["[0] []", "[1] []"]
}

test "a repeated failure joins the earlier one, ahead of unmended damage" {
  expect chains_after("9 8 fail pipes; 10 8 damage pipes wall; 11 8 fail pipes")
    == ["[0, 2] []", "[1] []"]
}

test "unmended damage comes ahead of rework on work that had passed" {
  expect chains_after(
    "6 8 pass wall; 9 8 damage pipes; 10 8 work wall; 10 12 damage wall; 11 8 fail wall"
  ) == ["[0] [10]", "[1, 2] []"]
}

test "damage with no cause joins an unmended problem with the same work, however old" {
  problem = each("2 12 damage pipes wall", "9 8 fail pipes", "9 8 fail pipes; 10 8 done pipes")
  expect chains_after("{problem}; 11 8 damage pipes; 12 8 work pipes") == ["[0, 1] [12]"]
}

test "damage with no cause passes over a later problem that's mended, or has its own time" {
  (other, chains) = each(
    ("10 8 damage pipes wall; 10 9 done pipes", "[0, 2] [], [1] []"),
    ("11 8 damage pipes wall", "[0, 1] [], [2] []"),
  )
  expect chains_after("9 8 fail pipes; {other}; 11 8 damage pipes").join(", ") == chains
}

test "damage with no cause joins no problem that's mended, has its own time or is with other work" {
  problem = each("9 8 fail pipes; 11 8 pass pipes", "11 8 fail pipes", "9 8 damage wall")
  expect chains_after("{problem}; 11 8 damage pipes") == ["[0] []", "[1] []"]

  // This failure has yet to pass, but it's mended.
  expect chains_after("9 8 fail pipes; 10 8 work pipes; 10 12 done pipes; 11 8 damage pipes")
    == ["[0] [10]", "[1] []"]
}
