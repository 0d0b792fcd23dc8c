import ./folders { mistake_in, read_rates }

// What Ames is paid for this much crew time.
fn cost(rows: Str, labor: Duration) -> Money {
  at = Moment.epoch()
  visit = Visit {
    work: 0,
    crew: "Ames",
    arrived: at,
    left: at,
    labor: labor.seconds(),
    worked: true,
  }

  read_rates([rows]).cost_of(visit)
}

test "an amount is digits with at most two decimals" {
  expect cost("Ames,{each("55", "55.0", "55.00", " 55 ", "0".repeat(50) + "55")},0.00", 1h) == 55
  expect cost("Ames,55.5,0", 1h) == 55.50
  expect cost("Ames,55.05,0", 1h) == 55.05
}

test "any other amount is a mistake at its line" {
  bad = each(
    "",
    ".",
    ".5",
    "5.",
    "5.000",
    "5.0.0",
    "-5",
    "-0",
    "+5",
    "5e1",
    "$5",
    `"1,000"`,
    "5 0",
    "٥",
  )
  rule = "must be digits with at most two decimals, such as 55.50"
  expect mistake_in(() => read_rates(["Ames,1,1", "Boyd,{bad},1"]))
    == "rates.csv, line 3: hourly: {rule}"
  expect mistake_in(() => read_rates(["Boyd,1,{bad}"])) == "rates.csv, line 2: minimum: {rule}"
}

test "a crew has a name, and is listed once" {
  expect mistake_in(() => read_rates(["Émile,1,1", ",,", "éMILE ,1,1"]))
    == "rates.csv, line 4: \"éMILE\" is listed twice"
  expect mistake_in(() => read_rates([" ,1,1"])) == "rates.csv, line 2: crew: can't be blank"
}

test "a visit costs its exact hours, to the nearest cent with halves going up" {
  expect cost("Ames,100,0", 20m) == 33.33
  expect cost("Ames,100,0", 40m) == 66.67
  expect cost("Ames,0.01,0", 30m) == 0.01
  expect cost("Ames,0.01,0", 30m - 1s) == 0
  expect cost("Ames,0.05,0", 30m) == 0.03
}

test "a visit costs the minimum if that's more" {
  expect cost("Ames,60,75", each(0s, 74m, 75m)) == 75
  expect cost("Ames,60,75", 76m) == 76
}

test "a visit needs its own crew's rate, in any case" {
  expect cost("Boyd,1,0\nAMES,2,0", 1h) == 2
  expect cost("Boyd,1,0", each(0s, 1h)) fails NoRate { crew: "Ames" }
}

test "an amount is exact up to the largest, and refused beyond it" {
  expect cost("Ames,92233720368547758.07,0", 1h).units == Int.max_value()
  expect cost("Ames,92233720368547758.07,0", 1h + 1s) fails TooLarge {}
  expect mistake_in(() => read_rates(["Ames,92233720368547758.08,0"]))
    == "rates.csv, line 2: hourly: is too large to work out exactly"
}
