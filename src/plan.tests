import ./folders { headings, mistake_in, text_of }

fn plan_of(rows: [Text]) -> Plan { Plan.read(text_of(:plan, rows)) }

test "work buries every layer below it, and requires them" {
  plan = plan_of(["paint,2,,Wall", "wall,1,frame; pipes,pipes", "pipes,1,frame,", "frame,1,,"])
  expect plan.stages[0]
    == Stage { name: "paint", planned_days: 2, buried: [1, 2], required: [1, 2] }
  expect plan.stages[1] == Stage { name: "wall", planned_days: 1, buried: [2], required: [2, 3] }
  expect plan.is_disturbed_by(0, 2) and plan.is_disturbed_by(2, 2)
  expect not plan.is_disturbed_by(2, 0) and not plan.is_disturbed_by(1, 3)
}

test "headings are read as a spreadsheet writes them" {
  expect mistake_in(() => Plan.read("\u{feff}Covers, Work ,Cost,After,Visits\r\n,slab,900,, 1\r\n"))
    == "accepted"
}

test "other columns are ignored, even if they have the same heading" {
  expect mistake_in(
    () => Plan.read("work,cost,visits,after,covers,{each("cost", "Cost")}\nslab,900,1,,,950")
  ) == "accepted"
}

test "a row of empty cells is skipped, whatever its length and wherever it is" {
  blank = each(" ", ",", ",,,,,,")
  expect mistake_in(() => plan_of(["slab,1,,", blank])) == "accepted"
  expect mistake_in(() => Plan.read("{blank}\n{headings(:plan)}\nslab,1,,")) == "accepted"
}

test "a mistake in the headings is reported at their own line" {
  expect mistake_in(() => Plan.read("\n\nwork,visits,after\n"))
    == "plan.csv, line 3: there's no column headed covers"
}

test "a plan that makes no sense is refused, with its line" {
  expect mistake_in(() => Plan.read("")) == "plan.csv, line 1: the headings are missing"
  expect mistake_in(() => plan_of(["a,1,,", "A,1,,"])) == `plan.csv, line 3: "A" is listed twice`
  expect mistake_in(() => plan_of(["a,1,b,"])) == `plan.csv, line 2: "b" isn't in the plan`
  expect mistake_in(() => plan_of(["a;b,1,,"]))
    == `plan.csv, line 2: the name "a;b" can't have a semicolon`
  expect mistake_in(() => plan_of(["a,1,,a"]))
    == "plan.csv, line 2: the order goes in a circle: a needs a"
  expect mistake_in(() => plan_of(["a,1,b,", "b,1,,a"]))
    == "plan.csv, line 2: the order goes in a circle: a needs b needs a"
  expect mistake_in(() => plan_of(["a,0,,"])) == "plan.csv, line 2: visits: must be at least 1"
  expect mistake_in(() => plan_of([" ,1,,"])) == "plan.csv, line 2: work: can't be blank"
  expect mistake_in(() => plan_of(["\"a,1,,"])) == "plan.csv, line 2: a quote isn't closed"
  expect mistake_in(() => Plan.read("work,visits,after\na,1,"))
    == "plan.csv, line 1: there's no column headed covers"
}
