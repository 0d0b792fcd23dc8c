const headings = "work,visits,after,covers\n"

fn refusal(text: Str) -> Text {
  _ = Plan.read(text) catch mistake { return "{mistake}" }
  "accepted"
}

test "work buries every layer below it, and requires them" {
  plan = Plan.read(headings + "paint,2,,Wall\nwall,1,frame; pipes,pipes\npipes,1,frame,\nframe,1,,")
  expect plan.stages[0]
    == Stage { name: "paint", planned_visits: 2, buried: [1, 2], required: [1, 2] }
  expect plan.stages[1] == Stage { name: "wall", planned_visits: 1, buried: [2], required: [2, 3] }
  expect plan.is_disturbed_by(0, 2) and plan.is_disturbed_by(2, 2)
  expect not plan.is_disturbed_by(2, 0) and not plan.is_disturbed_by(1, 3)
}

test "headings are read as a spreadsheet writes them" {
  expect refusal("\u{feff}Covers, Work ,Cost,After,Visits\r\n,slab,900,, 1\r\n") == "accepted"
}

test "other columns are ignored, even if they have the same heading" {
  expect refusal("work,cost,visits,after,covers,{each("cost", "Cost")}\nslab,900,1,,,950")
    == "accepted"
}

test "a row of empty cells is skipped, whatever its length and wherever it is" {
  blank = each(" ", ",", ",,,,,,")
  expect refusal("{headings}slab,1,,\n{blank}\n") == "accepted"
  expect refusal("{blank}\n{headings}slab,1,,") == "accepted"
}

test "a mistake in the headings is reported at their own line" {
  expect refusal("\n\nwork,visits,after\n") == "plan.csv, line 3: there's no column headed covers"
}

test "a plan that makes no sense is refused, with its line" {
  expect refusal("") == "plan.csv, line 1: the headings are missing"
  expect refusal(headings + "a,1,,\nA,1,,") == `plan.csv, line 3: "A" is listed twice`
  expect refusal(headings + "a,1,b,") == `plan.csv, line 2: "b" isn't in the plan`
  expect refusal(headings + "a;b,1,,") == `plan.csv, line 2: the name "a;b" can't have a semicolon`
  expect refusal(headings + "a,1,,a") == "plan.csv, line 2: the order goes in a circle: a needs a"
  expect refusal(headings + "a,1,b,\nb,1,,a")
    == "plan.csv, line 2: the order goes in a circle: a needs b needs a"
  expect refusal(headings + "a,0,,") == "plan.csv, line 2: visits: must be at least 1"
  expect refusal(headings + " ,1,,") == "plan.csv, line 2: work: can't be blank"
  expect refusal(headings + "\"a,1,,") == "plan.csv, line 2: a quote isn't closed"
  expect refusal("work,visits,after\na,1,") == "plan.csv, line 1: there's no column headed covers"
}
