import random
import ./folders { mistake_in }

data Cells { work: Name, visits: Int, note: Text = "" }

Cells is csv.Csv

fn read_cells(text: Str) -> List<Row<Cells>> { read_rows<Cells>(:plan, text) }

test "rows and their lines are read the same among any other columns and empty rows" (seed: u64) {
  var rng = random.new(seed)
  has_notes = rng.chance(0.5)
  records = [
    Cells { work: "slab", visits: 1, note: if has_notes { `6", poured` } else { "" } },
    Cells { work: "roof", visits: 2 },
  ]

  var columns: List<List<Text>> = [["Work", "slab", "roof"], [" visits", "1", "2"]]
  if has_notes { columns.push(["note", records[0].note, ""]) }
  for _ in 0..rng.below(5) {
    columns.push([["", " ", "cost", "Cost"][rng.below(4)], "900", ""])
  }

  rng.shuffle(edit columns)

  var text = "", lines = List<Int>()
  for at in 0..3 {
    for _ in 0..rng.below(3) {
      text += " ".repeat(rng.below(2)) + ",".repeat(rng.below(8)) + "\n"
    }

    csv.add_exact_row(edit text, columns.map(column => column[at]), ',')
    lines.push(text.count("\n"))
  }

  rows = read_cells(text)
  expect rows.map(row => row.cells) == records
  expect rows.map(row => row.line) == lines[1..]
}

test "a file is refused if a cell could be read from the wrong column" {
  expect mistake_in(() => read_cells("work,visits,note,{each("work", "Visits", "note")}\n"))
    == "plan.csv, line 1: two columns have the same name"
  expect mistake_in(
    () => read_cells("work,visits,cost\n{each("slab,1", "slab,1,900,", "slab,2,1,900")}")
  ) == "plan.csv, line 2: a row has a different number of cells than the header"
}

test "a row isn't empty if it has something in another column" {
  expect mistake_in(() => read_cells("work,visits,cost\n,,900"))
    == "plan.csv, line 2: work: can't be blank"
}
