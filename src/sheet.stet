// What the input files have in common: CSV rows, names and times, and how a mistake is reported.
import csv
import time
import unicode

pub table Sheet | file_name: Str {
  plan          | "plan.csv"
  check_ins     | "checkins.csv"
  completions   | "completions.csv"
  inspections   | "inspections.csv"
  damage        | "damage.csv"
  rates         | "rates.csv"
}

pub data Mistake { sheet: Sheet, line: Int, message: Text }

pub Mistake is Shown {
  fn text(self) -> Text { "{@sheet.file_name}, line {@line}: {@message}" }
}

// A row, and where it came from.
pub data Row<T> { sheet: Sheet, line: Int, cells: T }

pub fn Row.mistake(self, message: Str) -> Mistake {
  Mistake { sheet: @sheet, line: @line, message }
}

const optional_columns = ["note", "crew_at_fault"]

// Columns are found by their headings, in any order and any case. Others are ignored.
pub fn read_rows<T: csv.Csv + Owned>(sheet: Sheet, text: Str) -> List<Row<T>> {
  (selected, lines) = select_columns(sheet, text, csv.column_names<T>()) catch csv.ParseError(bad) {
    fail Mistake { sheet, line: bad.line, message: "{bad.kind.message()}" }
  }

  var rows = List<Row<T>>()
  {
    var reader = csv.named_reader(selected, ',')
    while reader.next() {
      line = lines[rows.size]
      cells = reader.decode<T>(csv.RecordOptions { trim_cells: true }) catch bad {
        fail Mistake { sheet, line, message: describe_bad_cell(bad) }
      }

      rows.push(Row { sheet, line, cells })
    }
  } catch csv.ParseError(_) {
    panic("select_columns writes valid CSV")
  }

  rows
}

// Rewrites a file with just these columns and no empty rows, and gives each row's original line.
// csv.named_reader would refuse any repeated heading, and an empty row of the wrong length.
fn select_columns(sheet: Sheet, text: Str, names: [Text]) -> (Text, List<Int>) {
  var reader = csv.reader(text, ','), out = csv.Writer.for_programs(','), lines = List<Int>()
  headings = next_row(sheet, edit reader)
    else fail Mistake { sheet, line: 1, message: "the headings are missing" }
  columns = names.map(name => find_column(headings, name))
  out.write_row(names)
  while next_row(sheet, edit reader) is some(row) {
    if row.cells.size != headings.cells.size {
      fail row.mistake("a row has a different number of cells than the header")
    }

    for column in columns {
      out.write_cell(if column is some(at) { row.cells[at] } else { "" })
    }

    out.end_row()
    lines.push(row.line)
  }

  (out.take_text(), lines)
}

// Skips rows of empty cells, which spreadsheets leave.
fn next_row(sheet: Sheet, edit reader: csv.Reader) -> Row<List<Text>>? {
  while reader.next() {
    if reader.row.any(cell => not cell.is_blank()) {
      return Row { sheet, line: reader.line, cells: reader.row }
    }
  }

  none
}

// This is none only for an optional column.
fn find_column(headings: Row<List<Text>>, name: Str) -> Size? {
  names = headings.cells.map(heading => heading.trim().lower_ascii())
  count = names.count(heading => heading == name)
  if count > 1 { fail headings.mistake("two columns have the same name") }
  if count == 0 and not optional_columns.has(name) {
    fail headings.mistake("there's no column headed {name}")
  }

  names.find(name)
}

fn describe_bad_cell(bad: csv.RecordError) -> Text {
  hint = if bad.hint.is_empty() { "" } else { " ({bad.hint})" }
  "{bad.column}: {bad.message}{hint}"
}

pub type Name = Text where not unicode.trim(it).is_empty(), "can't be blank"

// A time on the site's own clock. It has no zone, so it's kept as if it were UTC.
pub data SiteTime { moment: Moment }

pub SiteTime is Shown {
  fn text(self) -> Text {
    clock = time.time_of_day(@moment)
    "{time.date(@moment)} {clock.hour.zero_pad(2)}:{clock.minute.zero_pad(2)}"
  }
}

pub SiteTime is FromText {
  misfit = "must be a date and time, such as 2026-03-02 07:30"

  fn read(text: Str) -> SiteTime? {
    (day, some(clock)) = text.cut(if text.has('T') { 'T' } else { ' ' }) else return none
    date = try time.Date.parse(day)
    zero = if clock.find(':') == 1 { "0" } else { "" }  // Spreadsheets write 08:00 as 8:00.
    SiteTime { moment: date.at(try time.TimeOfDay.parse("{zero}{clock}")) }
  }
}
