// What the input files have in common: CSV rows, names and times, and how a mistake is reported.
import csv
import time
import unicode

pub table Sheet | file_name: Str {
  plan          | "plan.csv"
  check_ins     | "checkins.csv"
  completions   | "completions.csv"
  inspections   | "inspections.csv"
  damage        | "damage.csv"
}

pub data Mistake { sheet: Sheet, line: Int, message: Text }

pub Mistake is Shown {
  fn text(self) -> Text { "{@sheet.file_name}, line {@line}: {@message}" }
}

// A row, and where it came from.
pub data Row<T> { sheet: Sheet, line: Int, cells: T }

pub fn Row.mistake(self, message: Str) -> Mistake {
  Mistake { sheet: @sheet, line: @line, message }
}

const optional_column = "note"

// Columns are found by their headings, in any order and any case. Others are ignored.
pub fn read_rows<T: csv.Csv + Owned>(sheet: Sheet, text: Str) -> List<Row<T>> {
  options = csv.RecordOptions { trim_cells: true, allow_missing: [optional_column] }
  var rows = List<Row<T>>()
  {
    var reader = csv.named_reader(text, ',')
    if reader.names.is_empty() {
      fail Mistake { sheet, line: 1, message: "the headings are missing" }
    }

    reader.rename_columns(name => name.trim().lower_ascii())
    for column in csv.column_names<T>() {
      if column != optional_column and not reader.names.has(column) {
        fail Mistake { sheet, line: 1, message: "there's no column headed {column}" }
      }
    }

    while reader.next() {
      if reader.row.all(cell => cell.is_blank()) { continue }  // Spreadsheets leave such rows.
      rows.push(Row { sheet, line: reader.line, cells: reader.decode<T>(options) })
    }
  } catch e {
    fail match e {
      Mistake(mistake) => mistake
      csv.ParseError(bad) => Mistake { sheet, line: bad.line, message: "{bad.kind.message()}" }
      csv.RecordError(bad) => Mistake { sheet, line: bad.line, message: describe_bad_cell(bad) }
    }
  }

  rows
}

fn describe_bad_cell(bad: csv.RecordError) -> Text {
  hint = if bad.hint.is_empty() { "" } else { " ({bad.hint})" }
  "{bad.column}: {bad.message}{hint}"
}

pub type Name = Text where not unicode.trim(it).is_empty(), "can't be blank"

// A time on the site's own clock. It has no zone, so it's kept as if it were UTC.
pub data SiteTime { moment: Moment }

pub SiteTime is Shown {
  fn text(self) -> Text {
    clock = time.time_of_day(@moment)
    "{time.date(@moment)} {clock.hour.zero_pad(2)}:{clock.minute.zero_pad(2)}"
  }
}

pub SiteTime is FromText {
  misfit = "must be a date and time, such as 2026-03-02 07:30"

  fn read(text: Str) -> SiteTime? {
    (day, clock) = text.cut(if text.has('T') { 'T' } else { ' ' })
    date = try time.Date.parse(day)
    SiteTime { moment: date.at(try time.TimeOfDay.parse(try clock)) }
  }
}
