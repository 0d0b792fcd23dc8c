// comeback FOLDER
//
// Reads a builder's records, and reports what started each return visit, or who pays for it.
// `run` takes these steps:
// 1. `Plan.read` and `records.read_lots` turn the files into a Plan, and a Lot for each house.
// 2. `houses.rebuild` turns each Lot into a House, by judging its visits and tracing its chains.
// 3. For --charges, `charges.price` turns each House into Charges, each with who bears it.
// 4. `summary` and `story` print Houses, `statements` prints Charges, and `export` prints either as
//    CSV.
import cli
import io
import system
import time
import unicode
import ./charges
import ./export
import ./houses
import ./plan { Plan }
import ./rates { NoRate, Rates, TooLarge }
import ./records { Sheets }
import ./sheet { Mistake, Sheet }
import ./statements
import ./story
import ./summary

type Days = Int where it >= 0, "can't be negative"

// Reports why crews came back to each new house. FOLDER has plan.csv, checkins.csv,
// completions.csv, inspections.csv and damage.csv, and for --charges, rates.csv.
data Options {
  folder: cli.File,
  lot: Text?,         // report on this lot alone
  timeline: Bool,     // also list all that happened on each lot
  csv: Bool,          // print a row for each visit, or each share of a cost, in place of the report
  charges: Bool,      // print who bears the cost of wasted trips and rework in place of the report
  from: time.Date?,   // price only visits that arrived on or after this date, such as 2026-03-02
  to: time.Date?,     // price only visits that arrived on or before this date
  window: Days = 30,  // how many days after it's mended a problem can still explain a visit
}
  where not (csv and timeline), "choose --csv or --timeline, not both",
    not (charges and timeline), "choose --charges or --timeline, not both",
    charges or (from is none and to is none), "--from and --to need --charges",
    not (from is some(first) and to is some(last) and first > last), "--from is after --to"

Options is cli.Cli {
  folder as "FOLDER",
  lot as "--lot LOT",
  from as "--from DATE",
  to as "--to DATE",
  window as "--window DAYS"
}

type NoSuchLot { name: Text }

fn read_sheet(folder: Path, file: Sheet) -> Text { io.read_text("{folder}/{file.file_name}") }

fn run(options: Options) -> Text {
  folder = options.folder.path()
  plan = Plan.read(read_sheet(folder, :plan))
  var lots = records.read_lots(plan, Sheets {
    check_ins: read_sheet(folder, :check_ins),
    completions: read_sheet(folder, :completions),
    inspections: read_sheet(folder, :inspections),
    damage: read_sheet(folder, :damage),
  })

  pay = if options.charges { some(Rates.read(read_sheet(folder, :rates))) } else { none }
  if options.lot is some(name) {
    lots.retain(lot => unicode.name_key(lot.name) == unicode.name_key(name))
    if lots.is_empty() { fail NoSuchLot { name } }
  }

  built = lots.map(lot => houses.rebuild(plan, lot, options.window * 24h))
  if pay is some(by_crew) {
    period = charges.Period { from: options.from, to: options.to }
    priced = built.flat_map(house => charges.price(house, by_crew, period))
    for message in statements.names_set_aside(plan, priced) { warn(message) }
    return if options.csv {
      export.shares_csv(plan, priced)
    } else {
      statements.report(plan, priced)
    }
  }

  if options.csv { export.visits_csv(plan, built) } else { report(plan, built, options.timeline) }
}

fn report(plan: Plan, built: [houses.House], has_timeline: Bool) -> Text {
  var text = summary.summary(plan, built)
  for house in built {
    text += story.lot_story(plan, house)
    if has_timeline { text += story.timeline(plan, house) }
  }

  text
}

// Prints the message on standard error, with any control characters escaped.
fn warn(message: Str) { Log.line("comeback: {system.unquoted_line(message)}") }

fn report_error(exit_code: u8, message: Str) -> u8 {
  warn(message)
  exit_code
}

fn main() -> u8 {
  options = cli.read<Options>("comeback") catch e { return cli.report(e) }
  output = run(options) catch failure {
    return match failure {
      Mistake(mistake) => report_error(1, "{mistake}")
      NoRate(missing) =>
        report_error(1, "{Sheet.rates.file_name}: there's no rate for \"{missing.crew}\"")
      TooLarge(_) => report_error(1, "the amounts are too large to work out exactly")
      NoSuchLot(lot) => report_error(2, "there are no records for lot {lot.name}")
      io.Error(unreadable) => report_error(2, "{unreadable}")
    }
  }

  io.with_stdout(add => add(output)) catch e {
    return report_error(3, "the output is incomplete: {e}")
  }

  0
}
