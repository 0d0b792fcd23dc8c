// Reads check-ins, completion notices, inspections and damage reports, and sorts them by lot.
import csv
import unicode
import ./lots { Labor, Lot, Problem, Rows, SignOff, Visit, find_overlap }
import ./plan { Plan }
import ./sheet { Mistake, Name, Row, SiteTime }

// The text of each file.
pub data Sheets { check_ins: Text, completions: Text, inspections: Text, damage: Text }

type Workers = Int where it >= 1, "must be at least 1"

data CheckInCells {
  lot: Name,
  work: Name,
  crew: Name,
  arrived: SiteTime,
  left: SiteTime,
  workers: Workers,
  worked: Text,
}

data CompletionCells { lot: Name, work: Name, finished: SiteTime }

data InspectionCells {
  lot: Name,
  work: Name,
  inspected: SiteTime,
  result: Text,
  note: Text = "",
  crew_at_fault: Text = "",
}

data DamageCells {
  lot: Name,
  work: Name,
  found: SiteTime,
  caused_by: Text?,
  note: Text = "",
  crew_at_fault: Text = "",
}

CheckInCells is csv.Csv
CompletionCells is csv.Csv
InspectionCells is csv.Csv
DamageCells is csv.Csv

// The lots so far, and the crews that checked in, each by the key of its name.
type Site {
  lots: Map<Text, Rows> = Map(),
  crews: Map<Text, Text> = Map(),

  // Each problem as its first row gave it, by the keys of its lot's name and its note.
  problems: Map<(Text, Problem), Problem> = Map(),
}

// The order of the rows makes no difference, except that a lot's name, a crew's name and a
// problem's note are each spelled as in the first row that has them.
pub fn read_lots(plan: Plan, sheets: Sheets) -> List<Lot> {
  var site = Site {}
  site.read_check_ins(plan, sheets.check_ins)
  site.read_completions(plan, sheets.completions)
  site.read_inspections(plan, sheets.inspections)
  site.read_damage(plan, sheets.damage)

  var lots = List<Lot>()
  for _, rows in take site.lots { lots.push(Lot(plan, rows)) }

  // Shorter names come first, so that lot 9 is before lot 10.
  lots.sort_by(lot => {
    key = unicode.name_key(lot.name)
    (key.char_count(), key)
  })

  lots
}

fn Site.lot(edit self, name: Str) -> edit Rows {
  @lots.get_or_insert_by(unicode.name_key(name), () => Rows { name })
}

fn Site.read_check_ins(edit self, plan: Plan, text: Str) {
  var lines = Map<(Text, Visit), Int>(), total = 0
  for row in sheet.read_rows<CheckInCells>(:check_ins, text) {
    crew = @crews.get_or_insert(unicode.name_key(row.cells.crew), row.cells.crew)
    visit = read_visit(plan, row, crew)

    // Exports that overlap would double a crew's hours.
    first_line = lines.get_or_insert((unicode.name_key(row.cells.lot), visit), row.line)
    if first_line != row.line { fail row.mistake("this check-in repeats line {first_line}") }

    // Every later sum of hours is a part of this one, so none can overflow.
    total = total.checked_add(visit.labor) else fail row.mistake(too_many_hours)
    @lot(row.cells.lot).check_ins.push(visit)
  }

  // So would a row that was left beside its correction.
  for lot, rows in @lots {
    (one, other) = find_overlap(rows.check_ins) else continue
    (a, b) = (lines[(lot, one)], lines[(lot, other)])
    fail Mistake {
      sheet: :check_ins,
      line: max(a, b),
      message: "this check-in overlaps line {min(a, b)}",
    }
  }
}

const too_many_hours = "there are too many crew hours to add up"

fn read_visit(plan: Plan, row: Row<CheckInCells>, crew: Str) -> Visit {
  claim if succeeds { 0s <= result.left - result.arrived <= 24h }

  (arrived, left) = (row.cells.arrived.moment, row.cells.left.moment)
  if left < arrived { fail row.mistake("the crew left before it arrived") }
  if left - arrived > 24h { fail row.mistake("the stay is longer than 24 hours") }
  labor =
    (left - arrived).seconds().checked_mul(row.cells.workers) else fail row.mistake(too_many_hours)
  worked = match row.cells.worked.lower_ascii() {
    "yes" => true
    "no" => false
    else => fail row.mistake("worked: must be yes or no")
  }

  Visit { work: plan.find(row.cells.work, row), crew, arrived, left, labor, worked }
}

fn Site.read_completions(edit self, plan: Plan, text: Str) {
  for row in sheet.read_rows<CompletionCells>(:completions, text) {
    (work, at) = (plan.find(row.cells.work, row), row.cells.finished.moment)
    @lot(row.cells.lot).sign_offs.push(SignOff { work, at, kind: :notice })
  }
}

fn Site.read_inspections(edit self, plan: Plan, text: Str) {
  for row in sheet.read_rows<InspectionCells>(:inspections, text) {
    (work, at) = (plan.find(row.cells.work, row), row.cells.inspected.moment)
    match row.cells.result.lower_ascii() {
      "pass" => @lot(row.cells.lot).sign_offs.push(SignOff { work, at, kind: :passed_inspection })
      "fail" => {
        problem = Problem { work, at, kind: :failed_inspection, note: row.cells.note }
        @add_problem(row.cells.lot, problem, row.cells.crew_at_fault, row)
      }
      else => fail row.mistake("result: must be pass or fail")
    }
  }
}

fn Site.read_damage(edit self, plan: Plan, text: Str) {
  for row in sheet.read_rows<DamageCells>(:damage, text) {
    (work, at) = (plan.find(row.cells.work, row), row.cells.found.moment)
    caused_by = if row.cells.caused_by is some(name) { some(plan.find(name, row)) } else { none }
    problem = Problem { work, at, kind: :damage(caused_by), note: row.cells.note }
    @add_problem(row.cells.lot, problem, row.cells.crew_at_fault, row)
  }
}

fn Site.add_problem<T>(
  edit self,
  lot_name: Str,
  reported: Problem,
  crew_at_fault: Str,
  row: Row<T>,
) {
  key = (unicode.name_key(lot_name), Problem { ..reported, note: unicode.name_key(reported.note) })
  problem = @problems.get_or_insert(key, reported)
  @lot(lot_name).problems.push(problem)
  if unicode.trim(crew_at_fault).is_empty() { return }

  crew = @crews.get(unicode.name_key(crew_at_fault))
    else fail row.mistake("crew_at_fault: \"{crew_at_fault}\" isn't in the check-ins")
  first = @lot(lot_name).named_crews.get_or_insert(problem, crew)
  if first != crew {
    fail row.mistake("crew_at_fault: an earlier row for this problem names \"{first}\"")
  }
}
