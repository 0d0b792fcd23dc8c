// A builder's folder of files, and the steps from it to houses and charges, for other tests.
import ./charges { Charge, Period }
import ./houses { House }
import ./lots { Lot }
import ./plan { Plan }
import ./rates { Rates }
import ./records { Sheets }
import ./sheet { Mistake, Sheet }

pub table headings(file: Sheet) -> Str {
  :plan        => "work,visits,after,covers"
  :check_ins   => "lot,work,crew,arrived,left,workers,worked"
  :completions => "lot,work,finished"
  :inspections => "lot,work,inspected,result,note,crew_at_fault"
  :damage      => "lot,work,found,caused_by,note,crew_at_fault"
  :rates       => "crew,hourly,minimum"
}

// Puts a file's headings above its rows.
pub fn text_of(file: Sheet, rows: [Text]) -> Text {
  "{headings(file)}\n" + rows.map(row => "{row}\n").join("")
}

// The rows of each file, without their headings.
pub data Folder {
  plan: List<Text>,
  check_ins: List<Text> = [],
  completions: List<Text> = [],
  inspections: List<Text> = [],
  damage: List<Text> = [],
  rates: List<Text>? = none,  // This is none if there's no rates.csv.
}

pub fn Folder.sheets(self) -> Sheets {
  Sheets {
    check_ins: text_of(:check_ins, @check_ins),
    completions: text_of(:completions, @completions),
    inspections: text_of(:inspections, @inspections),
    damage: text_of(:damage, @damage),
  }
}

pub fn Folder.read_plan(self) -> Plan { Plan.read(text_of(:plan, @plan)) }

pub fn Folder.read_lots(self) -> List<Lot> { records.read_lots(@read_plan(), @sheets()) }

pub const default_window = 30 * 24h

pub fn Folder.houses(self, window: Duration = default_window) -> List<House> {
  plan = @read_plan()
  @read_lots().map(lot => houses.rebuild(plan, lot, window))
}

pub fn read_rates(rows: [Text]) -> Rates { Rates.read(text_of(:rates, rows)) }

// All of a house's charges, whatever their dates.
pub fn charges_of(house: House, rate_rows: [Text]) -> List<Charge> {
  charges.price(house, read_rates(rate_rows), Period {})
}

// The mistake that `read` finds, as it's printed, or else "accepted".
pub fn mistake_in<T>(read: fn() -> T fails Mistake) -> Text {
  _ = read() catch mistake { return "{mistake}" }
  "accepted"
}
