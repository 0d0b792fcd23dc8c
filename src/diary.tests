// A short way to write down what happened on a lot, for other tests.
import ./folders { Folder, default_window }
import ./houses { House }
import ./plan { Plan }

pub const plan_rows: List<Text> = [
  "pipes,1,,", "wires,1,,", "wall,1,,pipes;wires", "paint,2,,wall", "taps,1,paint,",
]

// Five visits in the first week, which build all but the taps as planned.
pub const built = """
  2 8 work pipes; 2 12 done pipes; 2 8 work wires; 2 12 done wires; 3 8 work wall; 3 12 done wall;
  4 8 work paint; 5 8 work paint; 5 12 done paint;
  """

pub fn small_plan() -> Plan { folder("").read_plan() }

// Entries are separated by semicolons or lines. Each has a day of March 2026, whose 2nd is a
// Monday, an hour, an event and a piece of work, as in "2 8 work pipes; 2 12 done pipes". The
// events are:
// - `work`, a visit of two crew hours, and `trip`, one of an hour in which no work was done. A
//   last word names the crew, if it isn't that work's usual one
// - `done`, a completion notice, and `pass` and `fail`, inspections
// - `damage`, where a second piece of work is the one that caused it
//
// An inspection or damage may end with its crew at fault, as in "9 8 fail pipes by Boyd".
pub fn folder(diary: Str) -> Folder {
  var files = Folder { plan: plan_rows }
  for entry in diary.replace("\n", ";").split(';') {
    if entry.is_blank() { continue }
    (event, named) = entry.cut_text(" by ")
    at_fault = if named is some(name) { "{name} crew" } else { "" }
    words = event.words().list()
    (day, hour, work) = (number(words[0]), number(words[1]), words[3])
    (place, at) = ("1,{work}", stamp(day, hour))
    arrival = "{place},{words.get(4) else work} crew,{at}"
    match words[2] {
      "work" => files.check_ins.push("{arrival},{stamp(day, hour + 2)},1,yes")
      "trip" => files.check_ins.push("{arrival},{stamp(day, hour + 1)},1,no")
      "done" => files.completions.push("{place},{at}")
      "damage" => files.damage.push("{place},{at},{words.get(4) else ""},,{at_fault}")
      else => files.inspections.push("{place},{at},{words[2]},,{at_fault}")
    }
  }

  files
}

pub fn house(diary: Str, window: Duration = default_window) -> House {
  folder(diary).houses(window)[0]
}

fn number(word: Str) -> Int { word.to_int() else panic("an entry begins with two numbers") }

fn stamp(day: Int, hour: Int) -> Text {
  "2026-03-{(day + hour / 24).zero_pad(2)} {(hour % 24).zero_pad(2)}:00"
}
