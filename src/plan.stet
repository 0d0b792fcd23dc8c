// The work that goes into a house: what has to come first, and what covers up what.
import csv
import graph
import unicode
import ./sheet { Name, Row }

// A piece of work, by its position in the plan.
pub type Work = Size

pub type DayCount = Int where it >= 1, "must be at least 1"

pub data Stage {
  name: Text,
  planned_days: DayCount,  // The days of work that plan.csv gives as `visits`.
  buried: List<Work>,      // All that this covers up, through any number of layers.
  required: List<Work>,    // What has to be finished first, which includes all that's buried.
}

pub type Plan { pub readonly stages: List<Stage>, by_name: Map<Text, Work> }

pub fn Plan.name(self, work: Work) -> Str { @stages[work].name }

// Whether mending `faulty` may mean doing `work` again.
pub fn Plan.is_disturbed_by(self, work: Work, faulty: Work) -> Bool {
  work == faulty or @stages[work].buried.has(faulty)
}

// Finds the work that a row names.
pub fn Plan.find<T>(self, name: Str, row: Row<T>) -> Work {
  @by_name.get(unicode.name_key(name)) else fail row.mistake("\"{name}\" isn't in the plan")
}

data StageCells { work: Name, visits: DayCount, after: Text, covers: Text }

StageCells is csv.Csv

pub fn Plan.read(text: Str) -> Plan {
  rows = sheet.read_rows<StageCells>(:plan, text)
  var plan = Plan { stages: [], by_name: Map() }
  for work, row in rows {
    name = row.cells.work
    key = unicode.name_key(name)
    if name.has(';') {
      fail row.mistake("the name \"{name}\" can't have a semicolon")
    }

    if plan.by_name.has(key) { fail row.mistake("\"{name}\" is listed twice") }
    plan.by_name[key] = work
  }

  covers = rows.map(row => plan.find_all(row.cells.covers, row))
  after = rows.map(row => plan.find_all(row.cells.after, row))
  refuse_cycles(rows, List.filled_by(rows.size, work => after[work] + covers[work]))

  for work, row in rows {
    buried = graph.reachable(covers[work], layer => covers[layer]).keys()
    var required = (after[work] + buried).sorted()
    required.dedup()
    plan.stages.push(Stage {
      name: row.cells.work,
      planned_days: row.cells.visits,
      buried,
      required,
    })
  }

  plan
}

fn Plan.find_all(self, names: Str, row: Row<StageCells>) -> List<Work> {
  names.split(';').filter(name => not name.is_blank()).map(name => @find(name.trim(), row))
}

fn refuse_cycles(rows: [Row<StageCells>], earlier: [List<Work>]) {
  order = graph.Graph.of(earlier, (edges, works) => {
    for work in works { edges.add(work) }
  })

  _ = order.reverse_toposort() catch cycle {
    names = (cycle.nodes + [cycle.nodes[0]]).map(work => "{rows[work].cells.work}")
    fail rows[cycle.nodes[0]].mistake("the order goes in a circle: {names.join(" needs ")}")
  }
}
