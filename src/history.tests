// Drawn plans and records, for other tests. They're crowded onto a few hours of a few days, so
// that problems overlap and many records have the same time.
import random { Rng }
import time
import ./folders { Folder }
import ./houses { House }
import ./lots { Lot, Problem, Rows, SignOff, Visit }
import ./plan { Plan, Work }

// A row of plan.csv. The work in the first row is named w0, and so on.
pub data Trade { visits: Int, after: List<Work>, covers: List<Work> }

pub data History { trades: List<Trade>, window_days: Int, lots: List<Rows> }

// The records begin on day 0, a Wednesday.
pub fn start_of(day: Int) -> Moment {
  (time.Date.of(2026, 3, 4) else panic("it's a real date")).start_of_day() + day * 24h
}

pub fn draw(seed: u64, records: Size, lot_count: Size = 1) -> History {
  var rng = random.stream(seed, records), lots = List<Rows>()
  trades = draw_plan(edit rng)
  for number in 1..=lot_count {
    lots.push(draw_lot(edit rng, "{number}", trades.size, records))
  }

  window_days = [0, 1, 3, 30][rng.below(4)]
  for edit lot in lots {
    lot.problems = draw_notes(edit rng, lot.problems)
    lot.named_crews = draw_names(edit rng, lot)
  }

  History { trades, window_days, lots }
}

// Some problems are reported twice at the same time, with the same note or another.
fn draw_notes(edit rng: Rng, problems: [Problem]) -> List<Problem> {
  var noted = List<Problem>()
  for problem in problems {
    for _ in 0..[1, 1, 1, 2][rng.below(4)] {
      noted.push(Problem { ..problem, note: ["", "leak", "nail", "screw"][rng.below(4)] })
    }
  }

  noted
}

// Some problems name one of the lot's crews, which may not have done the work at fault.
fn draw_names(edit rng: Rng, lot: Rows) -> Map<Problem, Text> {
  var named = Map<Problem, Text>()
  for problem in lot.problems {
    if rng.chance(0.3) and rng.choice(lot.check_ins) is some(stay) { named[problem] = stay.crew }
  }

  named
}

// The work is done in a shuffled order, so that a row may name one that's below it.
fn draw_plan(edit rng: Rng) -> List<Trade> {
  var order = List.filled_by(rng.between(2, 5), work => Work(work))
  rng.shuffle(edit order)
  var trades = List.filled(order.size, Trade { visits: 1, after: [], covers: [] })
  for at, work in order {
    trades[work].visits = [1, 1, 2, 3][rng.below(4)]
    for earlier in order[..at] {
      if rng.chance(0.3) { trades[work].after.push(earlier) }
      if rng.chance(0.5) { trades[work].covers.push(earlier) }
    }
  }

  trades
}

fn draw_lot(edit rng: Rng, name: Str, trades: Size, records: Size) -> Rows {
  var rows = Rows { name }
  days = rng.between(2, 20)
  for _ in 0..records {
    work = Work(rng.below(trades))
    at = start_of(rng.below(days)) + rng.below(3) * 8h
    match rng.below(10) {
      0 => rows.sign_offs.push(SignOff { work, at, kind: :notice })
      1 => rows.sign_offs.push(SignOff { work, at, kind: :passed_inspection })
      2 => rows.problems.push(Problem { work, at, kind: :failed_inspection, note: "" })
      3 => {
        culprit = if rng.chance(0.7) { some(Work(rng.below(trades))) } else { none }
        rows.problems.push(Problem { work, at, kind: :damage(culprit), note: "" })
      }
      else => {
        // A crew that's already there can't check in again, so another one comes.
        var stay = draw_check_in(edit rng, work, at)
        while rows.check_ins.any(other => clash(other, stay)) { stay.crew += " Jr" }
        rows.check_ins.push(stay)
      }
    }
  }

  rows
}

fn clash(one: Visit, other: Visit) -> Bool {
  is_at_once = one.arrived < other.left and other.arrived < one.left
  one == other or (one.work == other.work and one.crew == other.crew and is_at_once)
}

// Stays are whole quarters of an hour, so their hours are printed exactly.
fn draw_check_in(edit rng: Rng, work: Work, arrived: Moment) -> Visit {
  stay = [0m, 45m, 2h, 8h, 24h][rng.below(5)]
  Visit {
    work,
    crew: if rng.chance(0.8) { "Ames" } else { "Boyd" },
    arrived,
    left: arrived + stay,
    labor: stay.seconds() * rng.between(1, 3),
    worked: rng.chance(0.7),
  }
}

pub fn History.window(self) -> Duration { @window_days * 24h }

// The houses, by way of the files.
pub fn History.houses(self) -> List<House> { @folder().houses(@window()) }

// A house under this plan and window, straight from rows that a test has changed.
pub fn History.house_from(self, rows: Rows) -> House {
  plan = @plan()
  houses.rebuild(plan, Lot(plan, rows), @window())
}

pub fn History.plan(self) -> Plan { Folder { plan: @plan_rows() }.read_plan() }

fn History.plan_rows(self) -> List<Text> {
  List.filled_by(@trades.size, work => {
    trade = @trades[work]
    "w{work},{trade.visits},{names(trade.after)},{names(trade.covers)}"
  })
}

pub fn History.folder(self) -> Folder {
  var files = Folder { plan: @plan_rows() }
  for lot in @lots {
    for visit in lot.check_ins {
      seconds = (visit.left - visit.arrived).seconds()
      workers = if seconds == 0 { 1 } else { visit.labor / seconds }
      worked = if visit.worked { "yes" } else { "no" }
      stay = "{stamp(visit.arrived)},{stamp(visit.left)}"
      files.check_ins.push("{lot.name},w{visit.work},{visit.crew},{stay},{workers},{worked}")
    }

    for sign_off in lot.sign_offs {
      start = row_start(lot, sign_off.work, sign_off.at)
      match sign_off.kind {
        :notice => files.completions.push("{start}")
        :passed_inspection => files.inspections.push("{start},pass,,")
      }
    }

    for problem in lot.problems {
      start = row_start(lot, problem.work, problem.at)
      end = "{problem.note},{lot.named_crews.get(problem) else ""}"
      match problem.kind {
        :failed_inspection => files.inspections.push("{start},fail,{end}")
        :damage(none) => files.damage.push("{start},,{end}")
        :damage(some(culprit)) => files.damage.push("{start},w{culprit},{end}")
      }
    }
  }

  files
}

// A row of rates.csv, in cents.
pub data Pay { crew: Text, hourly: Int, minimum: Int }

// Some rates are so low that most shares round to nothing.
pub fn History.draw_pay(self, seed: u64) -> List<Pay> {
  var rng = random.new(seed), pay = List<Pay>()
  for crew in Set.of(@lots.flat_map(lot => lot.check_ins.map(stay => stay.crew))) {
    hourly = [0, 2, 4801, 5550][rng.below(4)]
    pay.push(Pay { crew, hourly, minimum: [0, 1, 10_003][rng.below(3)] })
  }

  pay
}

pub fn rate_rows(pay: [Pay]) -> List<Text> {
  pay.map(row => "{row.crew.upper_ascii()},{amount(row.hourly)},{amount(row.minimum)}")
}

pub fn amount(cents: Int) -> Text {
  "{if cents < 0 { "-" } else { "" }}{cents.abs() / 100}.{(cents.abs() % 100).zero_pad(2)}"
}

fn names(works: [Work]) -> Text { works.map(work => "w{work}").join(";") }
fn row_start(lot: Rows, work: Work, at: Moment) -> Text { "{lot.name},w{work},{stamp(at)}" }
fn stamp(at: Moment) -> Text { "{at}".first_bytes(16) }
