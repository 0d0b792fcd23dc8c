import time
import ./diary
import ./findings { Verdict }
import ./folders { Folder }
import ./history { History, draw }
import ./lots { Rows, Visit }

fn setbacks_after(entries: Str) -> List<Setback> { diary.house(diary.built + entries).setbacks }

fn idle_after(entries: Str) -> List<Int> {
  setbacks_after(entries).map(setback => setback.idle_days)
}

test "weekends and days with any work aren't idle, but a day with only a wasted trip is" {
  expect idle_after("12 8 fail pipes; 16 8 work taps; 17 8 trip pipes; 18 8 work pipes") == [2]
}

test "a crew that left at midnight didn't work on the next day" {
  expect idle_after("9 8 fail pipes; 10 22 work pipes; 13 8 pass pipes") == [2]
  expect idle_after("9 8 fail pipes; 10 23 work pipes; 13 8 pass pipes") == [1]
}

test "a trip that ended at midnight doesn't carry its chain into the next day" {
  expect idle_after("9 8 fail pipes; 11 23 trip pipes") == [1]
}

test "the wait for the next inspection is idle" {
  expect idle_after("9 8 fail pipes; 10 8 work pipes; 10 12 done pipes; 13 8 pass pipes") == [2]
}

test "a day that two problems share goes to the first" {
  expect idle_after("9 8 fail pipes; 10 8 fail wires; 12 8 pass pipes; 16 8 pass wires") == [2, 2]
}

test "a problem that nobody has touched is open, and has cost nothing yet" {
  day = time.Date.parse("2026-03-09")?.day_number() else panic("it's a real date")
  span = Span { first: day, last: day }
  expect setbacks_after("9 8 damage wall; 20 8 work taps")
    == [Setback { chain: Chain { origin: 0 }, span, idle_days: 0, is_open: true }]
}

test "a failed inspection is open until it passes" {
  expect setbacks_after("9 8 fail pipes; 10 8 done pipes")[0].is_open
  expect not setbacks_after("9 8 fail pipes; 10 8 pass pipes")[0].is_open
  expect not setbacks_after("9 8 damage pipes; 10 8 done pipes")[0].is_open
}

type Trade = pipes | wires | wall | paint | taps
type Event = work | trip | done | pass | fail | damage
type Day = Int where 2 <= it <= 20

// With few days and two hours, many records have the same time.
data Record { day: Day, is_afternoon: Bool, event: Event, trade: Trade, culprit: Trade? }

fn Record.hour(self) -> Int {
  if @is_afternoon { 13 } else { 8 }
}

fn Record.entry(self) -> Text {
  detail = match @event {
    :damage => @culprit?.name else ""
    :trip => "other"  // The usual crew may be at work just then.
    else => ""
  }

  "{@day} {@hour()} {@event.name} {@trade.name} {detail}"
}

fn Record.at(self) -> Moment {
  (time.Date.of(2026, 3, @day) else panic("March has 31 days")).start_of_day() + @hour() * 1h
}

fn house_under(plan_rows: [Text], records: [Record]) -> House {
  entries = Set.of(records.map(record => record.entry())).keys()
  folder = Folder { ..diary.folder(entries.join(";")), plan: plan_rows }

  // With no records, the files name no lot.
  folder.houses(5 * 24h).first() else {
    plan = folder.read_plan()
    rebuild(plan, Lot(plan, Rows { name: "1" }), 5 * 24h)
  }
}

fn house_from(records: [Record]) -> House { house_under(diary.plan_rows, records) }

// What the diary's plan says, written out again.
fn needs(trade: Trade) -> List<Trade> {
  match trade {
    :pipes | :wires => []
    :wall => [:pipes, :wires]
    :paint => [:pipes, :wires, :wall]
    :taps => [:paint]
  }
}

// Whether the latest that anyone had heard of this work is that it was finished.
fn was_plainly_ready(records: [Record], trade: Trade, now: Moment) -> Bool {
  news =
    records.filter(record => record.trade == trade and record.event != :trip and record.at() <= now)
  latest = news.map(record => record.at()).max() else return false
  news.all(record => record.at() < latest or record.event is :done | :pass)
}

test "any history keeps the spec's three rules" (records: List<Record>) {
  house = house_from(records)

  painting =
    house.visits.filter(finding => finding.visit.worked and finding.visit.work == Int(Trade.paint))
  expect painting.count(finding => finding.verdict is :first_work | :planned_return)
    == min(painting.size, 2)

  extra = house.visits.filter(finding => finding.verdict.kind() is :rework | :wasted_trip)
  listed = house.setbacks.flat_map(setback => setback.chain.visits) + house.untraced()
  expect listed.size == extra.size and extra.all(finding => listed.has(finding))

  for finding in house.visits {
    :wasted_trip(:premature(waiting_for), _) = finding.verdict else continue
    expect not waiting_for.is_empty()
    for work in waiting_for {
      expect needs(Trade.all[finding.visit.work]).has(Trade.all[work])
      expect not was_plainly_ready(records, Trade.all[work], finding.visit.arrived)
    }
  }
}

type FewDays = Int where 1 <= it <= 4

// The diary's plan, with the same number of days for all its work.
fn plan_of(days: FewDays) -> List<Text> {
  diary.plan_rows.map(row => row.replace("2", "1").replace("1", "{days}"))
}

test "planned visits are the first, then the unexplained, and then the explained" (
  records: List<Record>,
  days: FewDays,
) {
  // One trade comes every third day as well, so that there's always a choice to make.
  trade = each(Trade.all)
  history = records + List.filled_by(6, n => Record {
    day: 3 + 3 * n,
    is_afternoon: false,
    event: :work,
    trade,
    culprit: none,
  })

  judged = house_under(plan_of(days), history).visits

  // With only first work planned, each return that a problem explains has a cause.
  unplanned = house_under(plan_of(1), history).visits
  for work in 0..Trade.all.size {
    working = List
      .filled_by(judged.size, at => at)
      .filter(at => judged[at].visit.worked and judged[at].visit.work == work)
    if working.is_empty() { continue }
    unexplained = working[1..].filter(at => not unplanned[at].is_traced())
    explained = working[1..].filter(at => unplanned[at].is_traced())
    for place, at in [working[0]] + unexplained + explained {
      expect (judged[at].verdict is :first_work | :planned_return) == (place < days)
      expect judged[at].is_traced() == (place >= days and explained.has(at))
    }
  }
}

test "every problem is in one chain" (records: List<Record>) {
  house = house_from(records)
  expect house.setbacks.flat_map(setback => setback.chain.problems()).sorted()
    == List.filled_by(house.lot.problems.size, id => Size(id))
}

test "the order of the rows makes no difference" (records: List<Record>) {
  expect house_from(records) == house_from(records.reversed())
}

// The verdicts and the chains' problems, if every check-in is moved `delay` later. Stays and the
// window get a little longer, so that nothing but an arrival can tie with a sign-off or a problem.
fn outcome_with_delay(drawn: History, delay: Duration) -> (List<Verdict>, List<List<Size>>) {
  var rows = copy drawn.lots[0]
  for edit stay in rows.check_ins {
    stay.arrived += delay
    stay.left += delay + 1m
  }

  plan = drawn.plan()
  house = rebuild(plan, Lot(plan, rows), drawn.window() + 30s)
  (
    house.visits.map(finding => finding.verdict),
    house.setbacks.map(setback => setback.chain.problems()),
  )
}

test "arriving at the time of a sign-off or a problem is the same as just after it" (seed: u64) {
  for count in 5..=60 by 5 {
    drawn = draw(seed, count)
    expect outcome_with_delay(drawn, 0s) == outcome_with_delay(drawn, 1s)
  }
}

test "a helper crew beside each working one changes no other crew's verdict" (seed: u64) {
  for count in 5..=60 by 5 {
    drawn = draw(seed, count)
    var rows = copy drawn.lots[0]
    alone = drawn.house_from(rows).visits
    for stay in drawn.lots[0].check_ins {
      if stay.worked {
        rows.check_ins.push(Visit { ..stay, crew: "{stay.crew} helper" })
      }
    }

    helped = drawn.house_from(rows).visits
    expect helped.filter(finding => not finding.visit.crew.ends_with("helper")) == alone
  }
}

test "later days' records change an earlier verdict only through the choice of planned visits" (
  records: List<Record>,
  today: Day,
) {
  plan = each(diary.plan_rows, plan_of(1), plan_of(2))

  // With two planned visits, this trade's repair gives up its place on the 20th.
  repaired = each(Trade.all)
  history = records
    + each(
      [],
      [(Day(2), Event.work), (3, :damage), (4, :work), (5, :done), (20, :work)].map(
        ((day, event)) => Record { day, is_afternoon: false, event, trade: repaired, culprit: none }
      ),
    )
  in_the_end = house_under(plan, history).visits
  var replanned = List<Trade>()
  for at, so_far in house_under(plan, history.filter(record => record.day <= today)).visits {
    trade = Trade.all[so_far.visit.work]
    if so_far.verdict is :planned_return and in_the_end[at].verdict is :rework(some(_)) {
      replanned.push(trade)
    }

    // A repair that gave up its place in the plan can only bear on wasted trips and on who pays,
    // and only for work that rests on it. judge.tests checks those verdicts.
    expect in_the_end[at].visit == so_far.visit
    if not replanned.any(changed => rests_on(trade, changed)) {
      expect in_the_end[at] == so_far
    } else if in_the_end[at] != so_far {
      expect (so_far.verdict, in_the_end[at].verdict) is (
        :planned_return | :rework(some(_)),
        :rework(some(_)),
      ) | (:wasted_trip(_, _), :wasted_trip(_, _))
    }
  }
}

fn rests_on(trade: Trade, other: Trade) -> Bool {
  trade == other or needs(trade).any(needed => rests_on(needed, other))
}
