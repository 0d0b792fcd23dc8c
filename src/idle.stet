// The working days on which a house stood empty while a problem played out.
import ./lots { Visit, is_in_order_of_arrival }

// Days are numbered from January 1, 1970.
pub fn day_of(moment: Moment) -> Int { moment.micros().floor_div(24h.micros()) }

// The days of a chain's first and last records. Only the days in between can be idle.
pub data Span { first: Int, last: Int }

// A crew is there on the day that it arrives, and on each day that begins before it leaves.
pub spec fn was_on_site(visit: Visit, day: Int) -> Bool {
  day == day_of(visit.arrived) or visit.arrived.micros() < day * 24h.micros() < visit.left.micros()
}

// The last day on which a crew was there. Leaving at midnight doesn't begin another.
pub fn last_day_of(visit: Visit) -> Int {
  claim every day: Int {
    was_on_site(visit, day) == (day_of(visit.arrived) <= day <= result)
  }

  max(day_of(visit.arrived), (visit.left.micros() - 1).floor_div(24h.micros()))
}

// A day from Monday to Friday on which no crew was at work. Day 4 was a Monday.
pub spec fn stood_empty(visits: [Visit], day: Int) -> Bool {
  (day - 4).floor_mod(7) < 5
    and every visit in visits { not (visit.worked and was_on_site(visit, day)) }
}

// Whether `day` was idle, and the span at `at` is the first that has it.
pub spec fn is_owed_by(visits: [Visit], spans: [Span], at: Int, day: Int) -> Bool {
  0 <= at < spans.size
    and spans[at].first < day < spans[at].last
    and (every before in 0..at { not (spans[before].first < day < spans[before].last) })
    and stood_empty(visits, day)
}

pub spec fn days_owed(visits: [Visit], spans: [Span], at: Int) -> Int {
  span = spans.get(at) else return 0
  range_list(span.first + 1, span.last).count(day => is_owed_by(visits, spans, at, day))
}

spec fn empty_days(visits: [Visit], from: Int, to: Int) -> Int {
  range_list(from, to).count(day => stood_empty(visits, day))
}

// Counts from day 4, which was a Monday, so it's negative before that.
fn weekdays_before(day: Int) -> Int { (day - 4).floor_div(7) * 5 + min((day - 4).floor_mod(7), 5) }

// Counts the idle days in `from..to`, which are the weekdays in the gaps between working visits.
// It doesn't walk the calendar, since a placeholder date can be millions of days away.
fn count_idle(visits: [Visit], from: Int, to: Int) -> Int {
  proved require is_in_order_of_arrival(visits)
  claim result == empty_days(visits, from, to)

  if to <= from { return 0 }
  var count = 0, next = from
  for done, visit in visits {
    invariant from <= next <= to and count == empty_days(visits, from, next)
    invariant every day in next..to {
      every seen in visits[..done] { not (seen.worked and was_on_site(seen, day)) }
    }

    if not visit.worked { continue }
    begins = day_of(visit.arrived).clamp(next, to)
    ends = (last_day_of(visit) + 1).clamp(next, to)
    proof across_gap(visits, from, next, begins)
    proof across_stay(visits, from, begins, ends)
    count += weekdays_before(begins) - weekdays_before(next)
    next = ends
  }

  proof across_gap(visits, from, next, to)
  count + weekdays_before(to) - weekdays_before(next)
}

// How many idle days each span is charged for. A day that's in several goes to the first.
pub fn idle_days(visits: [Visit], spans: [Span]) -> List<Int> {
  proved require is_in_order_of_arrival(visits)
  proved require every later, span in spans {
    every before in 0..later { spans[before].first <= span.first }
  }

  // Each span is charged for all the idle days that it's the first to have, and for no others.
  claim result.size == spans.size
  claim every at, count in result { count == days_owed(visits, spans, at) }

  var counts = List<Int>(), first_unseen = Int.min_value()
  for at, span in spans {
    invariant every before in 0..at { spans[before].last <= first_unseen }
    invariant first_unseen == Int.min_value()
      or any before in 0..at { spans[before].last == first_unseen }

    start = max(span.first + 1, first_unseen)
    proof owed_from(visits, spans, at, start, span.last)
    counts.push(count_idle(visits, start, span.last))
    first_unseen = max(first_unseen, span.last)
  }

  counts
}

// No day is charged twice, or outside its span, or when a crew was at work.
pub proof fn is_fairly_owed(visits: [Visit], spans: [Span], at: Int, day: Int) {
  require is_owed_by(visits, spans, at, day)
  claim every other: Int { other == at or not is_owed_by(visits, spans, other, day) }
  claim spans[at].first < day < spans[at].last
  claim every visit in visits { not (visit.worked and was_on_site(visit, day)) }
}

// With no crew at work in `start..end`, all of its weekdays are idle.
proof fn across_gap(visits: [Visit], from: Int, start: Int, end: Int) {
  require from <= start <= end
  require every day in start..end {
    every visit in visits { not (visit.worked and was_on_site(visit, day)) }
  }

  claim empty_days(visits, from, end)
    == empty_days(visits, from, start) + weekdays_before(end) - weekdays_before(start)

  decreases end - start

  if start < end { across_gap(visits, from, start, end - 1) }
}

proof fn across_stay(visits: [Visit], from: Int, start: Int, end: Int) {
  require from <= start <= end, every day in start..end { not stood_empty(visits, day) }
  claim empty_days(visits, from, end) == empty_days(visits, from, start)

  decreases end - start

  if start < end { across_stay(visits, from, start, end - 1) }
}

// If earlier spans have just the days before `start`, this one is owed the idle days from there on.
proof fn owed_from(visits: [Visit], spans: [Span], at: Size, start: Int, end: Int) {
  require at < spans.size, spans[at].first < start
  require every day in spans[at].first + 1..end {
    is_owed_by(visits, spans, at, day) == (start <= day and stood_empty(visits, day))
  }

  claim range_list(spans[at].first + 1, end).count(day => is_owed_by(visits, spans, at, day))
    == empty_days(visits, start, end)

  decreases max(end - spans[at].first, 0)

  if spans[at].first + 1 < end { owed_from(visits, spans, at, start, end - 1) }
}
