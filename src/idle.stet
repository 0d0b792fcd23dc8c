// The working days on which a house stood empty while a problem played out.
import cost
import ./lots { Visit }

// Days are numbered from January 1, 1970.
pub fn day_of(moment: Moment) -> Int { moment.micros().floor_div(24h.micros()) }

// The days of a chain's first and last records. Only the days in between can be idle.
pub data Span { first: Int, last: Int }

pub data IdleDay { day: Int, charged_to: Size }

// Day 0 was a Thursday.
fn is_weekday(day: Int) -> Bool { day.floor_mod(7) is not 2 | 3 }

// A crew is there on the day that it arrives, and on each day that begins before it leaves.
pub spec fn was_on_site(visit: Visit, day: Int) -> Bool {
  day == day_of(visit.arrived) or visit.arrived.micros() < day * 24h.micros() < visit.left.micros()
}

// The last day on which a crew was there. Leaving at midnight doesn't begin another.
pub fn last_day_of(visit: Visit) -> Int {
  claim every day: Int {
    was_on_site(visit, day) == (day_of(visit.arrived) <= day <= result)
  }

  max(day_of(visit.arrived), (visit.left.micros() - 1).floor_div(24h.micros()))
}

// A day from Monday to Friday on which no crew was at work. Day 4 was a Monday.
pub spec fn stood_empty(visits: [Visit], day: Int) -> Bool {
  (day - 4).floor_mod(7) < 5
    and every visit in visits { not (visit.worked and was_on_site(visit, day)) }
}

// Whether `day` was idle, and the span at `at` is the first that has it.
pub spec fn is_owed_by(visits: [Visit], spans: [Span], at: Int, day: Int) -> Bool {
  0 <= at < spans.size
    and spans[at].first < day < spans[at].last
    and (every before in 0..at { not (spans[before].first < day < spans[before].last) })
    and stood_empty(visits, day)
}

pub spec fn days_owed(visits: [Visit], spans: [Span], at: Int) -> Int {
  span = spans.get(at) else return 0
  range_list(span.first + 1, span.last).count(day => is_owed_by(visits, spans, at, day))
}

fn is_idle(visits: [Visit], day: Int) -> Bool {
  claim result == stood_empty(visits, day)

  is_weekday(day)
    and not visits.any(visit => visit.worked and day_of(visit.arrived) <= day <= last_day_of(visit))
}

// A day that's in several spans is charged to the first.
pub fn idle_days(visits: [Visit], spans: [Span]) -> List<IdleDay> {
  proved require every later, span in spans {
    every before in 0..later { spans[before].first <= span.first }
  }

  // Each span is charged for all the idle days that it's the first to have, and for no others.
  claim every each in result { is_owed_by(visits, spans, each.charged_to, each.day) }
  claim every at in 0..spans.size {
    result.count(each => each.charged_to == at) == days_owed(visits, spans, at)
  }

  // The work depends on the number of records, and not on how far apart their dates are.
  claim cost.steps() <= 10 * (spans.size + 1) * (visits.size + 1)

  // No day is charged twice.
  claim every at in 1..result.size { result[at - 1].day < result[at].day }
  claim every each in result {
    each.charged_to < spans.size
      and spans[each.charged_to].first < each.day < spans[each.charged_to].last
  }

  // No crew was at work on an idle day.
  claim every each in result {
    every visit in visits { not (visit.worked and was_on_site(visit, each.day)) }
  }

  var found = List<IdleDay>(), first_unseen = Int.min_value()
  for charged_to, span in spans {
    invariant every before in 0..charged_to { spans[before].last <= first_unseen }
    invariant first_unseen == Int.min_value()
      or any before in 0..charged_to { spans[before].last == first_unseen }

    // Each span so far has all its days, and the rest have none yet.
    invariant every at in 0..spans.size {
      found.count(each => each.charged_to == at)
        == if at < charged_to { days_owed(visits, spans, at) } else { 0 }
    }

    start = max(span.first + 1, first_unseen)
    for day in start..span.last {
      invariant every at in 0..spans.size {
        at == charged_to
          or found.count(each => each.charged_to == at)
            == if at < charged_to { days_owed(visits, spans, at) } else { 0 }
      }

      invariant found.count(each => each.charged_to == charged_to)
        == range_list(span.first + 1, min(day, span.last))
          .count(seen => is_owed_by(visits, spans, charged_to, seen))

      if is_idle(visits, day) { found.push(IdleDay { day, charged_to }) }
    }

    first_unseen = max(first_unseen, span.last)
  }

  found
}
