// The working days on which a house stood empty while a problem played out.
import time
import ./lots { Visit }

// Days are numbered from January 1, 1970.
pub fn day_of(moment: Moment) -> Int { time.date(moment).day_number() }

// The days of a chain's first and last records. Only the days in between can be idle.
pub data Span { first: Int, last: Int }

pub data IdleDay { day: Int, charged_to: Size }

// Day 0 was a Thursday.
fn is_weekday(day: Int) -> Bool { day.floor_mod(7) is not 2 | 3 }

fn is_idle(visits: [Visit], day: Int) -> Bool {
  is_weekday(day)
    and not visits.any(visit => visit.worked and day_of(visit.arrived) <= day <= day_of(visit.left))
}

// `spans` are in the order that they began. A day that's in several is charged to the first.
pub fn idle_days(visits: [Visit], spans: [Span]) -> List<IdleDay> {
  // No day is charged twice.
  claim every at in 1..result.size { result[at - 1].day < result[at].day }
  claim every each in result {
    each.charged_to < spans.size
      and spans[each.charged_to].first < each.day < spans[each.charged_to].last
  }

  // No crew was at work on an idle day.
  claim every each in result {
    every visit in visits {
      not visit.worked or each.day < day_of(visit.arrived) or day_of(visit.left) < each.day
    }
  }

  var found = List<IdleDay>(), first_unseen = Int.min_value()
  for charged_to, span in spans {
    invariant every each in found { each.day < first_unseen }

    for day in max(span.first + 1, first_unseen)..span.last {
      if is_idle(visits, day) { found.push(IdleDay { day, charged_to }) }
    }

    first_unseen = max(first_unseen, span.last)
  }

  found
}
