import time

type Day = Int where -15 <= it <= 15
type Length = Int where 0 <= it <= 12

fn noon(day: Int) -> Moment { Moment.epoch() + day * 24h + 12h }

test "idle days match a walk through the calendar" (
  stays: List<(Day, Bool, Bool)>,
  periods: List<(Day, Length)>,
) {
  var visits = List<Visit>(), busy = Set<Int>()
  for (day, is_overnight, worked) in stays.sorted() {
    last = if is_overnight { day + 1 } else { day }
    visits.push(Visit {
      work: 0,
      crew: "a",
      arrived: noon(day),
      left: noon(last),
      labor: 0,
      worked,
    })

    if worked { busy.extend([day, last]) }
  }

  spans = periods.sorted().map(((first, length)) => Span { first, last: first + length })
  var expected = List.filled(spans.size, 0)
  for day in -20..40 {
    if busy.has(day) or time.date(noon(day)).weekday() > 5 { continue }
    charged_to = spans.find_where(span => span.first < day < span.last) else continue
    expected[charged_to] += 1
  }

  expect idle_days(visits, spans) == expected
}

// A walk through this many days would never finish.
test "idle days are counted in a span and a stay of any length" (
  extra_weeks: u32,
  busy_weeks: u16,
) {
  (monday, weeks) = (4, 1_000_000_000_000 + Int(extra_weeks))
  left = noon(monday + 7 * Int(busy_weeks))
  stay = Visit { work: 0, crew: "a", arrived: noon(monday), left, labor: 0, worked: true }
  expect idle_days([stay], [Span { first: monday, last: monday + 7 * weeks + 1 }])
    == [5 * (weeks - busy_weeks)]
}

test "a day runs from midnight to midnight, in any year" {
  (year, month, day) = each((0, 1, 1), (1969, 12, 31), (1970, 1, 1), (2028, 2, 29), (9999, 12, 31))
  date = time.Date.of(year, month, day) else panic("it's a real date")
  expect day_of(date.start_of_day() + each(0s, 24h - 1us)) == date.day_number()
}
