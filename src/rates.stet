// What each crew is paid, and so what a visit costs.
import csv
import unicode
import ./lots { Visit }
import ./sheet { Name, Row }

pub type Money = Decimal(2)

// An amount that doesn't fit in Money.
pub data TooLarge {}

pub data NoRate { crew: Text }

type Price = Money where it >= 0
type Rate { hourly: Price, minimum: Price }

// Each crew's rate, by the key of its name.
pub type Rates { by_crew: Map<Text, Rate> }

data RateCells { crew: Name, hourly: Text, minimum: Text }

RateCells is csv.Csv

pub fn Rates.read(text: Str) -> Rates {
  var by_crew = Map<Text, Rate>()
  for row in sheet.read_rows<RateCells>(:rates, text) {
    key = unicode.name_key(row.cells.crew)
    if by_crew.has(key) { fail row.mistake("\"{row.cells.crew}\" is listed twice") }
    by_crew[key] = Rate {
      hourly: read_price(row, "hourly", row.cells.hourly),
      minimum: read_price(row, "minimum", row.cells.minimum),
    }
  }

  Rates { by_crew }
}

fn read_price(row: Row<RateCells>, column: Str, cell: Str) -> Price {
  // Money.read alone would also take +5, .5, 5e1 and 5.000.
  (whole, fraction) = cell.cut('.')
  decimals = fraction else "00"
  if not (is_digits(whole) and is_digits(decimals) and decimals.size <= 2) {
    fail row.mistake("{column}: must be digits with at most two decimals, such as 55.50")
  }

  Price(Money.read(cell) else fail row.mistake("{column}: is too large to work out exactly"))
}

fn is_digits(text: Str) -> Bool {
  not text.is_empty() and text.bytes.all(byte => byte.is_digit())
}

// What a visit costs in cents, however large that is, or none if its crew has no rate.
pub spec fn Rates.cents_for(self, visit: Visit) -> Int? {
  rate = try @by_crew.get(unicode.name_key(visit.crew))
  max((rate.hourly.units * visit.labor + 1800) / 3600, rate.minimum.units)
}

pub fn Rates.cost_of(self, visit: Visit) -> Money {
  claim match @cents_for(visit) {
    none => fails NoRate
    some(cents) if cents > Int.max_value() => fails TooLarge
    some(cents) => succeeds and result.units == cents and result >= 0
  }

  rate = @by_crew.get(unicode.name_key(visit.crew)) else fail NoRate { crew: visit.crew }
  earned = Money(rate.hourly).mul_div(visit.labor, 1h.seconds(), :half_up) else fail TooLarge {}
  max(earned, rate.minimum)
}
