// Compares the library with a slow, plain model that counts centavos and days one at a time.
import time { Date }
import ./calendar { Calendar }
import ./contract { Contract, FeeBand, Intervals }
import ./money { Rate, Reais, Rounding }
import ./payout { EarlyRequest, Sale }
import ./split { Remainder }

// Days are counted from this Monday, so that the year's end and a leap day are near.
const start = Date { year: 2027, month: 12, day: 27 }

type Day = Int where 0 <= it <= 150
type Centavos = Int where 1 <= it <= 20_000
type Gap = Int where 1 <= it <= 35
type Hundredths = Int where 0 <= it <= 10_000
type Requests = List<Day?> where 1 <= it.size <= 12

data Case {
  sold: Day,
  centavos: Centavos,
  requests: Requests,  // For each installment, how long after the sale it was asked for.
  holidays: List<Day>,
  gaps: (Gap, Gap)?,  // None for a monthly schedule.
  fee: Hundredths,
  monthly_rate: Hundredths,
  remainder: Remainder,
  rounding: Rounding,
}

data Row { gross: Int, fee: Int, due: Int, paid: Int, discount: Int }

fn date_at(day: Int) -> Date { start.plus_days(day) else panic("the model stays near 2028") }

fn open_day(case: Case, from: Int) -> Int {
  var day = from
  while day % 7 >= 5 or case.holidays.any(holiday => holiday == day) { day += 1 }
  day
}

fn scheduled_day(case: Case, number: Int) -> Int {
  if case.gaps is some((first, then)) { return case.sold + first + then * (number - 1) }

  var day: Int = case.sold, months = 0
  while months < number {
    day += 1
    if date_at(day).day == 1 { months += 1 }
  }

  while date_at(day).day < date_at(case.sold).day and date_at(day + 1).day != 1 { day += 1 }
  day
}

fn rounded(case: Case, numerator: Int, denominator: Int) -> Int {
  below = numerator / denominator
  twice_left = 2 * (numerator % denominator)
  goes_up = match case.rounding {
    :down => false
    :half_up => twice_left >= denominator
    :half_even => twice_left > denominator or (twice_left == denominator and below % 2 == 1)
  }

  if goes_up { below + 1 } else { below }
}

// Deals the centavos out like cards.
fn shares(case: Case) -> List<Int> {
  count = case.requests.size
  var dealt = List<Int>.filled(count, 0), left: Int = case.centavos
  while left >= count {
    for edit share in dealt { share += 1 }
    left -= count
  }

  for turn in 0..left {
    dealt[
      match case.remainder {
        :first => 0
        :last => count - 1
        :spread => turn
      }
    ] += 1
  }

  dealt
}

// Returns none if a discount would be over 100%.
fn model(case: Case) -> List<Row>? {
  var rows = List<Row>()
  for index, gross in shares(case) {
    fee = rounded(case, gross * case.fee, 10_000)
    due = open_day(case, scheduled_day(case, index + 1))
    paid = if case.requests[index] is some(wait) {
      min(open_day(case, case.sold + wait), due)
    } else {
      due
    }

    if case.monthly_rate * (due - paid) > 300_000 { return none }

    discount = rounded(case, (gross - fee) * case.monthly_rate * (due - paid), 300_000)
    rows.push(Row { gross, fee, due, paid, discount })
  }

  rows
}

fn rebuilt(case: Case) -> payout.Payout {
  var sale = Sale {
    date: date_at(case.sold),
    amount: Reais.units(case.centavos),
    installments: case.requests.size,
  }

  for index, request in reverse case.requests {
    if request is some(wait) {
      sale.early.push(EarlyRequest {
        first: index + 1,
        last: index + 1,
        date: date_at(case.sold + wait),
      })
    }
  }

  terms = Contract {
    fees: [FeeBand { from: 1, to: 12, percent: Rate.units(case.fee * 100) }],
    remainder: case.remainder,
    schedule: if case.gaps is some((first, then)) {
      :days(Intervals { first, then })
    } else {
      :monthly
    },
    rounding: case.rounding,
    early_percent_per_month: Rate.units(case.monthly_rate * 100),
  }

  payout.rebuild(sale, terms, Calendar {
    holidays: Map.of(case.holidays, day => (date_at(day), "")),
  })
}

test "a payout matches the model" (case: Case) {
  rows = model(case) else {
    expect rebuilt(case) fails :discount_too_large(_)
    return
  }

  actual = rebuilt(case)
  expect actual.installments.map(
    it => (it.gross.units, it.fee.units, it.due_on, it.paid_on, it.discount.units)
  ) == rows.map(row => (row.gross, row.fee, date_at(row.due), date_at(row.paid), row.discount))

  var deposits = List<(Date, Int)>()
  for day in 0..1000 {
    paid = rows.filter(row => row.paid == day)
    if not paid.is_empty() {
      deposits.push((date_at(day), paid.sum(row => row.gross - row.fee - row.discount)))
    }
  }

  expect actual.deposits.map(it => (it.date, it.amount.units)) == deposits
}
