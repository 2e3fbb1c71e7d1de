// Compares the library with a slow, plain model that counts centavos and days one at a time.
import random
import time { Date }
import ./calendar { Calendar }
import ./contract { Contract, FeeBand, Intervals }
import ./money { Rate, Reais, Rounding }
import ./payout { EarlyRequest, Sale }
import ./split { Remainder }

// Days are counted from this Monday, so that the year's end and a leap day are near.
const start = Date { year: 2027, month: 12, day: 27 }

type Day = Int where 0 <= it <= 150
type Centavos = Int where 1 <= it <= 20_000
type FixedFee = Int where 0 <= it <= 300
type Gap = Int where 1 <= it <= 35
type Hundredths = Int where 0 <= it <= 10_000

type Wish =
  | on_time
  | asked(Day)     // A new request, for this long after the sale.
  | like_previous  // The previous installment's request, if it has one, covers this one too.

type Wishes = List<Wish> where 1 <= it.size <= 12

// A band starts where the one before it ends, and the last one runs to 12 installments or more.
data Band { width: Width, fee: Hundredths }
type Width = Int where 1 <= it <= 4
type Bands = List<Band> where 1 <= it.size <= 6

pub data Case {
  sold: Day,
  centavos: Centavos,
  wishes: Wishes,  // One for each installment.
  holidays: List<Day>,
  gaps: (Gap, Gap)?,  // None for a monthly schedule.
  bands: Bands,
  is_reversed: Bool,  // Whether the bands and the requests are given last to first.
  monthly_rate: Hundredths,
  remainder: Remainder,
  rounding: Rounding,
  fixed_fee: FixedFee,
}

// Generated values lean toward the small and the extreme, so a plain Case seldom has several bands,
// ranges and discounts at once. One that's drawn evenly from a seed often does. Its rates and its
// fixed fee are low enough that it's never refused.
pub fn busy_case(seed: u64) -> Case {
  var rng = random.new(seed)
  drawn = Case {
    sold: rng.between(0, 150),
    centavos: rng.between(1, 20_000),
    wishes: List.filled_by(rng.between(1, 12), _ => match rng.below(3) {
      0 => Wish.on_time
      1 => Wish.asked(rng.between(0, 150))
      else => Wish.like_previous
    }),
    holidays: List.filled_by(rng.between(0, 40), _ => rng.between(0, 150)),
    gaps: if rng.chance(0.5) { (rng.between(1, 35), rng.between(1, 35)) } else { none },
    bands: List.filled_by(rng.between(1, 6), _ => Band {
      width: rng.between(1, 4),
      fee: rng.between(0, 900),
    }),
    is_reversed: rng.chance(0.5),
    monthly_rate: rng.between(0, 500),
    remainder: rng.choice(Remainder.all) else never,
    rounding: rng.choice(Rounding.all) else never,
    fixed_fee: if rng.chance(0.5) { rng.between(1, 300) } else { 0 },
  }

  with_bearable_fee([drawn])[0]
}

// Lowers the fixed fee that these cases share, if one of them couldn't bear it.
fn with_bearable_fee(cases: [Case]) -> List<Case> {
  var fixed_fee = cases[0].fixed_fee
  for case in cases {
    gross = shares(case)[0]
    fixed_fee = min(fixed_fee, gross - percentage_fee(case, gross))
  }

  cases.map(case => Case { ..case, fixed_fee })
}

data Row { gross: Int, fee: Int, due: Int, paid: Int, discount: Int }

fn date_at(day: Int) -> Date { start.plus_days(day) else panic("the model stays near 2028") }

fn open_day(case: Case, from: Int) -> Int {
  var day = from
  while day % 7 >= 5 or case.holidays.any(holiday => holiday == day) { day += 1 }
  day
}

fn scheduled_day(case: Case, number: Int) -> Int {
  if case.gaps is some((first, then)) { return case.sold + first + then * (number - 1) }

  var day: Int = case.sold, months = 0
  while months < number {
    day += 1
    if date_at(day).day == 1 { months += 1 }
  }

  while date_at(day).day < date_at(case.sold).day and date_at(day + 1).day != 1 { day += 1 }
  day
}

fn rounded(case: Case, numerator: Int, denominator: Int) -> Int {
  below = numerator / denominator
  twice_left = 2 * (numerator % denominator)
  goes_up = match case.rounding {
    :down => false
    :half_up => twice_left >= denominator
    :half_even => twice_left > denominator or (twice_left == denominator and below % 2 == 1)
  }

  if goes_up { below + 1 } else { below }
}

// Deals the centavos out like cards.
fn shares(case: Case) -> List<Int> {
  count = case.wishes.size
  var dealt = List<Int>.filled(count, 0), left: Int = case.centavos
  while left >= count {
    for edit share in dealt { share += 1 }
    left -= count
  }

  for turn in 0..left {
    dealt[
      match case.remainder {
        :first => 0
        :last => count - 1
        :spread => turn
      }
    ] += 1
  }

  dealt
}

fn fee_rate(case: Case) -> Int {
  by_count = case.bands.flat_map(band => List.filled(band.width, band.fee))
  by_count[min(case.wishes.size, by_count.size) - 1]
}

fn percentage_fee(case: Case, gross: Int) -> Int { rounded(case, gross * fee_rate(case), 10_000) }

fn requested_day(case: Case, index: Int) -> Int? {
  match case.wishes[index] {
    :on_time => none
    :asked(wait) => case.sold + wait
    :like_previous => if index == 0 { none } else { requested_day(case, index - 1) }
  }
}

type Refusal = fee_above_share | discount_above_all

fn model(case: Case) -> List<Row> {
  var rows = List<Row>()
  for index, gross in shares(case) {
    fee = percentage_fee(case, gross) + if index == 0 { case.fixed_fee } else { 0 }
    if fee > gross { fail Refusal.fee_above_share }

    due = open_day(case, scheduled_day(case, index + 1))
    paid = if requested_day(case, index) is some(day) { min(open_day(case, day), due) } else { due }

    if case.monthly_rate * (due - paid) > 300_000 { fail Refusal.discount_above_all }

    discount = rounded(case, (gross - fee) * case.monthly_rate * (due - paid), 300_000)
    rows.push(Row { gross, fee, due, paid, discount })
  }

  rows
}

fn requests(case: Case) -> List<EarlyRequest> {
  var listed = List<EarlyRequest>()
  for index, wish in case.wishes {
    if wish is :asked(wait) {
      followers = case.wishes[index + 1..]
      joined = followers.find_where(next => next is not :like_previous) else followers.size
      date = date_at(case.sold + wait)
      listed.push(EarlyRequest { first: index + 1, last: index + 1 + joined, date })
    }
  }

  if case.is_reversed { listed.reversed() } else { listed }
}

fn fee_table(case: Case) -> List<FeeBand> {
  var listed = List<FeeBand>(), from = 1
  for index, band in case.bands {
    to = max(from + band.width - 1, if index == case.bands.size - 1 { 12 } else { 0 })
    listed.push(FeeBand { from, to, percent: Rate.units(band.fee * 100) })
    from = to + 1
  }

  if case.is_reversed { listed.reversed() } else { listed }
}

fn sale_of(case: Case) -> Sale {
  Sale {
    date: date_at(case.sold),
    amount: Reais.units(case.centavos),
    installments: case.wishes.size,
    early: requests(case),
  }
}

pub fn rebuilt(case: Case) -> payout.Payout {
  terms = Contract {
    fees: fee_table(case),
    remainder: case.remainder,
    schedule: if case.gaps is some((first, then)) {
      :days(Intervals { first, then })
    } else {
      :monthly
    },
    rounding: case.rounding,
    early_percent_per_month: Rate.units(case.monthly_rate * 100),
    fixed_fee: Reais.units(case.fixed_fee),
  }

  payout.rebuild(sale_of(case), terms, Calendar {
    holidays: Map.of(case.holidays, day => (date_at(day), "")),
  })
}

// Their order in a file isn't their order in ASCII, and two differ only by case.
const ids = ["b", "B", "9", "A-1", "10"]

// Sales under one contract and calendar, which are made within days so that they share deposits.
fn busy_cases(seed: u64) -> List<Case> {
  var rng = random.stream(seed, 2)
  first = busy_case(seed)
  drawn = List.filled_by(rng.between(1, ids.size), index => {
    other = busy_case(seed +% u64(index))
    sold = rng.between(max(first.sold - 3, 0), first.sold)
    Case { ..first, sold, centavos: other.centavos, wishes: other.wishes }
  })

  with_bearable_fee(drawn)
}

pub fn busy_bundle(seed: u64) -> payout.Payout {
  cases = busy_cases(seed)
  first = rebuilt(cases[0])
  sales = List.filled_by(cases.size, index => Sale { ..sale_of(cases[index]), id: ids[index] })
  payout.rebuild_all(sales, first.contract, first.calendar)
}

fn expect_matches_model(case: Case) {
  rows = model(case) catch refusal {
    match refusal {
      :fee_above_share => { expect rebuilt(case) fails :fixed_fee_too_large }
      :discount_above_all => { expect rebuilt(case) fails :discount_too_large(_) }
    }

    return
  }

  expect_rows(rebuilt(case), rows)
}

fn expect_rows(actual: payout.Payout, rows: [Row]) {
  expect actual.installments.map(
    it => (it.gross.units, it.fee.units, it.due_on, it.paid_on, it.discount.units)
  ) == rows.map(row => (row.gross, row.fee, date_at(row.due), date_at(row.paid), row.discount))

  var deposits = List<(Date, Int)>()
  for day in 0..1000 {
    paid = rows.filter(row => row.paid == day)
    if not paid.is_empty() {
      deposits.push((date_at(day), paid.sum(row => row.gross - row.fee - row.discount)))
    }
  }

  expect actual.deposits.map(it => (it.date, it.amount.units)) == deposits
}

test "a payout matches the model" (case: Case) {
  expect_matches_model(case)

  // A plain Case is often too small for its fixed fee, which would hide all else about it.
  expect_matches_model(Case { ..case, fixed_fee: 0 })
}

test "a busy payout matches the model" (seed: u64) { expect_matches_model(busy_case(seed)) }

test "busy cases often have a later fee band, and a range of discounted installments" {
  rich = List.filled_by(200, seed => busy_case(u64(seed))).count(case => {
    rows = model(case) catch _ { return false }
    fee_rate(case) != case.bands[0].fee and requests(case).any(request => {
      rows[request.first - 1..request.last].count(row => row.discount > 0) > 1
    })
  })

  expect rich >= 40
}

test "many sales are each paid what the model pays them alone" (seed: u64) {
  rows = busy_cases(seed).flat_map(case => model(case))
  expect_rows(busy_bundle(seed), rows)
}

test "busy bundles often have a deposit that two sales share" {
  sharing = List.filled_by(200, seed => busy_bundle(u64(seed)).installments).count(all => {
    all.any(one => all.any(other => one.paid_on == other.paid_on and one.sale != other.sale))
  })

  expect sharing >= 80
}
