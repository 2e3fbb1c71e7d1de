import ./contract { Contract, FeeBand, Intervals }
import ./model
import ./payout { Sale }
import ./samples { date, early, four_sales, holidays, sale, sale_with, terms }

fn explained(sale: Sale) -> Text { explain(payout.rebuild(sale, terms(), holidays())) }

test "each deposit is explained from its installments" {
  expect explained(sale_with([early(2, 3, "2027-01-20")])) == """
    Sale of R$ 1.000,00 on Thu 2027-01-07, in 3 installments
      The leftover R$ 0,01 goes on the first installment.
      Installments are due 30 days after the sale, and then every 30 days.
      Fees and discounts are rounded to the nearest centavo, with halves going up.

    Deposit of R$ 620,12 on Wed 2027-01-20
      Installment 2 of 3
        Due on Mon 2027-03-08.
        Paid early by request, on Wed 2027-01-20.
            R$ 333,33  share of the sale
        -     R$ 9,97  card fee, 2,99%
        -    R$ 10,08  early-payment discount, 1,99% a month on R$ 323,36 for 47 days
        =   R$ 313,28  net
      Installment 3 of 3
        Due on Wed 2027-04-07.
        Paid early by request, on Wed 2027-01-20.
            R$ 333,33  share of the sale
        -     R$ 9,97  card fee, 2,99%
        -    R$ 16,52  early-payment discount, 1,99% a month on R$ 323,36 for 77 days
        =   R$ 306,84  net

    Deposit of R$ 323,37 on Wed 2027-02-10
      Installment 1 of 3
        Due on Wed 2027-02-10, moved from Sat 2027-02-06 (weekend, Carnaval).
            R$ 333,34  share of the sale
        -     R$ 9,97  card fee, 2,99%
        =   R$ 323,37  net

    In all
          R$ 1.000,00  sale
        -    R$ 29,91  card fees
        -    R$ 26,60  early-payment discounts
        =   R$ 943,49  deposited

    """
}

test "a request that moved, or that gained nothing, says so" {
  text = explained(sale_with([early(1, 2, "2027-02-09")]))
  expect text.contains("Requested for Tue 2027-02-09, which gains no days, so there's no discount.")
  expect text.contains("by request, on Wed 2027-02-10, moved from Tue 2027-02-09 (Carnaval).")
}

test "the terms are the contract's own" {
  monthly = Contract { ..terms(), schedule: :monthly, rounding: :down }
  text = explain(payout.rebuild(Sale { ..sale(), amount: 900 }, monthly, holidays()))
  expect text.contains("due monthly") and text.contains("rounded down")
  expect not text.contains("leftover")
}

test "a holiday may have no name, and its name can't control the terminal" {
  unusual = calendar.parse("2027-03-08\n2027-04-07 A\u{1b}[J")
  text = explain(payout.rebuild(sale(), terms(), unusual))
  expect text.contains("moved from Mon 2027-03-08 (holiday).")
  expect text.contains("moved from Wed 2027-04-07 (A") and not text.contains("\u{1b}")
}

test "a year that the calendar leaves out gets a warning" {
  long = Sale { ..sale(), date: date("2027-06-01"), installments: 12 }
  expect explained(long).contains("Warning: the calendar lists no holidays in 2028,")

  // The due date sets the discount, so its year matters even if everything is paid before it.
  expect explained(Sale { ..long, early: [early(1, 12, "2027-06-02")] }).contains("in 2028,")
}

// Its latest holiday isn't on its last line.
const to_new_year = """
  2028-01-01 Confraternização Universal
  2027-02-08 Carnaval
  2027-02-09 Carnaval
  2027-12-25 Natal
  """

const after_new_year =
  "Warning: the calendar lists no holidays after 2028-01-01, so dates and discounts may be wrong.\n"

const none_in_2029 =
  "Warning: the calendar lists no holidays in 2029, so dates and discounts may be wrong.\n"

// What follows the totals, for a sale on 2027-12-30 and a calendar that stops on New Year's Day.
fn after_totals(count: Int, first: Int, then: Int, requests: [payout.EarlyRequest] = []) -> Text {
  late = Sale { ..sale_with(requests), date: date("2027-12-30"), installments: count }
  spaced = Contract { ..terms(), schedule: :days(Intervals { first, then }) }
  text = explain(payout.rebuild(late, spaced, calendar.parse(to_new_year)))
  text.cut_text("deposited\n").1 else panic("an explanation has totals")
}

test "a calendar that stops on New Year's Day gets a warning for Carnival" {
  expect after_totals(2, first: 30, then: 30) == "\n{after_new_year}"
}

test "a calendar reaches to the end of its latest holiday's month" {
  expect after_totals(1, first: each(30, 32), then: 30) == ""  // Both are due on 2028-01-31.
  expect after_totals(1, first: 33, then: 30) == "\n{after_new_year}"
}

test "the warning for a year with no holidays comes first" {
  expect after_totals(2, first: 33, then: 365) == "\n{none_in_2029}{after_new_year}"
  expect after_totals(2, first: 32, then: 400) == "\n{none_in_2029}"
}

test "a due date alone, or a payment alone, can be past the calendar's last month" {
  expect after_totals(1, 60, 30, [early(1, 1, "2028-01-03")]) == "\n{after_new_year}"
  expect after_totals(1, 400, 30, [early(1, 1, "2028-02-28")]) == "\n{none_in_2029}{after_new_year}"
}

test "over a thousand days can't be read as about one" {
  long_terms = Contract { ..terms(), fees: [FeeBand { from: 1, to: 36, percent: 3 }] }
  long = Sale { ..sale_with([early(36, 36, "2027-01-20")]), amount: 3600, installments: 36 }
  expect explain(payout.rebuild(long, long_terms, holidays()))
    .contains("1,99% a month on R$ 97,00 for 1069 days")
}

// What a line has to say, in order. It may have other words, but no other figure.
type Phrases = List<Text>

fn says(line: Str, phrases: Phrases) -> Bool {
  var rest = line
  for phrase in phrases {
    (skipped, some(after)) = rest.cut_text(phrase) else return false
    if skipped.bytes.any(byte => byte.is_digit()) { return false }
    rest = after
  }

  not rest.bytes.any(byte => byte.is_digit())
}

fn dated(label: Str, from: Date, to: Date) -> Phrases {
  if from == to { [label, day(to)] } else { [label, day(to), "moved from", day(from)] }
}

fn expected_sales(payout: Payout) -> List<Phrases> {
  sale = payout.sales[0]
  place = payout.contract.remainder.description
  if sale.id is not none { return [["{payout.sales.size} sale"], ["Leftover", place]] }

  var lines: List<Phrases> = [["Sale", reais(sale.amount), day(sale.date), "{sale.installments}"]]
  leftover = sale.amount.units - sale.amount.units / sale.installments * sale.installments
  if leftover > 0 {
    lines.push(["leftover", reais(Reais.units(leftover)), place])
  }

  lines
}

fn expected_terms(payout: Payout) -> List<Phrases> {
  var lines = expected_sales(payout)
  lines.push(match payout.contract.schedule {
    :days(intervals) => [days(intervals.first), "after the sale", days(intervals.then)]
    :monthly => ["monthly"]
  })

  lines.push(["rounded", payout.contract.rounding.description])
  lines
}

fn expected_installment(it: Installment, sale: Sale, fixed_fee: Amount) -> List<Phrases> {
  is_early = it.paid_on < it.due_on
  var lines: List<Phrases> = [["Installment", "{it.number} of {sale.installments}"]]
  if sale.id is some(id) {
    lines[0] += ["of sale {id} ", reais(sale.amount), day(sale.date)]
  }

  lines.push(dated("Due", it.scheduled_on, it.due_on))
  if it.requested_on is some(requested) {
    lines.push(
      if is_early {
        dated("Paid early", requested, it.paid_on)
      } else {
        ["Requested", day(requested), "no discount"]
      }
    )
  }

  lines.push([reais(it.gross), "share"])
  var fee_line: Phrases = ["-", reais(it.fee), "card fee", percent(it.fee_percent)]
  if it.number == 1 and fixed_fee > 0 { fee_line += ["plus a fixed", reais(fixed_fee)] }
  lines.push(fee_line)
  if is_early {
    gained = days(it.due_on.day_number() - it.paid_on.day_number())
    basis = reais(it.gross - it.fee)
    lines.push(["-", reais(it.discount), "discount", percent(it.discount_percent), basis, gained])
  }

  lines.push(["=", reais(it.gross - it.fee - it.discount), "net"])
  lines
}

fn expected_deposits(payout: Payout, on: Date?) -> List<Phrases> {
  var lines = List<Phrases>()
  for deposit in payout.deposits.filter(it => it.date == (on else it.date)) {
    lines.push(["Deposit", reais(deposit.amount), day(deposit.date)])
    for sale in payout.sales {
      for it in payout.installments.filter(
        it => it.paid_on == deposit.date and it.sale == sale.id
      ) {
        lines += expected_installment(it, sale, payout.contract.fixed_fee)
      }
    }
  }

  if on is some(asked) and lines.is_empty() { return [["No deposit", day(asked)]] }

  shown = payout.installments.filter(it => it.paid_on == (on else it.paid_on))
  sold: Reais = if on is none {
    payout.sales.sum(it => it.amount)
  } else {
    shown.sum(it => it.gross)
  }

  fees = shown.sum(it => it.fee)
  discounts = shown.sum(it => it.discount)
  lines.push(["In all"])
  lines.push([reais(sold), "sale"])
  lines.push(["-", reais(fees), "card fees"])
  lines.push(["-", reais(discounts), "discounts"])
  lines.push(["=", reais(sold - fees - discounts), "deposited"])
  lines
}

fn expected_lines(payout: Payout, on: Date?) -> List<Phrases> {
  var lines = expected_terms(payout) + expected_deposits(payout, on)
  unlisted = [2027, 2028, 2029].filter(year => {
    payout.installments.any(it => it.paid_on.year == year or it.due_on.year == year)
      and not payout.calendar.holidays.keys().any(holiday => holiday.year == year)
  })

  if not unlisted.is_empty() {
    lines.push(["Warning", unlisted.map(year => "{year}").join(", ")])
  }

  if payout.calendar.holidays.keys().sorted().last() is some(latest) {
    reach = latest.with_day(time.days_in_month(latest.year, latest.month))
    year_end = date("{latest.year}-12-31")
    if payout.installments.any(
      it => reach < it.paid_on <= year_end or reach < it.due_on <= year_end
    ) {
      lines.push(["Warning", "after {latest}"])
    }
  }

  lines
}

fn expect_own_figures(payout: Payout, on: Date? = none) {
  lines = explain(payout, on).lines().filter(line => not line.is_empty()).map(line => "{line}")
  expected = expected_lines(payout, on)
  expect lines.size == expected.size
  for index, line in lines { expect says(line, expected[index]) }
}

test "every amount, rate and date in an explanation is the payout's" (seed: u64) {
  expect_own_figures(model.rebuilt(model.busy_case(seed)))
}

test "an explanation has the payout's figures for a sale of any size" (
  seed: u64,
  amount: payout.SaleAmount,
) {
  small = model.rebuilt(model.busy_case(seed))
  half_share = Reais.units(amount.units / small.sales[0].installments / 2)
  bearable = Contract { ..small.contract, fixed_fee: min(small.contract.fixed_fee, half_share) }
  expect_own_figures(payout.rebuild(Sale { ..small.sales[0], amount }, bearable, small.calendar))
}

test "an explanation of many sales has their figures, for every day or for one" (seed: u64) {
  bundle = model.busy_bundle(seed)
  paid_on = bundle.deposits[Int(seed % u64(bundle.deposits.size))].date
  for on in [none, some(paid_on), paid_on.plus_days(1)] { expect_own_figures(bundle, on) }
}

test "one day's amounts line up to the width of all the sales' total" {
  bundle = samples.four_sales_payout()
  expect explain(bundle, on: date("2027-03-09")) == """
    4 sales
      Leftover centavos go on the first installment.
      Installments are due 30 days after the sale, and then every 30 days.
      Fees and discounts are rounded to the nearest centavo, with halves going up.

    Deposit of R$ 48,50 on Tue 2027-03-09
      Installment 2 of 2 of sale C-9 (R$ 99,99 on Fri 2027-01-08)
        Due on Tue 2027-03-09.
             R$ 49,99  share of the sale
        -     R$ 1,49  card fee, 2,99%
        =    R$ 48,50  net

    In all
             R$ 49,99  shares of sales
        -     R$ 1,49  card fees
        -     R$ 0,00  early-payment discounts
        =    R$ 48,50  deposited

    """
}

test "a list of one sale is explained as a longer one is" {
  text = explain(payout.rebuild_all([four_sales()[0]], terms(), holidays()))
  expect text.starts_with("1 sale\n  Leftover centavos go") and text.contains("of sale B2 (")
}
