// Rebuilds what a merchant should be paid for one sale or many. It's the library's main entry
// point.
pub module

part payout/bundle
part payout/rules

import time { Date }
import ./calendar { Calendar }
import ./contract { Contract }
import ./deposits { Deposit }
import ./money { Amount, Percent, Reais, Rounding }
import ./split { Count }
import ./wording

pub type SaleAmount = Reais where it > 0, "must be above zero"

pub type SaleId = Text where is_id(it), "must be one or more ASCII letters, digits, - or _"

// A `where` can't take its message from a constant, so it's repeated here. A test in record.tests
// keeps the two the same.
internal const id_hint = "must be one or more ASCII letters, digits, - or _"

fn is_id(text: [u8]) -> Bool {
  not text.is_empty() and text.all(byte => byte is 'a'..='z' | 'A'..='Z' | '0'..='9' | '-' | '_')
}

// An early-payment rate is for a month of this many days.
const days_per_month = 30

// The merchant asked to receive the installments from `first` to `last`, inclusive, on `date`.
pub data EarlyRequest { first: Count, last: Count, date: Date } where first <= last

fn EarlyRequest.covers(self, number: Int) -> Bool { @first <= number <= @last }

pub data Sale {
  id: SaleId? = none,  // A sale that's checked on its own has none.
  date: Date,
  amount: SaleAmount,
  installments: Count,
  early: List<EarlyRequest> = [],
}

pub data Installment {
  sale: SaleId? = none,
  number: Count,
  gross: Amount,
  fee_percent: Percent,
  fee: Amount,            // The whole card fee, with any fixed part.
  fixed_fee: Amount = 0,  // That part, which only installment 1 has.
  scheduled_on: Date,     // What the contract's schedule gives, which may not be a business day.
  due_on: Date,
  requested_on: Date?,  // The date that the merchant asked for, even if that gained nothing.
  paid_on: Date,
  discount_percent: Percent,  // For each month. It's 0 unless the installment is paid early.
  discount: Amount,
} where discount <= gross - fee

pub fn Installment.after_fee(self) -> Amount { @gross - @fee }

// Other claims rely on the next two functions, so each has a claim of its own.
pub fn Installment.net(self) -> Amount {
  claim result.units + @fee.units + @discount.units == @gross.units

  @after_fee() - @discount
}

pub fn Installment.days_early(self) -> Int {
  claim @paid_on.day_number() + result == @due_on.day_number()

  time.days_between(@paid_on, @due_on)
}

// A payout keeps what it was worked out from, so that it can be explained.
pub type Payout {
  pub readonly sales: List<Sale>,
  pub readonly contract: Contract,
  pub readonly calendar: Calendar,
  pub readonly installments: List<Installment>,  // In order of their sales, and then by number.
  pub readonly deposits: List<Deposit>,          // In order of their dates.
  starts: Map<SaleId?, Size>,                    // Where each sale's installments start.
}
  claim are_indexed(@installments, @starts)

spec fn are_indexed(installments: [Installment], starts: Map<SaleId?, Size>) -> Bool {
  every at, installment in installments {
    starts.get(installment.sale) is some(start) and start + installment.number - 1 == at
  }
}

// Finds an installment in `installments`. No two have the same sale and number.
pub fn Payout.position(self, sale: SaleId?, number: Count) -> Size? {
  claim if result is some(at) { at < @installments.size }
  claim every at, installment in @installments {
    (result == at) == (installment.sale == sale and installment.number == number)
  }

  start = try @starts.get(sale)
  if number > @installments.size - start { return none }

  at = start + number - 1
  if @installments[at].sale == sale and @installments[at].number == number { at } else { none }
}

// Returns a number that's lower for an earlier sale, or none if the payout doesn't have this one.
// It's the position of the sale's first installment, since those are in the sales' order.
internal fn Payout.place_of_sale(self, sale: SaleId?) -> Size? { @position(sale, 1) }

// This is false only for a single sale that's checked on its own.
pub fn Payout.has_ids(self) -> Bool { @sales.any(sale => sale.id is not none) }

pub type Problem =
  | no_fee_band(installments: Count)
  | fixed_fee_too_large
  | past_calendar
  | no_such_installment(number: Count)
  | requested_before_sale(date: Date)
  | requested_twice(number: Count)
  | no_early_rate
  | discount_too_large(number: Count)

pub Problem is Shown {
  fn text(self) -> Text {
    match self {
      :no_fee_band(count) => "the fee table has no rate for a sale in {wording.installments(count)}"
      :fixed_fee_too_large => "with the contract's fixed_fee, the card fee on installment 1 would be more than its share of the sale"
      :past_calendar => "a payment would fall after the year 9999"
      :no_such_installment(number) => "the sale has no installment {number} to pay early"
      :requested_before_sale(date) => "the early payment on {date} is before the sale"
      :requested_twice(number) => "installment {number} is in more than one early payment"
      :no_early_rate => "the contract has no rate for early payment"
      :discount_too_large(number) =>
        "the discount on installment {number} would be over 100%, so check the contract's rate"
    }
  }
}

pub fn rebuild(sale: Sale, contract: Contract, calendar: Calendar) -> Payout fails Problem {
  // This carries the claims of `installments_of` over to the payout.
  claim if succeeds {
    result.installments == installments_of(sale, contract, calendar)
  }

  // A payout is explained by the inputs that it really came from.
  claim if succeeds {
    result.sales == [sale] and result.contract == contract and identical(result.calendar, calendar)
  }

  // A valid sale always gets its payout, since the reason for a refusal is always true.
  claim if fails problem { has_problem(sale, contract, calendar, problem) }
  claim never panics
  claim terminates

  // A sale that has any of those problems is refused.
  claim if succeeds {
    every problem: Problem { not has_problem(sale, contract, calendar, problem) }
  }

  // Nobody is refused over a fixed fee that their contract doesn't have.
  claim if fails problem { problem != :fixed_fee_too_large or contract.fixed_fee > 0 }

  // No deposit is dated on a weekend or a listed holiday.
  claim if succeeds {
    every deposit in result.deposits {
      deposit.date.weekday() is not (6 | 7) and not calendar.holidays.has(deposit.date)
    }
  }

  // Every centavo of the sale is a fee, a discount or part of a deposit.
  claim if succeeds {
    result.deposits.sum(deposit => deposit.amount.units)
        + result.installments.sum(installment => installment.fee.units + installment.discount.units)
      == sale.amount.units
  }

  // What's deposited on a day is what's left of the installments that are paid on it.
  claim if succeeds {
    every date: Date {
      deposits.centavos_on(result.deposits, date) == net_on(result.installments, date)
    }
  }

  claim if succeeds { has_one_deposit_a_day(result.deposits, result.installments) }

  // No deposit is dated before the sale.
  claim if succeeds {
    every deposit in result.deposits { deposit.date >= sale.date }
  }

  installments = installments_of(sale, contract, calendar)
  var starts = Map<SaleId?, Size>()
  starts[sale.id] = 0
  Payout {
    sales: [sale],
    contract,
    calendar,
    deposits: deposits_of(installments),
    installments,
    starts,
  }
}

fn installments_of(sale: Sale, contract: Contract, calendar: Calendar) -> List<Installment> {
  // The installments add up to the sale, and the remainder is where the contract puts it.
  claim if succeeds {
    result.size == sale.installments
      and result.sum(installment => installment.gross.units) == sale.amount.units
      and every index, installment in result {
        installment.sale == sale.id
          and installment.number == index + 1
          and installment.gross.units
            == split.share(sale.amount.units, sale.installments, contract.remainder, index)
      }
  }

  claim if succeeds {
    every installment in result {
      has_right_fee(installment, sale, contract)
        and has_right_due_date(installment, sale, contract, calendar)
        and has_right_payment_date(installment, sale, calendar)
        and has_right_discount(installment, contract)
    }
  }

  claim if succeeds {
    every installment in result { does_no_harm(installment, sale, calendar) }
  }

  claim if fails problem { has_problem(sale, contract, calendar, problem) }
  claim if succeeds {
    every problem: Problem { not has_problem(sale, contract, calendar, problem) }
  }

  for request in sale.early {
    if request.last > sale.installments { fail Problem.no_such_installment(request.last) }
    if request.date < sale.date { fail Problem.requested_before_sale(request.date) }
  }

  fee_percent =
    contract.fee_percent(sale.installments) else fail Problem.no_fee_band(sale.installments)

  // This comes first so that an absurd count is refused before memory is set aside for it.
  if contract.schedule.date_of(sale.date, sale.installments) is none { fail Problem.past_calendar }

  var installments = List<Installment>()
  for index, gross in split.divide(sale.amount, sale.installments, contract.remainder) {
    invariant every done in 1..=index { is_payable(sale, contract, calendar, done) }

    installments.push(installment_of(sale, contract, calendar, index + 1, gross, fee_percent))
  }

  installments
}

fn installment_of(
  sale: Sale,
  contract: Contract,
  calendar: Calendar,
  number: Count,
  gross: Amount,
  fee_percent: Percent,
) -> Installment {
  require number <= sale.installments
  proved require gross.units
    == split.share(sale.amount.units, sale.installments, contract.remainder, number - 1)
  proved require contract.fee_percent(sale.installments) == fee_percent
  proved require every request in sale.early { request.date >= sale.date }
  claim if succeeds {
    result.sale == sale.id and result.number == number and result.gross == gross
  }

  claim if succeeds { has_right_fee(result, sale, contract) }
  claim if succeeds { has_right_due_date(result, sale, contract, calendar) }
  claim if succeeds { has_right_payment_date(result, sale, calendar) }
  claim if succeeds { has_right_discount(result, contract) }
  claim if succeeds { does_no_harm(result, sale, calendar) }
  claim if succeeds { is_payable(sale, contract, calendar, number) }
  claim if fails problem { has_problem(sale, contract, calendar, problem) }

  percentage_fee = money.portion(gross, fee_percent.units, money.whole, contract.rounding)
  fixed_fee: Amount = if number == 1 { contract.fixed_fee } else { 0 }

  // Taking more than the share would leave the merchant owing money.
  if fixed_fee > gross - percentage_fee { fail Problem.fixed_fee_too_large }

  fee = percentage_fee + fixed_fee
  scheduled_on = contract.schedule.date_of(sale.date, number) else fail Problem.past_calendar
  due_on = calendar.business_day_from(scheduled_on) else fail Problem.past_calendar
  requested_on = sale.requested_date(number)
  paid_on = payment_date(due_on, requested_on, calendar)
  days_early = time.days_between(paid_on, due_on)
  prove due_date(sale, contract, calendar, number) == due_on
  prove days_gained(sale, contract, calendar, number) == days_early
  discount_percent: Percent = if days_early > 0 {
    contract.early_percent_per_month else fail Problem.no_early_rate
  } else {
    0
  }

  discount = discount_on(gross - fee, discount_percent, days_early, contract.rounding)
    else fail Problem.discount_too_large(number)

  Installment {
    sale: sale.id,
    number,
    gross,
    fee_percent,
    fee,
    fixed_fee,
    scheduled_on,
    due_on,
    requested_on,
    paid_on,
    discount_percent,
    discount,
  }
}

fn Sale.requested_date(self, number: Count) -> Date? {
  if @early.count(request => request.covers(number)) > 1 { fail Problem.requested_twice(number) }
  @early.first_where(request => request.covers(number))?.date
}

// A request for the closed days just before the due date moves to that date, and so isn't early.
fn payment_date(due_on: Date, requested_on: Date?, calendar: Calendar) -> Date {
  require calendar.is_business_day(due_on)

  requested = requested_on else return due_on
  if requested >= due_on { return due_on }

  proof time.epoch_day_round_trip(due_on)
  calendar.business_day_from(requested) else panic("the due date is a later business day")
}

// Returns none if the discount would be over 100%, which would leave the merchant owing money.
fn discount_on(after_fee: Amount, monthly: Percent, days: Size, rounding: Rounding) -> Amount? {
  numerator = monthly.units * days
  denominator = money.whole * days_per_month
  if numerator > denominator { return none }
  money.portion(after_fee, numerator, denominator, rounding)
}

fn deposits_of(installments: [Installment]) -> List<Deposit> {
  require installments.sum(installment => installment.gross.units) <= Int.max_value()
  claim every date: Date {
    deposits.centavos_on(result, date) == net_on(installments, date)
  }

  claim has_one_deposit_a_day(result, installments)
  claim result.sum(deposit => deposit.amount.units)
      + installments.sum(installment => installment.fee.units + installment.discount.units)
    == installments.sum(installment => installment.gross.units)

  payments = installments.map(installment => Deposit {
    date: installment.paid_on,
    amount: installment.net(),
  })

  prove payments.sum(payment => payment.amount.units)
    <= installments.sum(installment => installment.gross.units)
  deposits.by_day(payments)
}
