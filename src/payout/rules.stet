// The rules that a payout is proved to follow. Nothing here runs, and it's written apart from the
// code that it judges.
part of payout

// A Percent has four decimal places, so it's counted in 10000ths of 1%. `money.whole` is the same
// number, but the code uses that, so a slip in it would change these rules too. The 30 days of a
// month are written out here for the same reason.
const hundred_percent = 100 * 10_000

// When each refusal applies.
spec fn has_problem(sale: Sale, contract: Contract, calendar: Calendar, problem: Problem) -> Bool {
  match problem {
    :no_fee_band(count) =>
      count == sale.installments and contract.fees.all(band => count < band.from or band.to < count)
    :fixed_fee_too_large => not bears_fixed_fee(sale, contract)
    :past_calendar => any number in 1..=sale.installments {
      due_date(sale, contract, calendar, number) is none
    }
    :no_such_installment(number) =>
      number > sale.installments and sale.early.any(asked => asked.last == number)
    :requested_before_sale(date) => date < sale.date and sale.early.any(asked => asked.date == date)
    :requested_twice(number) => sale.early.count(asked => asked.first <= number <= asked.last) > 1
    :no_early_rate => contract.early_percent_per_month is none
      and any number in 1..=sale.installments { days_gained(sale, contract, calendar, number) > 0 }
    :discount_too_large(number) => number <= sale.installments
      and contract.early_percent_per_month is some(rate)
      and rate.units * days_gained(sale, contract, calendar, number) > hundred_percent * 30
  }
}

// Whether the percentage leaves enough of installment 1 for the fixed fee.
spec fn bears_fixed_fee(sale: Sale, contract: Contract) -> Bool {
  rate = contract.fee_percent(sale.installments) else return true
  share = split.share(sale.amount.units, sale.installments, contract.remainder, 0)
  every centavos: Int {
    if money.is_rounded(centavos, share * rate.units, hundred_percent, contract.rounding) {
      centavos + contract.fixed_fee.units <= share
    }
  }
}

spec fn is_payable(sale: Sale, contract: Contract, calendar: Calendar, number: Count) -> Bool {
  days = days_gained(sale, contract, calendar, number)
  due_date(sale, contract, calendar, number) is not none
    and (number > 1 or bears_fixed_fee(sale, contract))
    and sale.early.count(asked => asked.first <= number <= asked.last) <= 1
    and match contract.early_percent_per_month {
      some(rate) => rate.units * days <= hundred_percent * 30
      none => days <= 0
    }
}

// The claims of `date_of` and `business_day_from` say exactly what each returns.
spec fn due_date(sale: Sale, contract: Contract, calendar: Calendar, number: Count) -> Date? {
  calendar.business_day_from(try contract.schedule.date_of(sale.date, number))
}

spec fn days_gained(sale: Sale, contract: Contract, calendar: Calendar, number: Count) -> Int {
  request = sale.early.first_where(asked => asked.first <= number <= asked.last) else return 0
  due_on = due_date(sale, contract, calendar, number) else return 0
  if request.date >= due_on { return 0 }

  paid_on = calendar.business_day_from(request.date) else return 0
  due_on.day_number() - paid_on.day_number()
}

spec fn has_right_fee(installment: Installment, sale: Sale, contract: Contract) -> Bool {
  contract.fee_percent(sale.installments) == installment.fee_percent
    and installment.fixed_fee == (if installment.number == 1 { contract.fixed_fee } else { 0 })
    and has_rounded_percentage(installment, contract.rounding)
}

// Apart from its fixed part, the fee is the rate on the whole share.
spec fn has_rounded_percentage(installment: Installment, rounding: Rounding) -> Bool {
  charged = installment.fee.units - installment.fixed_fee.units
  exact = installment.gross.units * installment.fee_percent.units
  money.is_rounded(charged, exact, hundred_percent, rounding)
}

spec fn has_right_due_date(
  installment: Installment,
  sale: Sale,
  contract: Contract,
  calendar: Calendar,
) -> Bool {
  contract.schedule.gives(sale.date, installment.number, installment.scheduled_on)
    and calendar.moves_to(installment.scheduled_on, installment.due_on)
}

spec fn has_right_payment_date(installment: Installment, sale: Sale, calendar: Calendar) -> Bool {
  covering = sale.early.first_where(asked => asked.first <= installment.number <= asked.last)
  installment.requested_on == covering?.date and match covering {
    some(request) if request.date < installment.due_on =>
      calendar.moves_to(request.date, installment.paid_on)
    else => installment.paid_on == installment.due_on
  }
}

spec fn has_right_discount(installment: Installment, contract: Contract) -> Bool {
  if installment.days_early() <= 0 {
    return installment.discount == 0 and installment.discount_percent == 0
  }

  after_fee = installment.gross.units - installment.fee.units
  exact = after_fee * installment.discount_percent.units * installment.days_early()
  contract.early_percent_per_month == installment.discount_percent
    and money.is_rounded(installment.discount.units, exact, hundred_percent * 30, contract.rounding)
}

// Nobody pays for an early payment that they didn't ask for or didn't get. Nobody is paid late,
// before the sale or on a closed day.
spec fn does_no_harm(installment: Installment, sale: Sale, calendar: Calendar) -> Bool {
  installment.days_early() >= 0
    and installment.paid_on >= sale.date
    and installment.paid_on.weekday() is not (6 | 7)
    and not calendar.holidays.has(installment.paid_on)
    and if installment.discount > 0 {
      installment.days_early() > 0
        and sale.early.any(asked => asked.first <= installment.number <= asked.last)
    }
}

spec fn net_on(installments: [Installment], date: Date) -> Int {
  installments.sum(installment => if installment.paid_on == date {
    installment.net().units
  } else {
    0
  })
}

// Each day on which something is paid has one deposit, and they come in order.
spec fn has_one_deposit_a_day(made: [Deposit], installments: [Installment]) -> Bool {
  (every i in 1..made.size { made[i - 1].date < made[i].date })
    and (every deposit in made {
      any installment in installments { installment.paid_on == deposit.date }
    })
    and every installment in installments {
      any deposit in made { deposit.date == installment.paid_on }
    }
}

// A sale's card fees come to just one fixed fee more than they would without it, however many
// installments it has and whenever they're paid.
pub proof fn fixed_fee_is_charged_once(sale: Sale, contract: Contract, calendar: Calendar) {
  claim if rebuild(sale, contract, calendar) returns charged
      and rebuild(sale, Contract { ..contract, fixed_fee: 0 }, calendar) returns plain {
    charged.installments.sum(installment => installment.fee.units)
      == plain.installments.sum(installment => installment.fee.units) + contract.fixed_fee.units
  }

  if rebuild(sale, contract, calendar) returns charged
      and rebuild(sale, Contract { ..contract, fixed_fee: 0 }, calendar) returns plain {
    prove every i in 0..sale.installments {
      charged.installments[i].fee.units
        == plain.installments[i].fee.units + if i == 0 { contract.fixed_fee.units } else { 0 }
    } by {
      same_percentage_fee(charged.installments[i], plain.installments[i], contract.rounding)
    }

    only_first_fee_differs(charged.installments, plain.installments)
  }
}

// There's only one way to round the percentage on a share.
proof fn same_percentage_fee(a: Installment, b: Installment, rounding: Rounding) {
  require a.gross == b.gross, a.fee_percent == b.fee_percent
  require has_rounded_percentage(a, rounding), has_rounded_percentage(b, rounding)
  claim a.fee.units - a.fixed_fee.units == b.fee.units - b.fixed_fee.units
}

proof fn only_first_fee_differs(a: [Installment], b: [Installment]) {
  require 0 < a.size == b.size, every i in 1..a.size { a[i].fee == b[i].fee }
  claim a.sum(installment => installment.fee.units) - a[0].fee.units
    == b.sum(installment => installment.fee.units) - b[0].fee.units

  if a.size > 1 { only_first_fee_differs(a[..a.size - 1], b[..b.size - 1]) }
}
