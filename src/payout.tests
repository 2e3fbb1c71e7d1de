import ./contract { FeeBand }
import ./samples { date, deposit, early, four_sales, holidays, sale, sale_with, terms }

fn due_dates(payout: Payout) -> List<Text> { payout.installments.map(it => "{it.due_on}") }

test "a sale becomes dated installments, each with its fee" {
  payout = rebuild(sale(), terms(), holidays())
  expect payout.installments.map(it => it.gross) == [333.34, 333.33, 333.33]
  expect payout.installments.map(it => it.fee) == [9.97, 9.97, 9.97]
  expect payout.installments.map(it => it.after_fee()) == [323.37, 323.36, 323.36]
  expect due_dates(payout) == ["2027-02-10", "2027-03-08", "2027-04-07"]
}

test "the fee is rounded as the contract says" {
  payout = rebuild(sale(), Contract { ..terms(), rounding: :down }, holidays())
  expect payout.installments.map(it => it.fee) == [9.96, 9.96, 9.96]
}

test "a sale that the fee table doesn't cover is refused" {
  expect rebuild(Sale { ..sale(), installments: 13 }, terms(), holidays()) fails :no_fee_band(13)
}

test "a sale that outlasts the calendar is refused" {
  any_count = Contract { ..terms(), fees: [FeeBand { from: 1, to: Int.max_value(), percent: 1 }] }
  endless = Sale { ..sale(), installments: Int.max_value() }
  expect rebuild(endless, any_count, holidays()) fails :past_calendar

  last = Sale { ..sale(), date: date("9999-12-01"), installments: 1 }
  expect due_dates(rebuild(last, terms(), holidays())) == ["9999-12-31"]
  expect rebuild(last, terms(), calendar.parse("9999-12-31")) fails :past_calendar
}

fn with_early(requests: [EarlyRequest]) -> Payout {
  rebuild(sale_with(requests), terms(), holidays())
}

test "only the chosen installments are discounted, on what's left after the fee" {
  payout = with_early([early(2, 3, "2027-01-20")])
  expect payout.installments.map(it => it.days_early()) == [0, 47, 77]

  // 323.36 x 1.99% x 47 / 30 is 10.081. On the gross 333.33, it would be 10.39.
  expect payout.installments.map(it => it.discount) == [0, 10.08, 16.52]
  expect payout.installments.map(it => it.net()) == [323.37, 313.28, 306.84]
}

test "an early payment moves to a business day, and the discount counts from there" {
  second = with_early([early(2, 2, "2027-02-06")]).installments[1]
  expect (second.paid_on, second.days_early(), second.discount) == (date("2027-02-10"), 26, 5.58)
}

test "the days early run to the business day on which it was due" {
  first = with_early([early(1, 1, "2027-02-05")]).installments[0]
  expect (first.days_early(), first.discount) == (5, 1.07)
}

test "a request that gains no days costs nothing and delays nothing" {
  asked = each("2027-02-06", "2027-02-09", "2027-02-10", "2027-02-11", "9999-12-31")
  first = with_early([early(1, 1, asked)]).installments[0]
  expect (first.paid_on, first.discount_percent, first.discount) == (date("2027-02-10"), 0, 0)
}

test "a payment on the day of the sale is allowed" {
  expect with_early([early(1, 1, "2027-01-07")]).installments[0].days_early() == 34
}

test "a request that can't be right is refused" {
  expect with_early([early(3, 4, "2027-01-20")]) fails :no_such_installment(4)
  expect with_early([early(1, 1, "2027-01-06")]) fails :requested_before_sale(_)
  expect with_early([early(2, 3, "2027-01-20"), early(1, 2, "2027-01-21")]) fails :requested_twice(
    2
  )
}

test "an early payment needs a rate" {
  no_rate = Contract { ..terms(), early_percent_per_month: none }
  expect rebuild(sale(), no_rate, holidays()).installments.size == 3
  expect rebuild(sale_with([early(1, 1, "2027-01-20")]), no_rate, holidays()) fails :no_early_rate
}

test "a discount never leaves the merchant owing money" {
  steep = Contract { ..terms(), early_percent_per_month: 100 }
  thirty_days = rebuild(sale_with([early(3, 3, "2027-03-08")]), steep, holidays())
  expect thirty_days.installments[2].net() == 0
  expect rebuild(
    sale_with([early(3, 3, "2027-03-05")]),
    steep,
    holidays(),
  ) fails :discount_too_large(3)
}

test "a refusal says what to correct" {
  expect "{Problem.past_calendar}" == "a payment would fall after the year 9999"
  expect "{Problem.requested_before_sale(date("2027-01-06"))}"
    == "the early payment on 2027-01-06 is before the sale"
  expect "{Problem.requested_twice(2)}" == "installment 2 is in more than one early payment"
  expect "{Problem.no_early_rate}" == "the contract has no rate for early payment"
  expect "{Problem.discount_too_large(3)}"
    == "the discount on installment 3 would be over 100%, so check the contract's rate"
}

test "installments that are paid on one day share a deposit" {
  expect with_early([early(2, 3, "2027-01-20")]).deposits
    == [deposit("2027-01-20", 620.12), deposit("2027-02-10", 323.37)]
}

test "an early installment can share a deposit with one that's on time" {
  expect with_early([early(3, 3, "2027-02-10")]).deposits
    == [deposit("2027-02-10", 634.72), deposit("2027-03-08", 323.36)]
}

test "sales that are paid on one day share a deposit" {
  expect rebuild_all(four_sales(), terms(), holidays()).deposits
    == [deposit("2027-01-20", 313.28), deposit("2027-02-10", 1171.26), deposit("2027-03-09", 48.50)]
}

test "the first sale that can't be rebuilt is named" {
  sales: Sales = four_sales() + [
    Sale { ..sale(), id: "K77", installments: 13 },
    Sale { ..sale(), id: "A1", installments: 14 },
  ]
  expect rebuild_all(sales, terms(), holidays()) fails RefusedSale {
    id: "K77",
    problem: :no_fee_band(13),
  }
}

test "sales need ids of their own, and a total that can be held" {
  first = Sale { ..sale(), id: "A", amount: 0.01 }
  second = Sale { ..sale(), id: "a", amount: Reais.units(Int.max_value() - 1) }
  expect rebuild_all([first, second], terms(), holidays()).deposits.size == 3
  expect Sales.of([Sale { ..first, amount: 0.02 }, second]) is none
  expect Sales.of([first, first]) is none
  expect Sales.of([first, sale()]) is none
  expect Sales.of([]) is none
}

fn with_fixed(fixed_fee: Amount) -> Contract { Contract { ..terms(), fixed_fee } }

test "the fixed fee is on installment 1, even if the others are paid first" {
  payout = rebuild(sale_with([early(2, 3, "2027-01-20")]), with_fixed(0.50), holidays())
  expect payout.installments.map(it => it.fee) == [10.47, 9.97, 9.97]
  expect payout.installments.map(it => it.fixed_fee) == [0.50, 0, 0]
  expect payout.deposits == [deposit("2027-01-20", 620.12), deposit("2027-02-10", 322.87)]
}

test "a discount is on what's left after the fixed fee too" {
  payout = rebuild(sale_with([early(1, 1, "2027-01-11")]), with_fixed(100), holidays())

  // 223.37 x 1.99% for 30 days is 4.445.
  expect payout.installments[0].discount == 4.45
}

test "each sale in a deposit bears its own fixed fee" {
  expect rebuild_all(four_sales(), with_fixed(0.50), holidays()).deposits
    == [deposit("2027-01-20", 313.28), deposit("2027-02-10", 1169.26), deposit("2027-03-09", 48.50)]
}

test "a fixed fee never leaves the merchant owing money" {
  expect rebuild(sale(), with_fixed(323.37), holidays()).deposits[0] == deposit("2027-02-10", 0)

  too_large = each(323.38, 333.34, 1000, Reais.units(Int.max_value()))
  expect rebuild(sale(), with_fixed(too_large), holidays()) fails :fixed_fee_too_large
  expect rebuild_all(four_sales(), with_fixed(48.51), holidays()) fails RefusedSale {
    id: "C-9",
    problem: :fixed_fee_too_large,
  }
}

test "an installment 1 of R$ 0,00 can't bear a fixed fee" {
  tiny = Sale { ..sale(), amount: 0.02 }
  to_last = Contract { ..with_fixed(0.01), remainder: :last }
  expect rebuild(tiny, to_last, holidays()) fails :fixed_fee_too_large
}
