import ./contract { FeeBand }
import ./samples { date, holidays, sale, terms }

fn due_dates(payout: Payout) -> List<Text> { payout.installments.map(it => "{it.due_on}") }

test "a sale becomes dated installments, each with its fee" {
  payout = rebuild(sale(), terms(), holidays())
  expect payout.installments.map(it => it.gross) == [333.34, 333.33, 333.33]
  expect payout.installments.map(it => it.fee) == [9.97, 9.97, 9.97]
  expect payout.installments.map(it => it.after_fee()) == [323.37, 323.36, 323.36]
  expect due_dates(payout) == ["2027-02-10", "2027-03-08", "2027-04-07"]
}

test "the fee is rounded as the contract says" {
  payout = rebuild(sale(), Contract { ..terms(), rounding: :down }, holidays())
  expect payout.installments.map(it => it.fee) == [9.96, 9.96, 9.96]
}

test "a sale that the fee table doesn't cover is refused" {
  expect rebuild(Sale { ..sale(), installments: 13 }, terms(), holidays()) fails :no_fee_band(13)
}

test "a sale that outlasts the calendar is refused" {
  any_count = Contract { ..terms(), fees: [FeeBand { from: 1, to: Int.max_value(), percent: 1 }] }
  endless = Sale { ..sale(), installments: Int.max_value() }
  expect rebuild(endless, any_count, holidays()) fails :past_calendar

  last = Sale { ..sale(), date: date("9999-12-01"), installments: 1 }
  expect due_dates(rebuild(last, terms(), holidays())) == ["9999-12-31"]
  expect rebuild(last, terms(), calendar.parse("9999-12-31")) fails :past_calendar
}
