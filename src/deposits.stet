// Money that reaches the merchant's account.
pub module

import time { Date }
import ./money { Amount }

pub data Deposit { date: Date, amount: Amount }

pub spec fn centavos_on(payments: [Deposit], date: Date) -> Int {
  payments.sum(payment => if payment.date == date { payment.amount.units } else { 0 })
}

// Adds up the payments of each day. The result has one deposit for each day, in order.
internal fn by_day(payments: [Deposit]) -> List<Deposit> {
  require payments.sum(payment => payment.amount.units) <= Int.max_value()
  claim result.sum(deposit => deposit.amount.units) == payments.sum(payment => payment.amount.units)
  claim every date: Date { centavos_on(result, date) == centavos_on(payments, date) }
  claim every deposit in result {
    any payment in payments { payment.date == deposit.date }
  }

  claim every payment in payments {
    any deposit in result { deposit.date == payment.date }
  }

  claim every i in 1..result.size { result[i - 1].date < result[i].date }

  var days = List<Deposit>()
  in_order = payments.sorted_by(payment => payment.date)
  for at, payment in in_order {
    invariant every date: Date { centavos_on(days, date) == centavos_on(in_order[..at], date) }
    invariant every i in 1..days.size { days[i - 1].date < days[i].date }
    invariant every done in in_order[..at] { days.map(day => day.date).has(done.date) }
    invariant if days.last() is some(day) { at > 0 and day.date == in_order[at - 1].date }

    if edit days.last() is some(day) and day.date == payment.date {
      day.amount += payment.amount
    } else {
      days.push(payment)
    }
  }

  days
}

// Looks up what a list of payments comes to on any day.
internal type Ledger { by_date: Map<Date, Amount> }

internal fn Ledger.new(payments: [Deposit]) -> Ledger {
  claim every date: Date { result.on(date).units == centavos_on(payments, date) }

  var totals = Ledger { by_date: Map() }
  for at, payment in payments {
    invariant every date: Date { totals.on(date).units == centavos_on(payments[..at], date) }

    totals.by_date[payment.date] = totals.on(payment.date) + payment.amount
  }

  totals
}

internal fn Ledger.on(self, date: Date) -> Amount { @by_date.get(date) else 0 }
