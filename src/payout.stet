// Rebuilds what a merchant should be paid for one sale. This is the library's main entry point.
import time { Date }
import ./calendar { Calendar }
import ./contract { Contract }
import ./money { Amount, Percent, Reais }
import ./split { Count }

pub type SaleAmount = Reais where it > 0, "must be above zero"

pub data Sale { date: Date, amount: SaleAmount, installments: Count }

pub data Installment {
  number: Count,
  gross: Amount,
  fee_percent: Percent,
  fee: Amount,
  scheduled_on: Date,  // What the contract's schedule gives, which may not be a business day.
  due_on: Date,
} where fee <= gross

pub fn Installment.after_fee(self) -> Amount { @gross - @fee }

pub data Payout { installments: List<Installment> }

pub type Problem = no_fee_band(installments: Count) | past_calendar

pub Problem is Shown {
  fn text(self) -> Text {
    match self {
      :no_fee_band(count) =>
        "the fee table has no rate for a sale in {count.with_noun("installment", "installments")}"
      :past_calendar => "a payment would fall after the year 9999"
    }
  }
}

pub fn rebuild(sale: Sale, contract: Contract, calendar: Calendar) -> Payout {
  // The installments add up to the sale, and the remainder is where the contract puts it.
  claim if succeeds {
    result.installments.size == sale.installments
      and result.installments.sum(installment => installment.gross.units) == sale.amount.units
      and every index, installment in result.installments {
        installment.number == index + 1
          and installment.gross.units
            == split.share(sale.amount.units, sale.installments, contract.remainder, index)
      }
  }

  claim if succeeds {
    every installment in result.installments {
      has_right_fee(installment, sale, contract)
        and has_right_due_date(installment, sale, contract, calendar)
    }
  }

  fee_percent =
    contract.fee_percent(sale.installments) else fail Problem.no_fee_band(sale.installments)

  // This comes first so that an absurd count is refused before memory is set aside for it.
  if contract.schedule.date_of(sale.date, sale.installments) is none { fail Problem.past_calendar }

  var installments = List<Installment>()
  for index, gross in split.divide(sale.amount, sale.installments, contract.remainder) {
    number = index + 1
    fee = money.portion(gross, fee_percent.units, money.whole, contract.rounding)
    scheduled_on = contract.schedule.date_of(sale.date, number) else fail Problem.past_calendar
    due_on = calendar.business_day_from(scheduled_on) else fail Problem.past_calendar
    installments.push(Installment { number, gross, fee_percent, fee, scheduled_on, due_on })
  }

  Payout { installments }
}

spec fn has_right_fee(installment: Installment, sale: Sale, contract: Contract) -> Bool {
  exact_fee = installment.gross.units * installment.fee_percent.units
  contract.fee_percent(sale.installments) == installment.fee_percent
    and money.is_rounded(installment.fee.units, exact_fee, 100 * 10_000, contract.rounding)
}

spec fn has_right_due_date(
  installment: Installment,
  sale: Sale,
  contract: Contract,
  calendar: Calendar,
) -> Bool {
  contract.schedule.date_of(sale.date, installment.number) == installment.scheduled_on
    and calendar.moves_to(installment.scheduled_on, installment.due_on)
}
