// Finds the first step at which the bank's record differs from a rebuilt payout.
pub module

part comparison/listing
part comparison/figures
part comparison/totals
part comparison/nothing_to_compare

import time { Date }
import ./deposits { Deposit }
import ./money { Amount, Percent, Reais }
import ./payout { Installment, Payout, SaleId }
import ./record { Line, Record }
import ./split { Count }

// The steps of one installment's calculation. None of them depends on a later one.
pub table Step     | title: Str {
  gross            | "share of the sale"
  fee_percent      | "card fee rate"
  fee              | "card fee"
  due_on           | "due date"
  paid_on          | "payment date"
  days_early       | "days early"
  discount_percent | "early-payment rate"
  discount         | "early-payment discount"
  net              | "net amount"
}

pub type Figure = amount(Amount) | percent(Percent) | date(Date) | days(Int)

// An installment that's missing, repeated or not in the payout, and how often the record lists it.
pub data WrongListing { sale: SaleId? = none, number: Count, times: Size }

pub data WrongFigure {
  step: Step,
  sale: SaleId? = none,
  number: Count,
  rebuilt: Figure,
  recorded: Figure,
}

// An amount is 0 if that side has no deposit on the day.
pub data WrongDeposit { date: Date, rebuilt: Amount, recorded: Amount }

// These come in the order in which they're looked for.
pub type Difference = listing(WrongListing) | figure(WrongFigure) | deposit(WrongDeposit)

// Each step is checked on every installment before the next step is checked on any, so that a cause
// is found before its effects.
pub fn first_difference(payout: Payout, record: Record) -> Difference? {
  // The record gets past a stage only if all of that stage agrees.
  claim if record.installments is some(lines) and result is not some(:listing(_)) {
    lists_each_once(payout, record, lines)
  }

  claim if record.installments is some(lines) and result is none | some(:deposit(_)) {
    every step: Step { all_agree(payout, lines, step) }
  }

  claim if record.deposits is some(recorded) and result is none {
    every date: Date {
      centavos_owed(payout, record, date) == deposits.centavos_on(recorded, date)
    }
  }

  // No sale's mistake can make up for another's: each installment of the period has a line of its
  // own, and every line has its own installment's figures.
  claim if record.installments is some(lines) and result is none {
    every ours in payout.installments {
      is_outside_statement(ours.paid_on, record) or any line in lines { is_for(line, ours) }
    }
  }

  claim if record.installments is some(lines) and result is none {
    every line in lines {
      any ours in payout.installments {
        is_for(line, ours) and every step: Step { agrees(ours, line, step) }
      }
    }
  }

  // A difference that's named is real, and is the first of its stage.
  claim if result is some(:listing(wrong)) {
    record.installments is some(lines)
      and not lists_each_once(payout, record, lines)
      and is_first_listing(wrong, payout, record, lines)
  }

  claim if result is some(:figure(wrong)) {
    record.installments is some(lines) and is_first_figure(wrong, payout, lines)
  }

  claim if result is some(:deposit(wrong)) {
    record.deposits is some(recorded)
      and wrong.rebuilt != wrong.recorded
      and wrong.rebuilt.units == centavos_owed(payout, record, wrong.date)
      and wrong.recorded.units == deposits.centavos_on(recorded, wrong.date)
      and every date: Date {
        date >= wrong.date
          or centavos_owed(payout, record, date) == deposits.centavos_on(recorded, date)
      }
  }

  // The two figures that are shown differ, and each is its own side's.
  claim if result is some(:figure(wrong)) {
    record.installments is some(lines) and shows_both_sides(wrong, payout, lines)
  }

  if record.installments is some(lines) {
    if wrong_listing(payout, record, lines) is some(wrong) { return :listing(wrong) }
    if wrong_figure(payout, lines) is some(wrong) { return :figure(wrong) }
  }

  recorded = try record.deposits
  :deposit(try wrong_deposit(deposits_in_period(payout, record), recorded))
}

// How much less the record's deposits come to than they should. It's negative if the bank paid too
// much, and none if the record has no deposits to compare.
pub fn shortfall(payout: Payout, record: Record) -> Reais? {
  claim (result is none) == (record.deposits is none)
  claim if result is some(short) and record.deposits is some(recorded) {
    recorded.sum(deposit => deposit.amount.units) + short.units == total_owed(payout, record)
  }

  recorded = (try record.deposits).sum(deposit => deposit.amount.units)
  Reais.units(deposits_in_period(payout, record).sum(deposit => deposit.amount.units) - recorded)
}

// An amount is 0 if that side has no deposit on the day.
pub data DayTotals { rebuilt: Amount, recorded: Amount }

// Returns none if the record has no deposits, or its period doesn't include the day.
pub fn totals_on(payout: Payout, record: Record, date: Date) -> DayTotals? {
  claim (result is none) == (record.deposits is none or is_outside_statement(date, record))
  claim if result is some(totals) and record.deposits is some(recorded) {
    totals.rebuilt.units == deposits.centavos_on(payout.deposits, date)
      and totals.recorded.units == deposits.centavos_on(recorded, date)
  }

  recorded = try record.deposits
  if not record.period().includes(date) { return none }

  DayTotals {
    rebuilt: deposits.Ledger(payout.deposits).on(date),
    recorded: deposits.Ledger(recorded).on(date),
  }
}

// A statement speaks for its first day, its last and those between. This doesn't call
// `Period.includes`, so that a slip there can't change the claims too.
spec fn is_outside_statement(date: Date, record: Record) -> Bool {
  (record.deposits_from is some(first) and date < first)
    or (record.deposits_through is some(last) and date > last)
}

spec fn is_for(line: Line, ours: Installment) -> Bool {
  line.sale == ours.sale and line.number == ours.number
}
