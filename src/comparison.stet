// Finds the first step at which the bank's record differs from a rebuilt payout.
pub module

part comparison/listing
part comparison/nothing_to_compare

import time { Date }
import ./deposits { Deposit }
import ./money { Amount, Percent, Reais }
import ./payout { Installment, Payout, SaleId }
import ./record { Line, Record }
import ./split { Count }

// The steps of one installment's calculation. None of them depends on a later one.
pub table Step     | title: Str {
  gross            | "share of the sale"
  fee_percent      | "card fee rate"
  fee              | "card fee"
  due_on           | "due date"
  paid_on          | "payment date"
  days_early       | "days early"
  discount_percent | "early-payment rate"
  discount         | "early-payment discount"
  net              | "net amount"
}

pub type Figure = amount(Amount) | percent(Percent) | date(Date) | days(Int)

// Returns none if the step plays no part. A bank may note its early-payment rate on every
// installment, which does no harm on one that's paid on time.
internal fn rebuilt_figure(installment: Installment, step: Step) -> Figure? {
  match step {
    :gross => :amount(installment.gross)
    :fee_percent => :percent(installment.fee_percent)
    :fee => :amount(installment.fee)
    :due_on => :date(installment.due_on)
    :paid_on => :date(installment.paid_on)
    :days_early => :days(installment.days_early())
    :discount_percent => if installment.days_early() > 0 {
      :percent(installment.discount_percent)
    } else {
      none
    }
    :discount => :amount(installment.discount)
    :net => :amount(installment.net())
  }
}

internal fn recorded_figure(line: Line, step: Step) -> Figure? {
  match step {
    :gross => :amount(try line.gross)
    :fee_percent => :percent(try line.fee_percent)
    :fee => :amount(try line.fee)
    :due_on => :date(try line.due_on)
    :paid_on => :date(try line.paid_on)
    :days_early => :days(try line.days_early)
    :discount_percent => :percent(try line.discount_percent)
    :discount => :amount(try line.discount)
    :net => :amount(try line.net)
  }
}

// An installment that's missing, repeated or not in the payout, and how often the record lists it.
pub data WrongListing { sale: SaleId? = none, number: Count, times: Size }

pub data WrongFigure {
  step: Step,
  sale: SaleId? = none,
  number: Count,
  rebuilt: Figure,
  recorded: Figure,
}

// An amount is 0 if that side has no deposit on the day.
pub data WrongDeposit { date: Date, rebuilt: Amount, recorded: Amount }

// These come in the order in which they're looked for.
pub type Difference = listing(WrongListing) | figure(WrongFigure) | deposit(WrongDeposit)

// Each step is checked on every installment before the next step is checked on any, so that a cause
// is found before its effects.
pub fn first_difference(payout: Payout, record: Record) -> Difference? {
  // The record gets past a stage only if all of that stage agrees.
  claim if record.installments is some(lines) and result is not some(:listing(_)) {
    lists_each_once(payout, record, lines)
  }

  claim if record.installments is some(lines) and result is none | some(:deposit(_)) {
    every step: Step { all_agree(payout, lines, step) }
  }

  claim if record.deposits is some(recorded) and result is none {
    every date: Date {
      centavos_owed(payout, record, date) == deposits.centavos_on(recorded, date)
    }
  }

  // No sale's mistake can make up for another's: each installment of the period has a line of its
  // own, and every line has its own installment's figures.
  claim if record.installments is some(lines) and result is none {
    every ours in payout.installments {
      is_outside_statement(ours.paid_on, record) or any line in lines { is_for(line, ours) }
    }
  }

  claim if record.installments is some(lines) and result is none {
    every line in lines {
      any ours in payout.installments {
        is_for(line, ours) and every step: Step { agrees(ours, line, step) }
      }
    }
  }

  // A difference that's named is real, and is the first of its stage.
  claim if result is some(:listing(wrong)) {
    record.installments is some(lines)
      and not lists_each_once(payout, record, lines)
      and is_first_listing(wrong, payout, record, lines)
  }

  claim if result is some(:figure(wrong)) {
    record.installments is some(lines) and is_first_figure(wrong, payout, lines)
  }

  claim if result is some(:deposit(wrong)) {
    record.deposits is some(recorded)
      and wrong.rebuilt != wrong.recorded
      and wrong.rebuilt.units == centavos_owed(payout, record, wrong.date)
      and wrong.recorded.units == deposits.centavos_on(recorded, wrong.date)
      and every date: Date {
        date >= wrong.date
          or centavos_owed(payout, record, date) == deposits.centavos_on(recorded, date)
      }
  }

  // The two figures that are shown differ, and each is its own side's.
  claim if result is some(:figure(wrong)) {
    record.installments is some(lines) and shows_both_sides(wrong, payout, lines)
  }

  if record.installments is some(lines) {
    if wrong_listing(payout, record, lines) is some(wrong) { return :listing(wrong) }
    if wrong_figure(payout, lines) is some(wrong) { return :figure(wrong) }
  }

  recorded = try record.deposits
  :deposit(try wrong_deposit(deposits_in_period(payout, record), recorded))
}

// How much less the record's deposits come to than they should. It's negative if the bank paid too
// much, and none if the record has no deposits to compare.
pub fn shortfall(payout: Payout, record: Record) -> Reais? {
  claim (result is none) == (record.deposits is none)
  claim if result is some(short) and record.deposits is some(recorded) {
    recorded.sum(deposit => deposit.amount.units) + short.units == total_owed(payout, record)
  }

  recorded = (try record.deposits).sum(deposit => deposit.amount.units)
  Reais.units(deposits_in_period(payout, record).sum(deposit => deposit.amount.units) - recorded)
}

// An amount is 0 if that side has no deposit on the day.
pub data DayTotals { rebuilt: Amount, recorded: Amount }

// Returns none if the record has no deposits, or its period doesn't include the day.
pub fn totals_on(payout: Payout, record: Record, date: Date) -> DayTotals? {
  claim (result is none) == (record.deposits is none or is_outside_statement(date, record))
  claim if result is some(totals) and record.deposits is some(recorded) {
    totals.rebuilt.units == deposits.centavos_on(payout.deposits, date)
      and totals.recorded.units == deposits.centavos_on(recorded, date)
  }

  recorded = try record.deposits
  if not record.period().includes(date) { return none }

  DayTotals {
    rebuilt: deposits.DailyTotals(payout.deposits).on(date),
    recorded: deposits.DailyTotals(recorded).on(date),
  }
}

// The rebuilt deposits that the record ought to have.
fn deposits_in_period(payout: Payout, record: Record) -> List<Deposit> {
  claim result.sum(deposit => deposit.amount.units) == total_owed(payout, record)
  claim every date: Date {
    deposits.centavos_on(result, date) == centavos_owed(payout, record, date)
  }

  payout.deposits.filter(deposit => record.period().includes(deposit.date))
}

fn wrong_figure(payout: Payout, lines: [Line]) -> WrongFigure? {
  proved require has_no_extra(payout, lines)
  claim if result is none {
    every step: Step { all_agree(payout, lines, step) }
  }

  claim if result is some(wrong) { is_first_figure(wrong, payout, lines) }
  claim if result is some(wrong) { shows_both_sides(wrong, payout, lines) }

  for step in Step.all {
    wrong = lines.filter_map(line => {
      at = payout.position(line.sale, line.number) else panic("no line is extra")
      compare(payout.installments[at], line, step)
    })

    first = wrong.min_by(figure => {
      payout.position(figure.sale, figure.number) else panic("no line is extra")
    })

    if first is some(found) { return found }
  }

  none
}

fn compare(installment: Installment, line: Line, step: Step) -> WrongFigure? {
  claim (result is none) == agrees(installment, line, step)
  claim if result is some(wrong) { has_figures_of(wrong, installment, line) }

  rebuilt = try rebuilt_figure(installment, step)
  recorded = try recorded_figure(line, step)
  if rebuilt == recorded {
    none
  } else {
    WrongFigure { step, sale: line.sale, number: line.number, rebuilt, recorded }
  }
}

// Compares each day's total, since a bank may credit one day's installments separately.
fn wrong_deposit(rebuilt: [Deposit], recorded: [Deposit]) -> WrongDeposit? {
  claim if result is none {
    every date: Date {
      deposits.centavos_on(rebuilt, date) == deposits.centavos_on(recorded, date)
    }
  }

  claim if result is some(wrong) { is_first_deposit(wrong, rebuilt, recorded) }

  ours = deposits.DailyTotals(rebuilt)
  theirs = deposits.DailyTotals(recorded)
  dates = rebuilt.map(deposit => deposit.date) + recorded.map(deposit => deposit.date)
  date = try dates.filter(day => ours.on(day) != theirs.on(day)).min_by(day => day.day_number())
  WrongDeposit { date, rebuilt: ours.on(date), recorded: theirs.on(date) }
}

// A statement speaks for its first day, its last and those between. This doesn't call
// `Period.includes`, so that a slip there can't change the claims too.
spec fn is_outside_statement(date: Date, record: Record) -> Bool {
  (record.deposits_from is some(first) and date < first)
    or (record.deposits_through is some(last) and date > last)
}

// What the record's deposits ought to come to on a day.
spec fn centavos_owed(payout: Payout, record: Record, date: Date) -> Int {
  if is_outside_statement(date, record) { 0 } else { deposits.centavos_on(payout.deposits, date) }
}

spec fn total_owed(payout: Payout, record: Record) -> Int {
  payout.deposits.sum(deposit => if is_outside_statement(deposit.date, record) {
    0
  } else {
    deposit.amount.units
  })
}

spec fn is_for(line: Line, ours: Installment) -> Bool {
  line.sale == ours.sale and line.number == ours.number
}

// This reads the fields for itself, so that a slip in `rebuilt_figure` or `recorded_figure` can't
// change the claims too.
spec fn agrees(ours: Installment, line: Line, step: Step) -> Bool {
  match step {
    :gross => line.gross is none or line.gross == ours.gross
    :fee_percent => line.fee_percent is none or line.fee_percent == ours.fee_percent
    :fee => line.fee is none or line.fee == ours.fee
    :due_on => line.due_on is none or line.due_on == ours.due_on
    :paid_on => line.paid_on is none or line.paid_on == ours.paid_on
    :days_early => line.days_early is none or line.days_early == ours.days_early()
    :discount_percent => line.discount_percent is none
      or line.discount_percent == ours.discount_percent
      or ours.days_early() <= 0
    :discount => line.discount is none or line.discount == ours.discount
    :net => line.net is none or line.net == ours.net()
  }
}

spec fn line_agrees(payout: Payout, line: Line, step: Step) -> Bool {
  payout.position(line.sale, line.number) is some(at)
    and agrees(payout.installments[at], line, step)
}

spec fn all_agree(payout: Payout, lines: [Line], step: Step) -> Bool {
  every line in lines { line_agrees(payout, line, step) }
}

spec fn is_first_figure(wrong: WrongFigure, payout: Payout, lines: [Line]) -> Bool {
  named = payout.position(wrong.sale, wrong.number) else return false
  (any line in lines {
    payout.position(line.sale, line.number) == named and not line_agrees(payout, line, wrong.step)
  })
    and (every line in lines {
      (payout.position(line.sale, line.number) is some(at) and at >= named)
        or line_agrees(payout, line, wrong.step)
    })
    and every step: Step {
      Int(step) >= Int(wrong.step) or all_agree(payout, lines, step)
    }
}

// Like `agrees`, this reads the fields for itself.
spec fn has_figures_of(wrong: WrongFigure, ours: Installment, line: Line) -> Bool {
  match (wrong.step, wrong.rebuilt, wrong.recorded) {
    (:gross, :amount(a), :amount(b)) => a == ours.gross and b == line.gross
    (:fee_percent, :percent(a), :percent(b)) => a == ours.fee_percent and b == line.fee_percent
    (:fee, :amount(a), :amount(b)) => a == ours.fee and b == line.fee
    (:due_on, :date(a), :date(b)) => a == ours.due_on and b == line.due_on
    (:paid_on, :date(a), :date(b)) => a == ours.paid_on and b == line.paid_on
    (:days_early, :days(a), :days(b)) => a == ours.days_early() and b == line.days_early
    (:discount_percent, :percent(a), :percent(b)) =>
      a == ours.discount_percent and b == line.discount_percent
    (:discount, :amount(a), :amount(b)) => a == ours.discount and b == line.discount
    (:net, :amount(a), :amount(b)) => a == ours.net() and b == line.net
    else => false
  }
}

spec fn shows_both_sides(wrong: WrongFigure, payout: Payout, lines: [Line]) -> Bool {
  at = payout.position(wrong.sale, wrong.number) else return false
  ours = payout.installments[at]
  wrong.rebuilt != wrong.recorded
    and any line in lines { is_for(line, ours) and has_figures_of(wrong, ours, line) }
}

spec fn is_first_deposit(wrong: WrongDeposit, rebuilt: [Deposit], recorded: [Deposit]) -> Bool {
  wrong.rebuilt != wrong.recorded
    and wrong.rebuilt.units == deposits.centavos_on(rebuilt, wrong.date)
    and wrong.recorded.units == deposits.centavos_on(recorded, wrong.date)
    and every date: Date {
      date >= wrong.date
        or deposits.centavos_on(rebuilt, date) == deposits.centavos_on(recorded, date)
    }
}
