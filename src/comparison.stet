// Finds the first step at which the bank's record differs from a rebuilt payout.
pub module

import time { Date }
import ./deposits { Deposit }
import ./money { Amount, Percent, Reais }
import ./payout { Installment, Payout }
import ./record { Line, Record }
import ./split { Count }

// The steps of one installment's calculation. None of them depends on a later one.
pub table Step     | title: Str {
  gross            | "share of the sale"
  fee_percent      | "card fee rate"
  fee              | "card fee"
  due_on           | "due date"
  paid_on          | "payment date"
  days_early       | "days early"
  discount_percent | "early-payment rate"
  discount         | "early-payment discount"
  net              | "net amount"
}

pub type Figure = amount(Amount) | percent(Percent) | date(Date) | days(Int)

// Returns none if the step plays no part. A bank may note its early-payment rate on every
// installment, which does no harm on one that's paid on time.
internal fn rebuilt_figure(installment: Installment, step: Step) -> Figure? {
  match step {
    :gross => :amount(installment.gross)
    :fee_percent => :percent(installment.fee_percent)
    :fee => :amount(installment.fee)
    :due_on => :date(installment.due_on)
    :paid_on => :date(installment.paid_on)
    :days_early => :days(installment.days_early())
    :discount_percent => if installment.days_early() > 0 {
      :percent(installment.discount_percent)
    } else {
      none
    }
    :discount => :amount(installment.discount)
    :net => :amount(installment.net())
  }
}

internal fn recorded_figure(line: Line, step: Step) -> Figure? {
  match step {
    :gross => :amount(try line.gross)
    :fee_percent => :percent(try line.fee_percent)
    :fee => :amount(try line.fee)
    :due_on => :date(try line.due_on)
    :paid_on => :date(try line.paid_on)
    :days_early => :days(try line.days_early)
    :discount_percent => :percent(try line.discount_percent)
    :discount => :amount(try line.discount)
    :net => :amount(try line.net)
  }
}

pub data WrongFigure { step: Step, number: Count, rebuilt: Figure, recorded: Figure }

// An amount is 0 if that side has no deposit on the day.
pub data WrongDeposit { date: Date, rebuilt: Amount, recorded: Amount }

// These come in the order in which they're looked for.
pub type Difference =
  | listing(number: Count, times: Size)  // An installment is missing, repeated or not in the sale.
  | figure(WrongFigure)
  | deposit(WrongDeposit)

// Each step is checked on every installment before the next step is checked on any, so that a cause
// is found before its effects.
pub fn first_difference(payout: Payout, record: Record) -> Difference? {
  spec installments = payout.installments

  // The record gets past a stage only if all of that stage agrees.
  claim if record.installments is some(lines) and result is not some(:listing(_, _)) {
    lists_each_once(lines, installments.size)
  }

  claim if record.installments is some(lines) and result is none | some(:deposit(_)) {
    every step: Step { all_agree(installments, lines, step) }
  }

  claim if record.deposits is some(recorded) and result is none {
    every date: Date {
      centavos_owed(payout, record, date) == deposits.centavos_on(recorded, date)
    }
  }

  // A difference that's named is real, and is the first of its stage.
  claim if result is some(:listing(number, times)) {
    record.installments is some(lines)
      and not lists_each_once(lines, installments.size)
      and is_first_listing(number, times, lines, installments.size)
  }

  claim if result is some(:figure(wrong)) {
    record.installments is some(lines) and is_first_figure(wrong, installments, lines)
  }

  claim if result is some(:deposit(wrong)) {
    record.deposits is some(recorded)
      and wrong.rebuilt != wrong.recorded
      and wrong.rebuilt.units == centavos_owed(payout, record, wrong.date)
      and wrong.recorded.units == deposits.centavos_on(recorded, wrong.date)
      and every date: Date {
        date >= wrong.date
          or centavos_owed(payout, record, date) == deposits.centavos_on(recorded, date)
      }
  }

  // The two figures that are shown differ, and each is its own side's.
  claim if result is some(:figure(wrong)) {
    record.installments is some(lines) and shows_both_sides(wrong, installments, lines)
  }

  if record.installments is some(lines) {
    if wrong_listing(payout.installments.size, lines) is some((number, times)) {
      return :listing(number, times)
    }

    if wrong_figure(payout.installments, lines) is some(wrong) { return :figure(wrong) }
  }

  recorded = try record.deposits
  :deposit(try wrong_deposit(deposits_reached(payout, record), recorded))
}

// If this is false, finding no difference says nothing about the bank's calculation.
pub fn has_figure_to_compare(payout: Payout, record: Record) -> Bool {
  claim result == gives_figure(payout, record)

  if record.deposits is not none { return true }

  record.installments is some(lines) and lines.any(line => {
    payout.installments.get(line.number - 1) is some(ours) and shares_step(ours, line)
  })
}

// Whether both sides have a figure for some step.
fn shares_step(ours: Installment, line: Line) -> Bool {
  claim result == line_gives_figure(ours, line)

  Step.all.any(
    step => rebuilt_figure(ours, step) is not none and recorded_figure(line, step) is not none
  )
}

// How much less the record's deposits come to than they should. It's negative if the bank paid too
// much, and none if the record has no deposits to compare.
pub fn shortfall(payout: Payout, record: Record) -> Reais? {
  claim (result is none) == (record.deposits is none)
  claim if result is some(short) and record.deposits is some(recorded) {
    recorded.sum(deposit => deposit.amount.units) + short.units == total_owed(payout, record)
  }

  recorded = (try record.deposits).sum(deposit => deposit.amount.units)
  Reais.units(deposits_reached(payout, record).sum(deposit => deposit.amount.units) - recorded)
}

// The rebuilt deposits that the record ought to have.
fn deposits_reached(payout: Payout, record: Record) -> List<Deposit> {
  claim result.sum(deposit => deposit.amount.units) == total_owed(payout, record)
  claim every date: Date {
    deposits.centavos_on(result, date) == centavos_owed(payout, record, date)
  }

  payout.deposits.filter(deposit => record.reaches(deposit.date))
}

fn wrong_listing(count: Size, lines: [Line]) -> (Count, Size)? {
  claim (result is none) == lists_each_once(lines, count)
  claim if result is some((number, times)) { is_first_listing(number, times, lines, count) }

  if lines.map(line => line.number).filter(number => number > count).min() is some(extra) {
    return (extra, lines.count(line => line.number == extra))
  }

  var times = List<Size>.filled(count, 0)
  for at, line in lines {
    invariant every i in 0..count {
      times[i] == lines[..at].count(other => other.number == i + 1)
    }

    times[line.number - 1] += 1
  }

  index = try times.find_where(listed => listed != 1)
  (index + 1, times[index])
}

fn wrong_figure(installments: [Installment], lines: [Line]) -> WrongFigure? {
  require every line in lines { line.number <= installments.size }
  claim if result is none {
    every step: Step { all_agree(installments, lines, step) }
  }

  claim if result is some(wrong) { is_first_figure(wrong, installments, lines) }
  claim if result is some(wrong) { shows_both_sides(wrong, installments, lines) }

  for step in Step.all {
    wrong = lines.filter_map(line => compare(installments[line.number - 1], line, step))
    if wrong.min_by(figure => figure.number) is some(first) { return first }
  }

  none
}

fn compare(installment: Installment, line: Line, step: Step) -> WrongFigure? {
  claim (result is none) == agrees(installment, line, step)
  claim if result is some(wrong) { has_figures_of(wrong, installment, line) }

  rebuilt = try rebuilt_figure(installment, step)
  recorded = try recorded_figure(line, step)
  if rebuilt == recorded {
    none
  } else {
    WrongFigure { step, number: line.number, rebuilt, recorded }
  }
}

// Compares each day's total, since a bank may credit one day's installments separately.
fn wrong_deposit(rebuilt: [Deposit], recorded: [Deposit]) -> WrongDeposit? {
  claim if result is none {
    every date: Date {
      deposits.centavos_on(rebuilt, date) == deposits.centavos_on(recorded, date)
    }
  }

  claim if result is some(wrong) { is_first_deposit(wrong, rebuilt, recorded) }

  ours = deposits.DailyTotals(rebuilt)
  theirs = deposits.DailyTotals(recorded)
  dates = rebuilt.map(deposit => deposit.date) + recorded.map(deposit => deposit.date)
  date = try dates.filter(day => ours.on(day) != theirs.on(day)).min_by(day => day.day_number())
  WrongDeposit { date, rebuilt: ours.on(date), recorded: theirs.on(date) }
}

// A statement speaks for its first day, its last and those between. This doesn't call
// `Record.reaches`, so that a slip there can't change the claims too.
spec fn is_outside_statement(date: Date, record: Record) -> Bool {
  (record.deposits_from is some(first) and date < first)
    or (record.deposits_through is some(last) and date > last)
}

// What the record's deposits ought to come to on a day.
spec fn centavos_owed(payout: Payout, record: Record, date: Date) -> Int {
  if is_outside_statement(date, record) { 0 } else { deposits.centavos_on(payout.deposits, date) }
}

spec fn total_owed(payout: Payout, record: Record) -> Int {
  payout.deposits.sum(deposit => if is_outside_statement(deposit.date, record) {
    0
  } else {
    deposit.amount.units
  })
}

// Whether the record gives a figure that could have differed. An installment's number isn't one,
// and nor is the early-payment rate of an installment that's paid on time.
pub spec fn gives_figure(payout: Payout, record: Record) -> Bool {
  if record.deposits is not none { return true }

  record.installments is some(lines) and any line in lines {
    payout.installments.get(line.number - 1) is some(ours) and line_gives_figure(ours, line)
  }
}

spec fn line_gives_figure(ours: Installment, line: Line) -> Bool {
  ignored_rate = if ours.days_early() <= 0 { line.discount_percent } else { none }
  line != Line { sale: line.sale, number: line.number, discount_percent: ignored_rate }
}

spec fn lists_each_once(lines: [Line], count: Int) -> Bool {
  (every line in lines { line.number <= count })
    and every i in 0..count { lines.count(line => line.number == i + 1) == 1 }
}

// An installment that the sale doesn't have is named before one that's missing or repeated. Of
// either kind the lowest is named, so the order of the lines plays no part.
spec fn is_first_listing(number: Int, times: Int, lines: [Line], count: Int) -> Bool {
  times == lines.count(line => line.number == number)
    and if number > count {
      times > 0 and every line in lines { line.number <= count or line.number >= number }
    } else {
      times != 1
        and (every line in lines { line.number <= count })
        and every i in 0..number - 1 { lines.count(line => line.number == i + 1) == 1 }
    }
}

// This reads the fields for itself, so that a slip in `rebuilt_figure` or `recorded_figure` can't
// change the claims too.
spec fn agrees(ours: Installment, line: Line, step: Step) -> Bool {
  match step {
    :gross => line.gross is none or line.gross == ours.gross
    :fee_percent => line.fee_percent is none or line.fee_percent == ours.fee_percent
    :fee => line.fee is none or line.fee == ours.fee
    :due_on => line.due_on is none or line.due_on == ours.due_on
    :paid_on => line.paid_on is none or line.paid_on == ours.paid_on
    :days_early => line.days_early is none or line.days_early == ours.days_early()
    :discount_percent => line.discount_percent is none
      or line.discount_percent == ours.discount_percent
      or ours.days_early() <= 0
    :discount => line.discount is none or line.discount == ours.discount
    :net => line.net is none or line.net == ours.net()
  }
}

spec fn line_agrees(installments: [Installment], line: Line, step: Step) -> Bool {
  line.number <= installments.size and agrees(installments[line.number - 1], line, step)
}

spec fn all_agree(installments: [Installment], lines: [Line], step: Step) -> Bool {
  every line in lines { line_agrees(installments, line, step) }
}

spec fn is_first_figure(wrong: WrongFigure, installments: [Installment], lines: [Line]) -> Bool {
  (any line in lines {
    line.number == wrong.number and not line_agrees(installments, line, wrong.step)
  })
    and (every line in lines {
      line.number >= wrong.number or line_agrees(installments, line, wrong.step)
    })
    and every step: Step {
      Int(step) >= Int(wrong.step) or all_agree(installments, lines, step)
    }
}

// Like `agrees`, this reads the fields for itself.
spec fn has_figures_of(wrong: WrongFigure, ours: Installment, line: Line) -> Bool {
  match (wrong.step, wrong.rebuilt, wrong.recorded) {
    (:gross, :amount(a), :amount(b)) => a == ours.gross and b == line.gross
    (:fee_percent, :percent(a), :percent(b)) => a == ours.fee_percent and b == line.fee_percent
    (:fee, :amount(a), :amount(b)) => a == ours.fee and b == line.fee
    (:due_on, :date(a), :date(b)) => a == ours.due_on and b == line.due_on
    (:paid_on, :date(a), :date(b)) => a == ours.paid_on and b == line.paid_on
    (:days_early, :days(a), :days(b)) => a == ours.days_early() and b == line.days_early
    (:discount_percent, :percent(a), :percent(b)) =>
      a == ours.discount_percent and b == line.discount_percent
    (:discount, :amount(a), :amount(b)) => a == ours.discount and b == line.discount
    (:net, :amount(a), :amount(b)) => a == ours.net() and b == line.net
    else => false
  }
}

spec fn shows_both_sides(wrong: WrongFigure, installments: [Installment], lines: [Line]) -> Bool {
  wrong.rebuilt != wrong.recorded and wrong.number <= installments.size and any line in lines {
    line.number == wrong.number and has_figures_of(wrong, installments[wrong.number - 1], line)
  }
}

spec fn is_first_deposit(wrong: WrongDeposit, rebuilt: [Deposit], recorded: [Deposit]) -> Bool {
  wrong.rebuilt != wrong.recorded
    and wrong.rebuilt.units == deposits.centavos_on(rebuilt, wrong.date)
    and wrong.recorded.units == deposits.centavos_on(recorded, wrong.date)
    and every date: Date {
      date >= wrong.date
        or deposits.centavos_on(rebuilt, date) == deposits.centavos_on(recorded, date)
    }
}
